// Who may do what. A server is one newsroom, whose members may all read everything.
import error
import json { Json }
import server/http { SignedIn, Staff }
import server/saved_state { Tx }
import ./state { Batch }

// A higher role may do all that a lower one may. Its rank is what server/members stores.
pub table Role | rank: Int {
  reporter     | 0
  editor       | 1
  admin        | 2
}

pub Role is Json

pub fn Role.of_rank(rank: Int) -> Role {
  Role.all.first_where(role => role.rank == rank) else panic("only a Role's rank is ever stored")
}

// The lowest role that a route which takes `Staff` lets in.
pub const staff_role = Role.editor

pub fn require_admin(caller: Staff<Text>) {
  if caller.role < Role.admin.rank { fail error.forbidden("only an admin manages members") }
}

pub fn require_reporter_of(batch: Batch, tx: Tx) {
  if batch.reporter != tx.user_id { fail error.forbidden("only its reporter adds to a batch") }
}

// A new proposal replaces the one that an editor may be reading, so not everyone may ask for one.
pub fn require_proposer(batch: Batch, caller: SignedIn<Text>) {
  if batch.reporter != caller.id and caller.role < Role.editor.rank {
    fail error.forbidden("only its reporter or an editor asks for a batch's proposal")
  }
}

pub fn may_declare(batch: Batch, tx: Tx) -> Bool {
  batch.reporter == tx.user_id or tx.role >= Role.editor.rank
}

pub fn require_declarer(batch: Batch, tx: Tx) {
  if not may_declare(batch, tx) {
    fail error.forbidden("only its reporter or an editor sets a batch's boilerplate")
  }
}
