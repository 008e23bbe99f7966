// The newsroom's members. Nobody joins by themselves: an admin adds them.
import json { Json }
import server/account
import server/http { Anyone, Created, NoLimit, Reply, Request, Response, SignedIn, Staff }
import server/members
import server/verbs { Verbs }
import ./access { Role }
import ./state { database }

pub fn add_routes(edit router: http.Router<Text>) {
  router.write("POST /logout", log_out)
  router.read("GET /members", list)
  router.write("DELETE /members/:id", disable)

  // These hash a password, so they get a longer time limit.
  router.with(members.slow, group => {
    group.write("POST /login", log_in)
    group.write("POST /password", change_password)
    group.write("POST /members", add)
  })
}

// server/members limits logins itself.
fn log_in(_: Anyone<NoLimit>, request: Request) -> Response {
  members.log_in_by_name(request, database)
}

fn log_out(caller: SignedIn<Text>, request: Request) -> Response {
  members.log_out(request, caller, database)
}

data Passwords is Json { password: account.Password, new_password: account.Password }

fn change_password(caller: SignedIn<Text>, request: Request, given: Passwords) -> Response {
  members.new_password(
    request,
    caller,
    given.password,
    given.new_password,
    database,
    (_, member) => { http.json_of(200, member_reply(member)) },
  )
}

data MemberReply is Json { id: Text, name: Text, role: Role, is_disabled: Bool }
data MembersReply is Json { members: List<MemberReply> }

fn member_reply(member: members.Member) -> MemberReply {
  role = Role.of_rank(member.role)
  MemberReply { id: member.id, name: member.name, role, is_disabled: member.disabled }
}

fn list(_: SignedIn<Text>) -> MembersReply {
  MembersReply { members: database.members().list().items.map(member_reply) }
}

data NewMember is Json { name: Text, password: Text, role: Role }

fn add(caller: Staff<Text>, request: Request, new: NewMember) -> Response {
  access.require_admin(caller)
  password = members.hash_password(new.password, database)
  database.write(request, caller, (_, tx) => {
    member = members.add_account(edit tx, new.name, password, database).to_member()
    members.set_role(edit tx, member.id, new.role.rank, members.as_staff(caller), database)
    Created(member_reply(members.Member { ..member, role: new.role.rank })).respond()
  })
}

// The member's batches stay, since no uploaded message is ever destroyed.
fn disable(caller: Staff<Text>, request: Request, id: Str) -> Response {
  access.require_admin(caller)
  database.write(request, caller, (_, tx) => {
    members.disable(edit tx, id, members.as_staff(caller), database)
    http.empty(204)
  })
}
