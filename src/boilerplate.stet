// The routes that declare and show a batch's stamps and passages.
import error
import json { Json }
import unicode
import server/http { Request, Response, SignedIn }
import server/verbs { Verbs }
import ./access
import ./mail/patterns { number_mark }
import ./mail/wording
import ./state { Boilerplate, database, Declaration }

// Full lists fit in this, even if JSON takes six bytes for each of theirs.
const full_lists = http.Options { max_body: 4 << 20 }

pub fn add_routes(edit router: http.Router<Text>) {
  router.with(full_lists, group => group.write("PUT /batches/:id/boilerplate", declare))
  router.read("GET /batches/:id/boilerplate", show)
}

const max_bytes = 4_000

type Stamp = Text
  where it.size <= max_bytes and has_letter(it),
    "needs a letter outside \{n}, and may take 4,000 bytes"

type Passage = Text
  where it.size <= max_bytes and wording.word_count(it) >= 5,
    "needs five words, and may take 4,000 bytes"

type Stamps = List<Stamp> where it.size <= 20
type Passages = List<Passage> where it.size <= 100

fn has_letter(stamp: Str) -> Bool {
  stamp.replace(number_mark, "").chars.any(c => unicode.is_letter(c))
}

data NewBoilerplate is Json {
  stamps: Stamps = [],
  owner_line: Bool = false,
  passages: Passages = [],
}

fn declare(caller: SignedIn<Text>, request: Request, id: Str, new: NewBoilerplate) -> Response {
  boilerplate = Boilerplate {
    stamps: new.stamps.map(stamp => Text(stamp)),
    owner_line: new.owner_line,
    passages: new.passages.map(passage => Text(passage)),
  }

  database.write(request, caller, (state, tx) => {
    access.require_declarer(error.found(state.batches.get(id)), tx)
    state.require_open(id)
    state.declarations.put(id, Declaration { boilerplate, revision: state.revision_of(id) + 1 })
    http.json_of(200, boilerplate)
  })
}

fn show(_: SignedIn<Text>, request: Request, id: Str) -> Boilerplate {
  database.read(request, state => {
    _ = error.found(state.batches.get(id))
    state.boilerplate_of(id)
  })
}
