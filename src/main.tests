// These tests, and those in scenes/, run the real server on a simulated network, disk and clock.
import server/access_test { Customer }
import server/request_search
import server/scenarios
import ./plan/samples { disclaimer, mail, quote, request }
import ./scenes/letters { asked, city, misquoted }
import ./scenes/newsroom { accept, batch_of, declare, hire, log_in, propose }
import ./state { Boilerplate }

pub fn with_server(scene: fn()) {
  scenarios.run(main, settings: ["ADMIN_NAME=chief", "ADMIN_PASSWORD=chief password"], scene)
}

// The next two tests find each route by themselves. This gives every route something to work on.
fn set_up_desk(name: Str) -> Customer {
  (editor, reporter) = (hire(name, :editor), hire("{name}-reporter", :reporter))
  text = mail(name, "10:00", "From the desk of {name}.\n{quote("Ann", "09:05", request)}")
  done = batch_of(editor, [text])
  _ = accept(editor, done, propose(editor, done))
  pending = batch_of(editor, [text, misquoted])
  _ = editor.post("{pending}/files", asked, :text)
  _ = declare(editor, pending, Boilerplate { stamps: [city], passages: [disclaimer] })
  _ = propose(editor, pending)
  Customer {
    people: [editor, reporter],
    staff: [log_in("chief")],
    staff_only: ["POST /members", "DELETE /members/:id"],
    refused: [(reporter, "POST /batches/:id/accept"), (reporter, "PUT /batches/:id/boilerplate")],
  }
}

test "nobody outside the newsroom reads or adds anything" with scenarios {
  set_time_limit(5m)
  access_test.run(with_server, set_up_desk, [:shared("/*")])
}

// This sends thousands of generated requests, and fails if one breaks a rule in state.stet, causes
// a panic or gets a 500.
test "no sequence of requests breaks a rule" (seed: request_search.Seed) with scenarios {
  request_search.run(with_server, seed, set_up_desk)
}
