// A service that rebuilds conversations from released messages, and proposes which of them needn't
// be read. mail/ reads one message, plan/ compares many, and rules/ states what's proved of
// them. The rest are the routes and the store.
//
// What enforces each rule in NOTES.md:
// 1. Nothing is set aside unless it's all in a kept message: rules/nothing_lost.stet says what that
//    means, and `rebuilding.rebuild` claims it of every thread. What decoding reads is only tested.
// 2. A differing quotation is shown, as a difference or a passage change: rules/faithfulness.stet
//    says when one differs, and rules/differences_shown.stet what it is to be shown.
//    `rebuilding.rebuild` claims that, and `views.thread_view` that the reader is told. The links
//    that rules/changed_links.stet leaves out are only tested, in plan/quotations/with_links.tests.
// 3. A reconstruction is labeled: the claims of `rebuilding.rebuild` and `views.entry_view`, in the
//    terms of rules/reader_told.stet.
// 4. No upload is changed or destroyed: `State.rules`. That splitting a file loses no line is only
//    tested, in mail/mailbox.tests.
// 5. Only an editor's acceptance changes the reading list, and just as proposed: `State.rules`.
// 6. Outsiders get nothing: the claim of `add_routes`.
// 7. No link or attached message is hidden: the claims of `Message.new` and `views.entry_view`
//    cover what decoding returns. That it returns each attached message, or else marks its carrier,
//    is only tested.
// 8. Only what was declared is taken out: `Body.add_block` checks each passage, and
//    `views.entry_view` claims to list each stamp that decoding reports. Finding stamps is only
//    tested.

import cores
import semaphore { Semaphore }
import settings
import system
import server/auth
import server/config
import server/http
import server/members
import server/saved_state
import ./access { Role }
import ./accounts
import ./batches
import ./boilerplate
import ./proposals { Planning }
import ./reading_list
import ./state { database }
import ./uploads

// A proposal is saved in one change, and may touch every thread on the reading list.
const store_options = saved_state.Options { max_change_bytes: 1 << 30 }

fn add_routes(edit router: http.Router<Text>) {
  claim before http.Router.adds(_, route, _) {
    route.entry is :credential | :staff or route.text is "POST /login" | "GET /healthz"
  }

  accounts.add_routes(edit router)
  batches.add_routes(edit router)
  uploads.add_routes(edit router)
  boilerplate.add_routes(edit router)
  proposals.add_routes(edit router)
  reading_list.add_routes(edit router)
  router.health("/healthz", () => true)
}

fn sign_in(request: http.SignInRequest) -> auth.SignIn<Text> {
  members.identify_caller(request, database.members())
}

fn main() {
  system.private_file_modes()  // so that this machine's other users can't read what it saves
  host = settings.host("HOST") else "127.0.0.1"
  port = settings.port("PORT") else 8080
  http_config = http.Config {
    max_body: 65_536,
    staff_role: access.staff_role.rank,
    logged_params: ["id"],
  }

  // Check the settings first, since opening the data may upgrade it, and that can't be undone.
  http_config.validate(host)
  with saved_state.Store = database.open(store_options), Planning = Semaphore(1) {
    members.add_admin_from_env("ADMIN_NAME", "ADMIN_PASSWORD", database, role: Role.admin.rank)
    cores.each(config.core_count(port), _ => {
      http.serve(
        host,
        port,
        http_config,
        sign_in,
        http.coded_errors,
        add_routes,
        store: database.upkeep(),
      )
    })
  }
}
