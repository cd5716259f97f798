// A judging queue for color pairs. These are the places that enforce the rules in NOTES.md:
// 1. Which sessions count, and how often: `Session.status`, and `keep_counting_fair` in
//    state/rules.stet, which every route has to pass.
// 2. How an answer moves the separation: `Answer.next_rung`, `Session.choose` and the same rules.
// 3. What a trial reveals: session.stet keeps it in private fields, and secrecy.stet has the
//    proofs.
// 4. What's suggested: `advice.advise`, from what twins.stet finds rejected and palette.stet
//    solves.
// 5. Which groups lack evidence: `advice.lacking_evidence`. reports/specification.stet says what's
//    proved of this and the last.
// 6. That nothing fits only if no choice does: the claims in palette.stet and fit.stet. That a
//    rejection then stays open: `Advice.offer`, and `keep_offers_current` in state/rules.stet.
// 7. That a fixed color stays, and costs no evidence: reports/specification.stet and the claims of
//    `State.fix_colors`.
// 8. Who may see and change what: access.stet, `keep_ownership` in state/rules.stet, and the claims
//    below.

import cores
import settings
import system
import server/auth
import server/config
import server/http
import server/members
import server/private_rows
import server/rules
import server/saved_state
import ./access
import ./accounts
import ./judging
import ./palette_routes
import ./reports
import ./secrecy
import ./state { database }
import ./themes

// A private row can only be read for its owner. That takes these claims and those in access.stet.
claim never uses private_rows.read_as except [access.viewer_for, access.writer_for]
claim never uses private_rows.Private.read_for_index  // Any code can search an index.

fn add_routes(edit router: http.Router<Text>) {
  accounts.add_routes(edit router)
  themes.add_routes(edit router)
  palette_routes.add_routes(edit router)
  judging.add_routes(edit router)
  reports.add_routes(edit router)
  router.health("/healthz", () => true)
}

fn sign_in(request: http.SignInRequest) -> auth.SignIn<Text> {
  members.identify_caller(request, database.members())
}

// Raise this whenever a rule for suggestions or offers changes.
const offers_version = 1

// The offers in older data follow older rules, so they're worked out again from its evidence. If
// this is interrupted, the next start does it again.
fn update_old_offers() {
  if database.state().offers_version == offers_version { return }

  for theme in database.state().themes.all().keys() {
    database.change(rules.no_caller(), (state, _) => state.update_findings(theme))
  }

  for pair_ids in database.state().pairs.all().keys().chunks(1_000) {
    database.change(rules.no_caller(), (state, _) => for id in pair_ids { state.update_offer(id) })
  }

  database.change(rules.no_caller(), (state, _) => state.offers_version = offers_version)
}

// HOSTS lists the names that the server answers to, and DATA is the folder for its data.
fn main() {
  system.private_file_modes()  // so that this machine's other users can't read what it saves
  host = settings.host("HOST") else "127.0.0.1"
  port = settings.port("PORT") else 8080

  http_config = http.Config {
    max_body: 65_536,
    logged_params: ["id"],  // The log shows each write's :id, so it mustn't be a secret.
  }

  // Check the settings first, since opening the data may upgrade it, and that can't be undone.
  http_config.validate(host)
  with saved_state.Store = database.open() {
    update_old_offers()

    // Up to four cores serve requests. They share what's provided above, and each has its own
    // copy of anything that's created inside this call.
    cores.each(config.core_count(port), _ => {
      http.serve(
        host,
        port,
        http_config,
        sign_in,
        http.coded_errors,
        add_routes,
        store: database.upkeep(),
      )
    })
  }
}
