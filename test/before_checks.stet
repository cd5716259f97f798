// Starts the built server on data that was saved before there were checks, and when only controls
// could fail a session. before-checks/ is that release's DATA folder. It has Ann's pair of #ff0000
// and #333333, and these sessions on it:
// - Three monochromes got every trial right.
// - A protan passed, though they missed the step of 100.
// - A deutan's is open, with five trials right.
// - A tritan's is open, and has missed the step of 100 but no control.
import web
import ./api { Colors, Group, PairReport, Session, Suggestion, Vision }
import ./steps { finish, judge, kill, log_in, report, start, start_on }

const old_files = embed "before-checks/"

const theme = "06648e5c5722e0f7673aabd8bb9c0d16"
const protans_session = "06648e5c5968e805bddebf4e8c69de82"
const deutans_session = "06648e5c5a014070ae4d22335dc61374"
const tritans_session = "06648e5c5a5b185e6d085c89d4dedf1d"

fn pair_report(designer: web.Client) -> PairReport { report(designer, theme).pairs[0] }

fn unchecked(vision: Vision, answers: Int = 0, estimate: Int? = none) -> Group {
  Group { vision, answers, estimate, checks: 0, rejected: none }
}

// The answers, estimates and suggestion are those that the old release reported.
fn check_old_report(pair: PairReport) {
  groups = [
    unchecked(:typical),
    unchecked(:protan, answers: 12),
    unchecked(:deutan),
    unchecked(:tritan),
    unchecked(:monochrome, answers: 36, estimate: 1),
  ]
  if pair.groups != groups { panic("the answers changed") }
  if pair.lacking_evidence.size != 5 { panic("a group lacks no evidence, with no checks") }

  suggestion = Suggestion {
    colors: Colors { first: "#ff0000", second: "#333333" },
    is_changed: false,
    needed_separation: 1,
    most_demanding: :monochrome,
  }

  if pair.suggestion != suggestion { panic("the suggestion changed") }
}

fn resume(name: Str, session_id: Str) -> Text {
  volunteer = log_in(name)
  finish(volunteer, volunteer.get_json<Session>("/sessions/{session_id}"))
}

fn main() {
  var server = start_on(old_files)
  ann = log_in("ann")
  check_old_report(pair_report(ann))
  if resume("protan", protans_session) != "passed" { panic("a finished session's status changed") }

  // This comes first, since counting any session would bring the pair's offer up to date.
  kill(server)
  server = start()
  judge(log_in("mono-a"), :monochrome)
  if pair_report(ann).group(:monochrome).checks != 1 { panic("a monochrome didn't get a check") }

  if resume("deutan", deutans_session) != "passed" { panic("an open session didn't pass") }
  if resume("tritan", tritans_session) != "failed" { panic("missing black and white passed") }
  if pair_report(ann).groups.map(group => group.answers) != [0, 12, 12, 0, 36] {
    panic("the open sessions weren't counted as they ended")
  }

  kill(server)
}
