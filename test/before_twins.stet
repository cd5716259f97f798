// Starts the built server on data that was saved before there were twins or rechecks. before-twins/
// is that release's DATA folder. It has two of Ann's themes, and three deutans need 1 in every
// pair:
// - In one, the first two have rejected bg #282a36 and text #f8f8f2, with 12 and 7 right. Since bg
//   is fixed, nothing fits, and that release offered no check.
// - In the other, they've rejected the single pair #f00 and #333, and confirmed its next colors.
//   That release still suggested the rejected colors for its twin, and offered a check of them.
import ./api { Colors, PairReport }
import ./steps { finish, kill, log_in, report, start_check, start_on }

const old_files = embed "before-twins/"

const blocked_theme = "0664930dd7ede8e1e98ff6acb1bae862"
const twins_theme = "0664930dda4b60c4ba83d33ea0d97c6e"

fn check_deutans(pair: PairReport, need: Int?, checks: Int, rejected: Colors?, is_lacking: Bool) {
  if pair.suggestion?.needed_separation != need { panic("the need is wrong") }
  deutans = pair.group(:deutan)
  if deutans.answers != 36 or deutans.checks != checks or deutans.rejected != rejected {
    panic("the evidence changed")
  }

  if pair.lacking_evidence.has(:deutan) != is_lacking { panic("the wrong groups lack evidence") }
}

fn main() {
  server = start_on(old_files)
  (ann, deutan) = (log_in("ann"), log_in("deutan-c"))

  twins = report(ann, twins_theme).pairs
  check_deutans(twins[0], 32, 2, Colors { first: "#ff0000", second: "#333333" }, is_lacking: false)
  check_deutans(twins[1], 32, 0, none, is_lacking: true)

  rejected = Colors { first: "#282a36", second: "#f8f8f2" }
  check_deutans(report(ann, blocked_theme).pairs[0], none, 0, rejected, is_lacking: true)
  _ = finish(deutan, start_check(deutan, :deutan, rejected.first, rejected.second))
  check_deutans(report(ann, blocked_theme).pairs[0], 1, 3, none, is_lacking: false)

  // The palette's other pair is older than the twin, so its check comes first.
  _ = finish(deutan, start_check(deutan, :deutan, "#282a36", "#6272a4"))
  _ = start_check(deutan, :deutan, "#323232", "#ff0101")

  kill(server)
}
