// Starts the built server on data that was saved before there were twins or rechecks. before-twins/
// is that release's DATA folder. It has two of Ann's themes, and three deutans need 1 in every
// pair:
// - In one, the first two have rejected bg #282a36 and text #f8f8f2, with 12 and 7 right. Since bg
//   is fixed, nothing fits, and that release offered no check.
// - In the other, they've rejected the single pair #f00 and #333, and confirmed its next colors.
//   That release still suggested the rejected colors for its twin, and offered a check of them.
import exec
import io
import json { Json }
import web
import ./steps { finish, log_in, start, start_check }

const old_files = embed "before-twins/"

const blocked_theme = "0664930dd7ede8e1e98ff6acb1bae862"
const twins_theme = "0664930dda4b60c4ba83d33ea0d97c6e"

data Colors { first: Text, second: Text }
data Group { answers: Int, checks: Int, rejected: Colors? }
data Suggestion { needed_separation: Int }
data PairReport { suggestion: Suggestion?, lacking_evidence: List<Text>, groups: List<Group> }
data Report is Json { pairs: List<PairReport> }

fn pair_reports(designer: web.Client, theme: Str) -> List<PairReport> {
  designer.get_json<Report>("/themes/{theme}").pairs
}

fn check_deutans(pair: PairReport, need: Int?, checks: Int, rejected: Colors?, is_lacking: Bool) {
  if pair.suggestion?.needed_separation != need { panic("the need is wrong") }
  if pair.groups[2] != (Group { answers: 36, checks, rejected }) { panic("the evidence changed") }
  if pair.lacking_evidence.has("deutan") != is_lacking { panic("the wrong groups lack evidence") }
}

fn main() {
  io.make_folders("data")
  for (name, bytes) in old_files { io.save("data/{name}", bytes) }
  server = start()
  (ann, deutan) = (log_in("ann"), log_in("deutan-c"))

  twins = pair_reports(ann, twins_theme)
  check_deutans(twins[0], 32, 2, Colors { first: "#ff0000", second: "#333333" }, is_lacking: false)
  check_deutans(twins[1], 32, 0, none, is_lacking: true)

  rejected = Colors { first: "#282a36", second: "#f8f8f2" }
  check_deutans(pair_reports(ann, blocked_theme)[0], none, 0, rejected, is_lacking: true)
  _ = finish(deutan, start_check(deutan, rejected.first, rejected.second))
  check_deutans(pair_reports(ann, blocked_theme)[0], 1, 3, none, is_lacking: false)

  // The palette's other pair is older than the twin, so its check comes first.
  _ = finish(deutan, start_check(deutan, "#282a36", "#6272a4"))
  _ = start_check(deutan, "#323232", "#ff0101")

  _ = exec.stop(server, :kill, 0s)
}
