// Starts the built server on data that was saved before there were palettes. before-palettes/ is
// that release's DATA folder. It has Ann's pair of #808080 and #888888, in which three deutans need
// 16. The first of them has checked its suggestion.
import exec
import io
import json { Json }
import web
import ./steps { judge, log_in, start }

const old_files = embed "before-palettes/"

const theme = "06648fc1aa3be0f0c4e391f3f2e2cd31"

data Group { answers: Int, estimate: Int?, checks: Int }
data PairReport { suggestion: json.RawJson, groups: List<Group> }
data Report is Json { pairs: List<PairReport>, palette: json.RawJson }

// The suggestion is the one that the old release reported. Returns the report's palette.
fn check_old_pair(designer: web.Client, checks: Int) -> Text {
  report = designer.get_json<Report>("/themes/{theme}")
  suggestion = `{"colors":{"first":"#6f6f6f","second":"#999999"},"is_changed":true,`
    + `"needed_separation":16,"most_demanding":"deutan"}`
  if report.pairs[0].suggestion.text() != suggestion { panic("the suggestion changed") }
  if report.pairs[0].groups[2] != (Group { answers: 36, estimate: 16, checks }) {
    panic("the evidence changed")
  }

  report.palette.text()
}

fn main() {
  io.make_folders("data")
  for (name, bytes) in old_files { io.save("data/{name}", bytes) }
  server = start()
  ann = log_in("ann")
  if check_old_pair(ann, 1) != "null" { panic("an old theme has a palette") }

  // The old pair is still solved alone, and its check is still on offer.
  colors = `{"colors":[{"name":"text","color":"#808080"},{"name":"note","color":"#888888"}]}`
  _ = ann.post_json<json.RawJson>("/themes/{theme}/palette", colors)
  judge(log_in("deutan-b"), "deutan")
  if not check_old_pair(ann, 2).contains(`"status":"waiting"`) {
    panic("the palette isn't waiting")
  }

  _ = exec.stop(server, :kill, 0s)
}
