// Tries the built server, with real sockets and files.
import exec
import json { Json }
import tasks
import unix
import web
import ./steps { join, judge, start }

data Created is Json { id: Text }
data Suggestion { needed_separation: Int }
data PairReport { id: Text, suggestion: Suggestion? }
data Report is Json { pairs: List<PairReport> }
data Themes is Json { themes: List<Created> }

const quota = 1_000  // of themes, and of pairs
const longest_name = "n".repeat(200)

// Fills both of the designer's quotas, and returns the id of the theme that has all the pairs.
fn fill_quotas(designer: web.Client) -> Text {
  theme = json.object().put("name", longest_name).finish()
  themes = tasks.map_index(quota, _ => designer.post_json<Created>("/themes", theme))
  colors = json.object().put("first", "#d33").put("second", "#393")
  pair = json.object().put("name", longest_name).object("colors", colors).finish()
  _ = tasks.map_index(quota, _ => designer.post_json<Created>("/themes/{themes[0].id}/pairs", pair))
  themes[0].id
}

fn main() {
  var server = start()
  ann = join("ann")
  theme = fill_quotas(ann)
  _ = tasks.map_index(3, number => judge(join("volunteer{number}"), "deutan"))

  // It's all really on the disk.
  _ = exec.stop(server, :kill, 0s)
  server = start()
  pairs = ann.get_json<Report>("/themes/{theme}").pairs
  if ann.get_json<Themes>("/themes").themes.size != quota { panic("a theme is lost") }
  if pairs.size != quota { panic("a pair is lost") }
  if pairs[0].suggestion?.needed_separation != 1 { panic("answers are lost") }

  // The largest theme can be deleted in one change.
  _ = ann.request("/themes/{theme}", web.Request { method: "DELETE" })

  // On Windows, :term is a kill.
  stopped = exec.stop(server, :term, 10s)
  if stopped is not :exited(0) and Process.system() is not :windows {
    panic("the server didn't stop cleanly")
  }
}
