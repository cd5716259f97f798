// Tries the built server, with real sockets and files.
import exec
import json { Json }
import tasks
import unix
import web
import ./api { Colors, Created }
import ./steps { add_pair, add_theme, delete, join, judge, kill, report, start }

data Themes is Json { themes: List<Created> }

const quota = 1_000  // of themes, and of pairs
const longest_name = "n".repeat(200)

// Fills both of the designer's quotas, and returns the id of the theme that has all the pairs.
fn fill_quotas(designer: web.Client) -> Text {
  themes = tasks.map_index(quota, _ => add_theme(designer, longest_name))
  colors = Colors { first: "#d33", second: "#393" }
  _ = tasks.map_index(quota, _ => add_pair(designer, themes[0], longest_name, colors))
  themes[0]
}

fn main() {
  var server = start()
  ann = join("ann")
  theme = fill_quotas(ann)
  _ = tasks.map_index(3, number => judge(join("volunteer{number}"), :deutan))

  // It's all really on the disk.
  kill(server)
  server = start()
  pairs = report(ann, theme).pairs
  if ann.get_json<Themes>("/themes").themes.size != quota { panic("a theme is lost") }
  if pairs.size != quota { panic("a pair is lost") }
  if pairs[0].suggestion?.needed_separation != 1 { panic("answers are lost") }

  // The largest theme can be deleted in one change.
  delete(ann, "/themes/{theme}")

  // On Windows, :term is a kill.
  stopped = exec.stop(server, :term, 10s)
  if stopped is not :exited(0) and Process.system() is not :windows {
    panic("the server didn't stop cleanly")
  }
}
