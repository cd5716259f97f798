// Tries the built server, with real sockets and files. It runs in an empty folder, with the
// program's path in PROGRAM, a free port in PORT, and that port's address in URL.
import exec
import json { Json }
import settings
import tasks
import unix
import web

data Login is Json { name: Text, password: Text }
data Joined is Json { token: Text }
data Created is Json { id: Text }
data Trial { number: Int, swatches: List<Text> }
data Session is Json { id: Text, status: Text, trial: Trial? }
data Suggestion { needed_separation: Int }
data PairReport { id: Text, suggestion: Suggestion? }
data Report is Json { pairs: List<PairReport> }
data Themes is Json { themes: List<Created> }

const quota = 1_000  // of themes, and of pairs
const longest_name = "n".repeat(200)

// Starts the server, and waits until it says that it's ready.
fn start() -> exec.Child {
  program = settings.program("PROGRAM") else panic("PROGRAM isn't set")
  options = exec.Start { output: :pipe, error: :inherit, overrides: exec.any_environment() }
  :started(server) = exec.start(program, options) else panic("the server didn't start")
  if Exec.stream(server, :output)?.next() is none { panic("the server didn't start") }
  server
}

fn join(name: Str) -> web.Client {
  url = settings.url("URL") else panic("URL isn't set")
  var api = web.Client { site: web.site(url) }
  login = Login { name, password: "a long password" }
  token = api.post_json<Joined>("/join", json.encode(login)).token
  api.auth = web.bearer_from_secret(copy token, url)
  api
}

// Fills both of the designer's quotas, and returns the id of the theme that has all the pairs.
fn fill_quotas(designer: web.Client) -> Text {
  theme = json.object().put("name", longest_name).finish()
  themes = tasks.map_index(quota, _ => designer.post_json<Created>("/themes", theme))
  colors = json.object().put("first", "#d33").put("second", "#393")
  pair = json.object().put("name", longest_name).object("colors", colors).finish()
  _ = tasks.map_index(quota, _ => designer.post_json<Created>("/themes/{themes[0].id}/pairs", pair))
  themes[0].id
}

// Answers a whole session right.
fn judge(volunteer: web.Client) {
  var session = volunteer.post_json<Session>("/sessions", `{"vision":"deutan"}`)
  while session.trial is some(trial) {
    choice = if trial.swatches[1] == trial.swatches[2] {
      0
    } else if trial.swatches[0] == trial.swatches[2] {
      1
    } else {
      2
    }

    answer = json.object().put("trial", trial.number).put("choice", choice).finish()
    session = volunteer.post_json<Session>("/sessions/{session.id}/answers", answer)
  }

  if session.status != "passed" { panic("a perfect session didn't pass") }
}

fn main() {
  var server = start()
  ann = join("ann")
  theme = fill_quotas(ann)
  _ = tasks.map_index(3, number => judge(join("volunteer{number}")))

  // It's all really on the disk.
  _ = exec.stop(server, :kill, 0s)
  server = start()
  pairs = ann.get_json<Report>("/themes/{theme}").pairs
  if ann.get_json<Themes>("/themes").themes.size != quota { panic("a theme is lost") }
  if pairs.size != quota { panic("a pair is lost") }
  if pairs[0].suggestion?.needed_separation != 1 { panic("answers are lost") }

  // The largest theme can be deleted in one change.
  _ = ann.request("/themes/{theme}", web.Request { method: "DELETE" })

  // On Windows, :term is a kill.
  stopped = exec.stop(server, :term, 10s)
  if stopped is not :exited(0) and Process.system() is not :windows {
    panic("the server didn't stop cleanly")
  }
}
