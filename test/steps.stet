// The steps that scripts take with the built server. A script runs in an empty folder, with the
// program's path in PROGRAM, a free port in PORT, and that port's address in URL.
import exec
import json { Json }
import settings
import web

data Login is Json { name: Text, password: Text }
data Joined is Json { token: Text }
pub data Trial { number: Int, swatches: List<Text> }
pub data Session { id: Text, status: Text, trial: Trial? }
pub Session is Json

// Starts the server, and waits until it says that it's ready.
pub fn start() -> exec.Child {
  program = settings.program("PROGRAM") else panic("PROGRAM isn't set")
  options = exec.Start { output: :pipe, error: :inherit, overrides: exec.any_environment() }
  :started(server) = exec.start(program, options) else panic("the server didn't start")
  if Exec.stream(server, :output)?.next() is none { panic("the server didn't start") }
  server
}

pub fn join(name: Str) -> web.Client { enter("/join", name) }

pub fn log_in(name: Str) -> web.Client { enter("/login", name) }

fn enter(path: Url, name: Str) -> web.Client {
  url = settings.url("URL") else panic("URL isn't set")
  var api = web.Client { site: web.site(url) }
  login = Login { name, password: "{name} password" }
  token = api.post_json<Joined>(path, json.encode(login)).token
  api.auth = web.bearer_from_secret(copy token, url)
  api
}

pub fn fix(designer: web.Client, theme: Str, names: [Text]) {
  body = json.object().put("names", copy names).finish()
  _ = designer.request("/themes/{theme}/palette/fixed", web.Request {
    method: "PUT",
    body: :json(body),
  })
}

// Answers a session until it has had `count` answers. They're right, apart from the first `wrong`
// that aren't about black and white.
pub fn answer(volunteer: web.Client, take session: Session, count: Int, wrong: Int = 0) -> Session {
  var missed = 0
  while session.trial is some(trial) and trial.number <= count {
    var choice = if trial.swatches[1] == trial.swatches[2] {
      0
    } else if trial.swatches[0] == trial.swatches[2] {
      1
    } else {
      2
    }

    if missed < wrong and not trial.is_black_and_white() {
      choice = (choice + 1) % 3
      missed += 1
    }

    body = json.object().put("trial", trial.number).put("choice", choice).finish()
    session = volunteer.post_json<Session>("/sessions/{session.id}/answers", body)
  }

  session
}

fn Trial.is_black_and_white(self) -> Bool { @swatches.has("#000000") and @swatches.has("#ffffff") }

// Starts a deutan's next session, which has to show these colors. Answers only its first controls.
pub fn start_check(volunteer: web.Client, first: Str, second: Str) -> Session {
  var session = volunteer.post_json<Session>("/sessions", `{"vision":"deutan"}`)
  while session.trial is some(trial) {
    if trial.swatches.has(first) and trial.swatches.has(second) { return session }
    if not trial.is_black_and_white() { break }
    session = answer(volunteer, session, trial.number)
  }

  panic("that isn't a check of {first} and {second}")
}

// Answers the rest of a session right, and returns its status.
pub fn finish(volunteer: web.Client, take session: Session) -> Text {
  answer(volunteer, session, 16).status
}

// Answers a whole session or check right.
pub fn judge(volunteer: web.Client, vision: Str) {
  session = volunteer.post_json<Session>("/sessions", json.object().put("vision", vision).finish())
  if finish(volunteer, session) != "passed" { panic("a perfect session didn't pass") }
}

pub fn within_a_second<T, E>(what: Str, step: fn() -> T fails E) -> T {
  started = Clock.monotonic()
  outcome = step()
  if Clock.monotonic() - started > 1s { panic("{what} took over a second") }
  outcome
}
