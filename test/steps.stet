// The steps that scripts take with the built server. A script runs in an empty folder, with the
// program's path in PROGRAM, a free port in PORT, and that port's address in URL.
import exec
import io
import json { Json }
import settings
import web
import ./api { Colors, Created, NewPair, NewPalette, Report, Session, Trial, Vision }

data Login is Json { name: Text, password: Text }
data Joined is Json { token: Text }

// Starts the server, and waits until it says that it's ready.
pub fn start() -> exec.Child {
  program = settings.program("PROGRAM") else panic("PROGRAM isn't set")
  options = exec.Start { output: :pipe, error: :inherit, overrides: exec.any_environment() }
  :started(server) = exec.start(program, options) else panic("the server didn't start")
  if Exec.stream(server, :output)?.next() is none { panic("the server didn't start") }
  server
}

// Starts it on a copy of an earlier release's DATA folder, which is given as `embed` reads it.
pub fn start_on(old_files: [(Str, [u8])]) -> exec.Child {
  io.make_folders("data")
  for (name, bytes) in old_files { io.save("data/{name}", bytes) }
  start()
}

pub fn kill(take server: exec.Child) { _ = exec.stop(server, :kill, 0s) }

pub fn join(name: Str) -> web.Client { enter("/join", name) }

pub fn log_in(name: Str) -> web.Client { enter("/login", name) }

fn enter(path: Url, name: Str) -> web.Client {
  url = settings.url("URL") else panic("URL isn't set")
  var client = web.Client { site: web.site(url) }
  login = Login { name, password: "{name} password" }
  token = client.post_json<Joined>(path, json.encode(login)).token
  client.auth = web.bearer_from_secret(copy token, url)
  client
}

// Returns the new theme's id.
pub fn add_theme(designer: web.Client, name: Str) -> Text {
  designer.post_json<Created>("/themes", json.object().put("name", name).finish()).id
}

pub fn add_pair(designer: web.Client, theme: Str, name: Str, colors: Colors) {
  _ = designer.post_json<Created>("/themes/{theme}/pairs", json.encode(NewPair { name, colors }))
}

data AddedPalette is Json { pairs: List<Created> }

// Returns how many pairs it has.
pub fn add_palette(designer: web.Client, theme: Str, palette: NewPalette) -> Size {
  designer.post_json<AddedPalette>("/themes/{theme}/palette", json.encode(palette)).pairs.size
}

pub fn fix(designer: web.Client, theme: Str, names: [Text]) {
  body = json.object().put("names", copy names).finish()
  _ = designer.request("/themes/{theme}/palette/fixed", web.Request {
    method: "PUT",
    body: :json(body),
  })
}

pub fn delete(designer: web.Client, path: Url) {
  _ = designer.request(path, web.Request { method: "DELETE" })
}

pub fn report_text(designer: web.Client, theme: Str) -> Text {
  designer.get_json<json.RawJson>("/themes/{theme}").text()
}

// Fails if the report has a field that `Report` doesn't.
pub fn report(designer: web.Client, theme: Str) -> Report {
  json.decode_strict<Report>(report_text(designer, theme))
}

pub fn start_session(volunteer: web.Client, vision: Vision) -> Session {
  volunteer.post_json<Session>("/sessions", json.object().put("vision", vision.name).finish())
}

// Answers a session until it has had `count` answers. They're right, apart from the first `wrong`
// that aren't about black and white.
pub fn answer(volunteer: web.Client, take session: Session, count: Int, wrong: Int = 0) -> Session {
  var missed = 0
  while session.trial is some(trial) and trial.number <= count {
    var choice = if trial.swatches[1] == trial.swatches[2] {
      0
    } else if trial.swatches[0] == trial.swatches[2] {
      1
    } else {
      2
    }

    if missed < wrong and not is_black_and_white(trial) {
      choice = (choice + 1) % 3
      missed += 1
    }

    body = json.object().put("trial", trial.number).put("choice", choice).finish()
    session = volunteer.post_json<Session>("/sessions/{session.id}/answers", body)
  }

  session
}

fn is_black_and_white(trial: Trial) -> Bool {
  trial.swatches.has("#000000") and trial.swatches.has("#ffffff")
}

// Starts the volunteer's next session, which has to show these colors. Answers only its first
// controls.
pub fn start_check(volunteer: web.Client, vision: Vision, first: Str, second: Str) -> Session {
  var session = start_session(volunteer, vision)
  while session.trial is some(trial) {
    if trial.swatches.has(first) and trial.swatches.has(second) { return session }
    if not is_black_and_white(trial) { break }
    session = answer(volunteer, session, trial.number)
  }

  panic("that isn't a check of {first} and {second}")
}

// Answers the rest of a session right, and returns its status.
pub fn finish(volunteer: web.Client, take session: Session) -> Text {
  answer(volunteer, session, 16).status
}

// Answers a whole session or check right.
pub fn judge(volunteer: web.Client, vision: Vision) {
  session = start_session(volunteer, vision)
  if finish(volunteer, session) != "passed" { panic("a perfect session didn't pass") }
}

pub fn within_a_second<T, E>(what: Str, step: fn() -> T fails E) -> T {
  started = Clock.monotonic()
  outcome = step()
  if Clock.monotonic() - started > 1s { panic("{what} took over a second") }
  outcome
}
