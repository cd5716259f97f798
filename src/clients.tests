// The steps that scenes take as designers and volunteers.
import json
import server/scenarios { Reply, TestClient, anonymous, as_user }
import ./color { Color, ColorPair }

pub fn sign_up(name: Str) -> TestClient { enter("/join", name) }

pub fn log_in(name: Str) -> TestClient { enter("/login", name) }

fn enter(path: Str, name: Str) -> TestClient {
  as_user(name).with_login(anonymous().post(path, "name={name}&password={name}+password", :form))
}

// Returns the new theme's path.
pub fn add_theme(designer: TestClient, name: Str = "Dusk") -> Text {
  id = designer.post("/themes", json.object().put("name", name).finish()).text_at("id")
  "/themes/{id}"
}

pub fn pair_body(name: Str, first: Str = "#d33", second: Str = "#393") -> Text {
  colors = json.object().put("first", first).put("second", second)
  json.object().put("name", name).object("colors", colors).finish()
}

// Returns the new pair's path.
pub fn add_pair(designer: TestClient, theme: Str, name: Str = "error and success") -> Text {
  "/pairs/{designer.post("{theme}/pairs", pair_body(name)).text_at("id")}"
}

// Each color is a name and its hex, and each pair is two names.
pub fn palette_body(colors: [(Text, Text)], pairs: List<(Text, Text)>? = none) -> Text {
  json.encode(PaletteBody {
    colors: colors.map(((name, color)) => NamedColor { name, color }),
    pairs: pairs.map(all => all.map(((first, second)) => NamedPair { first, second })),
  })
}

data NamedColor { name: Text, color: Text }
data NamedPair { first: Text, second: Text }
data PaletteBody is json.Json { colors: List<NamedColor>, pairs: List<NamedPair>? }

pub const grays: List<(Text, Text)> = [("dim", "#555555"), ("text", "#808080"), ("note", "#888888")]

pub fn add_grays(designer: TestClient, theme: Str) -> Reply {
  designer.post("{theme}/palette", palette_body(grays, [("dim", "text"), ("text", "note")]))
}

pub fn fix(designer: TestClient, theme: Str, names: [Text]) -> Reply {
  designer.put("{theme}/palette/fixed", json.object().put("names", copy names).finish())
}

pub fn start_session(volunteer: TestClient, vision: Str = "deutan") -> Reply {
  volunteer.post("/sessions", json.object().put("vision", vision).finish())
}

pub fn session_path(session: Reply) -> Text { "/sessions/{session.text_at("id")}" }

pub fn swatches(session: Reply) -> List<Color> {
  json.try_decode<List<Color>>(session.json_at("trial.swatches")) else panic("no swatches")
}

pub fn odd_position(session: Reply) -> Int {
  shown = swatches(session)
  if shown[1] == shown[2] { 0 } else if shown[0] == shown[2] { 1 } else { 2 }
}

// A control's is 100.
pub fn separation_shown(session: Reply) -> Int {
  (shown, odd) = (swatches(session), odd_position(session))
  ColorPair { first: shown[odd], second: shown[(odd + 1) % 3] }.separation()
}

// Answers the session's current trial. The reply has the next one.
pub fn answer(volunteer: TestClient, session: Reply, is_right: Bool = true) -> Reply {
  choice = (odd_position(session) + if is_right { 0 } else { 1 }) % 3
  body = json.object().put("trial", session.int_at("trial.number")).put("choice", choice).finish()
  volunteer.post("{session_path(session)}/answers", body)
}

// Starts a session, and answers `count` trials. `sees` says which separations are answered right.
pub fn judge(
  volunteer: TestClient,
  vision: Str = "deutan",
  count: Int = 16,
  sees: fn(Int) -> Bool,
) -> Reply {
  var session = start_session(volunteer, vision)
  for _ in 0..count {
    session = answer(volunteer, session, sees(separation_shown(session)))
  }

  session
}

// Answers a new session, and expects it to be a check of these colors, which are JSON. The first
// `wrong` trials about them are missed.
pub fn answer_check(
  volunteer: TestClient,
  take session: Reply,
  colors: Str,
  wrong: Int = 0,
) -> Reply {
  expected = json.try_decode<ColorPair>(colors) else panic("those aren't colors")
  var seen = 0
  for _ in 0..16 {
    is_control = separation_shown(session) == 100
    if not is_control {
      expect swatches(session).has(expected.first) and swatches(session).has(expected.second)
      seen += 1
    }

    session = answer(volunteer, session, is_control or seen > wrong)
  }

  expect seen == 12
  session
}
