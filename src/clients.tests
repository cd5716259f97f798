// The steps that scenes take as designers and volunteers. A volunteer is a deutan unless a step is
// given another vision.
import json
import server/scenarios { Reply, TestClient, anonymous, as_user }
import ./color { Color }
import ./expectations { Hexes, fixed_names }
import ./main
import ./swatches
import ./vision { Vision }

// Runs the real server on a simulated network, disk and clock.
pub fn with_server(scene: fn()) { scenarios.run(main.main, scene) }

// Runs a scene in which Ann has an empty theme. It's given her and its path.
pub fn with_theme(scene: fn(TestClient, Str)) {
  with_server(() => {
    ann = sign_up("ann")
    scene(ann, add_theme(ann))
  })
}

// What `State.findings` is stored as, for `stored_rows`.
pub const findings_table = "standings"

pub fn restart() {
  scenarios.kill()
  scenarios.start([])
}

pub fn sign_up(name: Str) -> TestClient { enter("/join", name) }

pub fn sign_up_three(vision: Vision) -> List<TestClient> {
  List.filled_by(3, number => sign_up("{vision}{number}"))
}

pub fn log_in(name: Str) -> TestClient { enter("/login", name) }

fn enter(path: Str, name: Str) -> TestClient {
  as_user(name).with_login(anonymous().post(path, "name={name}&password={name}+password", :form))
}

// Returns the new theme's path.
pub fn add_theme(designer: TestClient, name: Str = "Dusk") -> Text {
  id = designer.post("/themes", json.object().put("name", name).finish()).text_at("id")
  "/themes/{id}"
}

const red_and_green: Hexes = ("#d33", "#393")

pub fn pair_body(name: Str, colors: Hexes = red_and_green) -> Text {
  both = json.object().put("first", colors.0).put("second", colors.1)
  json.object().put("name", name).object("colors", both).finish()
}

// Returns the new pair's path.
pub fn add_pair(
  designer: TestClient,
  theme: Str,
  name: Str = "error and success",
  colors: Hexes = red_and_green,
) -> Text {
  "/pairs/{designer.post("{theme}/pairs", pair_body(name, colors)).text_at("id")}"
}

// Withdraws the pair at this position in the theme.
pub fn withdraw(designer: TestClient, theme: Str, at: Int) {
  expect designer.delete("/pairs/{designer.get(theme).text_at("pairs.{at}.id")}").status() == 204
}

// Each color is a name and its hex, and each pair is two names.
pub fn palette_body(colors: [(Text, Text)], pairs: List<(Text, Text)>? = none) -> Text {
  json.encode(PaletteBody {
    colors: colors.map(((name, color)) => NamedColor { name, color }),
    pairs: pairs.map(all => all.map(((first, second)) => NamedPair { first, second })),
  })
}

data NamedColor { name: Text, color: Text }
data NamedPair { first: Text, second: Text }
data PaletteBody is json.Json { colors: List<NamedColor>, pairs: List<NamedPair>? }

pub const grays: List<(Text, Text)> = [("dim", "#555555"), ("text", "#808080"), ("note", "#888888")]
pub const primaries: List<(Text, Text)> = [("red", "#d33"), ("green", "#393"), ("blue", "#36c")]

pub fn add_grays(designer: TestClient, theme: Str) -> Reply {
  designer.post("{theme}/palette", palette_body(grays, [("dim", "text"), ("text", "note")]))
}

pub fn fix(designer: TestClient, theme: Str, names: [Text]) -> Reply {
  designer.put("{theme}/palette/fixed", json.object().put("names", copy names).finish())
}

// Ann fixes just these colors. Returns her report, which has to say so.
pub fn report_after_fixing(ann: TestClient, theme: Str, names: [Text]) -> Reply {
  expect fix(ann, theme, names).status() == 204
  report = ann.get(theme)
  expect fixed_names(report).sorted() == names.sorted()
  report
}

pub fn start_session(volunteer: TestClient, vision: Vision = :deutan) -> Reply {
  volunteer.post("/sessions", json.object().put("vision", vision.name).finish())
}

pub fn expect_nothing_to_judge(volunteer: TestClient, vision: Vision = :deutan) {
  refusal = start_session(volunteer, vision)
  expect refusal.status() == 409 and refusal.text_at("error") == "nothing_to_judge"
}

pub fn session_path(session: Reply) -> Text { "/sessions/{session.text_at("id")}" }

pub fn swatches_shown(session: Reply) -> List<Color> {
  json.try_decode<List<Color>>(session.json_at("trial.swatches")) else panic("no swatches")
}

// A control's is 100.
pub fn separation_shown(session: Reply) -> Int {
  swatches.colors(swatches_shown(session)).separation()
}

// The separation, to within rounding, at which the volunteer's next session would begin.
pub fn first_separation(volunteer: TestClient, vision: Vision) -> Int {
  session = start_session(volunteer, vision)
  is_control = separation_shown(session) == 100
  separation_shown(if is_control { answer(volunteer, session) } else { session })
}

// Answers the session's current trial. The reply has the next one.
pub fn answer(volunteer: TestClient, session: Reply, is_right: Bool = true) -> Reply {
  choice = swatches.choice(swatches_shown(session), is_right)
  body = json.object().put("trial", session.int_at("trial.number")).put("choice", choice).finish()
  volunteer.post("{session_path(session)}/answers", body)
}

// Answers rightly until the pair is shown at this separation, and misses that trial.
pub fn miss_at(volunteer: TestClient, take session: Reply, separation: Int) -> Reply {
  while separation_shown(session) != separation { session = answer(volunteer, session) }
  answer(volunteer, session, is_right: false)
}

// Answers the rest rightly, and expects the session to stay open until its 16th answer.
pub fn finish(volunteer: TestClient, take session: Reply) -> Reply {
  for _ in session.int_at("trial.number")..=16 {
    expect session.text_at("status") == "open"
    session = answer(volunteer, session)
  }

  session
}

// Starts a session, and answers `count` trials. `sees` says which separations are answered right.
pub fn judge(
  volunteer: TestClient,
  vision: Vision = :deutan,
  count: Int = 16,
  sees: fn(Int) -> Bool,
) -> Reply {
  var session = start_session(volunteer, vision)
  for _ in 0..count {
    session = answer(volunteer, session, sees(separation_shown(session)))
  }

  session
}

// Each volunteer passes their next session, and is right just at steps of `limit` or more.
pub fn hear(volunteers: [TestClient], limit: Int, vision: Vision = :deutan) {
  for volunteer in volunteers {
    expect judge(volunteer, vision, separation => separation >= limit).text_at("status") == "passed"
  }
}

// Two of the volunteers pass the check that they're offered, with every answer right.
pub fn confirm(volunteers: [TestClient], vision: Vision = :deutan) {
  hear(volunteers[..2], 1, vision)
}

// Answers a new session, and expects it to be a check of these colors, which passes. The first
// `wrong` trials about them are missed.
pub fn answer_check(volunteer: TestClient, take session: Reply, colors: Hexes, wrong: Int = 0) {
  var seen = 0
  for _ in 0..16 {
    is_control = separation_shown(session) == 100
    if not is_control {
      shown = swatches_shown(session).map(swatch => "{swatch}")
      expect shown.has(colors.0) and shown.has(colors.1)
      seen += 1
    }

    session = answer(volunteer, session, is_control or seen > wrong)
  }

  expect seen == 12 and session.text_at("status") == "passed"
}

// The same, for the next session that the volunteer is given.
pub fn check(volunteer: TestClient, colors: Hexes, vision: Vision = :deutan, wrong: Int = 0) {
  answer_check(volunteer, start_session(volunteer, vision), colors, wrong)
}

// Runs a scene in which Ann has submitted the grays, and three deutans need `limit` in both pairs.
// It's given her, the path of her theme, and them.
pub fn with_grays(limit: Int, scene: fn(TestClient, Str, [TestClient])) {
  with_theme((ann, theme) => {
    _ = add_grays(ann, theme)
    deutans = sign_up_three(:deutan)
    for _ in 0..2 { hear(deutans, limit) }
    scene(ann, theme, deutans)
  })
}

// Runs a scene in which the grays need 16, and a deutan has one right answer left to give in the
// check that rejects dim and text. It's given Ann, her theme, the deutans and that check.
pub fn before_rejection(scene: fn(TestClient, Str, [TestClient], Reply)) {
  with_grays(16, (ann, theme, deutans) => {
    check(deutans[1], ("#484848", "#6f6f6f"), wrong: 12)
    scene(ann, theme, deutans, judge(deutans[0], count: 15, _ => true))
  })
}
