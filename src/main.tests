// These tests run the real server on a simulated network, disk and clock.
import json
import tasks
import server/access_test { Customer }
import server/request_search
import server/scenarios { Reply, TestClient, anonymous, day, stored_rows, wait }
import server/two_worlds
import ./clients {
  add_pair, add_theme, answer, answer_check, judge, log_in, pair_body, palette_body, session_path,
  sign_up, start_session,
}
import ./color

fn with_server(scenario: fn()) { scenarios.run(main, scenario) }

fn set_up_customer(name: Str) -> Customer {
  (owner, spare) = (sign_up(name), log_in(name))
  theme = add_theme(owner, "{name}'s theme")
  _ = add_pair(owner, theme, "{name}'s pair")
  (ink, paper) = ("{name}'s ink", "{name}'s paper")
  colors: List<(Text, Text)> = [(ink, "#555"), (paper, "#888"), ("edge", "#aaa")]
  _ = owner.post("{theme}/palette", palette_body(colors, [(ink, paper), (paper, "edge")]))
  _ = clients.fix(owner, theme, [paper])
  _ = judge(owner, count: 1, _ => true)
  Customer { people: [owner], leavers: [(spare, spare.new_request("POST", "/logout", ""))] }
}

test "each route keeps members apart" with scenarios {
  set_time_limit(5m)
  access_test.run(with_server, set_up_customer)
}

test "no sequence of requests breaks a rule" (seed: request_search.Seed) with scenarios {
  request_search.run(with_server, seed, set_up_customer)
}

test "an old login needs the password to delete the account" with scenarios {
  with_server(() => {
    ann = sign_up("ann")
    wait(day)
    expect ann.delete("/me").status() == 403
    expect ann.call("DELETE", "/me", `{"password":"ann password"}`).status() == 204
  })
}

test "a theme needs a designer and a name" with scenarios {
  with_server(() => {
    ann = sign_up("ann")
    expect anonymous().post("/themes", `{"name":"Dusk"}`).status() == 401
    expect ann.post("/themes", `{"name":""}`).status() == 400
    expect ann.post("/themes", `{"name":"Dusk"}`).status() == 201
  })
}

test "a designer submits pairs, and withdraws them" with scenarios {
  with_server(() => {
    ann = sign_up("ann")
    theme = add_theme(ann)
    expect ann.get("/themes").text_at("themes.0.name") == "Dusk"
    expect ann.post("{theme}/pairs", pair_body("glass", "#ff000080")).status() == 400
    expect ann.post("/themes/none/pairs", pair_body("lost")).status() == 404

    diff = add_pair(ann, theme, "diff")
    _ = add_pair(ann, theme, "links")
    expect ann.get(theme).json_at("pairs.0.colors") == `{"first":"#dd3333","second":"#339933"}`
    expect ann.delete(diff).status() == 204
    expect ann.get(theme).text_at("pairs.0.name") == "links"

    expect ann.delete(theme).status() == 204
    expect ann.get(theme).status() == 404
    expect stored_rows("pairs").is_empty()
  })
}

// Runs a scene in which Ann has submitted one pair. It's given her and the path of her theme.
fn with_pair(scene: fn(TestClient, Str)) {
  with_server(() => {
    ann = sign_up("ann")
    theme = add_theme(ann)
    _ = add_pair(ann, theme)
    scene(ann, theme)
  })
}

test "a volunteer answers each trial once, in their latest session" with scenarios {
  with_pair((ann, _) => {
    bo = sign_up("bo")
    expect start_session(bo, "x-ray").status() == 400
    (replaced, session) = (start_session(bo), start_session(bo))
    answers = "{session_path(session)}/answers"
    expect answer(bo, replaced).status() == 404
    expect answer(ann, session).status() == 404
    expect bo.post(answers, `{"trial":1,"choice":3}`).status() == 400

    var latest = answer(bo, session)
    expect answer(bo, session).text_at("error") == "not_current_trial"
    expect bo.get(session_path(session)).body == latest.body

    for _ in 1..16 { latest = answer(bo, latest) }
    expect latest.text_at("status") == "passed" and latest.json_at("trial") == "null"
    expect bo.post(answers, `{"trial":17,"choice":0}`).text_at("error") == "session_over"
  })
}

test "trials differ only in their numbers and swatches" with scenarios {
  with_pair((_, _) => {
    bo = sign_up("bo")
    var session = start_session(bo)
    id = session.text_at("id")
    for number in 1..=16 {
      trial = json.object().put("number", number).put("swatches", clients.swatches(session))
      expect session.body
        == json.object()
          .put("id", id)
          .put("vision", "deutan")
          .put("status", "open")
          .put("trial_count", 16)
          .object("trial", trial)
          .finish()
      session = answer(bo, session, is_right: number % 2 == 0)
    }
  })
}

test "a withdrawn pair ends its sessions, and leaves the queue" with scenarios {
  with_pair((ann, theme) => {
    bo = sign_up("bo")
    session = judge(bo, count: each(0, 15), _ => true)
    expect ann.delete(theme).status() == 204
    expect answer(bo, session).status() == 410
    expect bo.get(session_path(session)).text_at("error") == "pair_withdrawn"
    expect start_session(bo).text_at("error") == "nothing_to_judge"
  })
}

// The separation, to within rounding, at which the volunteer's next session would begin.
fn first_separation(volunteer: TestClient, vision: Str) -> Int {
  session = start_session(volunteer, vision)
  is_control = clients.separation_shown(session) == 100
  clients.separation_shown(if is_control { answer(volunteer, session) } else { session })
}

test "a session carries on from the last one of its group that passed" with scenarios {
  with_pair((ann, _) => {
    bo = sign_up("bo")
    expect judge(bo, separation => separation < 100).text_at("status") == "failed"
    _ = judge(bo, count: 15, _ => true)
    expect first_separation(ann, "deutan") == 20

    expect judge(bo, _ => true).text_at("status") == "passed"
    expect first_separation(ann, "deutan") == 1
    expect first_separation(ann, "protan") == 20
    expect start_session(bo, each("deutan", "protan")).text_at("error") == "nothing_to_judge"
  })
}

// Signs up three volunteers, who each pass a session with eyes that need `limit`.
fn hear_from(vision: Str, limit: Int) -> List<TestClient> {
  volunteers = List.filled_by(3, number => sign_up("{vision}{number}"))
  for volunteer in volunteers {
    session = judge(volunteer, vision, separation => separation >= limit)
    expect session.text_at("status") == "passed"
  }

  volunteers
}

// Two of the volunteers pass the check that they're offered, with every answer right.
fn confirm(volunteers: [TestClient], vision: Str) {
  for volunteer in volunteers[..2] {
    expect judge(volunteer, vision, _ => true).text_at("status") == "passed"
  }
}

test "a designer gets colors for the most demanding group, and the groups that are missing"
    with scenarios {
  with_pair((ann, theme) => {
    _ = judge(ann, "tritan", separation => separation >= 50)
    early = ann.get(theme)
    expect early.json_at("pairs.0.suggestion") == "null"
    expect early.json_at("pairs.0.groups.0")
      == `{"vision":"typical","answers":0,"estimate":null,"checks":0,"rejected":null}`
    expect early.json_at("pairs.0.groups.3")
      == `{"vision":"tritan","answers":12,"estimate":50,"checks":0,"rejected":null}`
    expect early.int_at("lacking_evidence.size") == 5

    typicals = hear_from("typical", 1)
    expect ann.get(theme).json_at("pairs.0.suggestion.colors") == early.json_at("pairs.0.colors")

    (deutans, protans) = (hear_from("deutan", 16), hear_from("protan", 10))
    confirm(typicals, "typical")
    confirm(deutans, "deutan")
    confirm(protans, "protan")
    report = ann.get(theme)
    expect report.int_at("needed_separation") == 16
    expect_lacking(report, `["tritan","monochrome"]`)
    expect report.text_at("pairs.0.suggestion.most_demanding") == "deutan"
    expect json.decode<color.ColorPair>(report.json_at("pairs.0.suggestion.colors")).separation()
      == 16

    // A new pair reopens the theme's questions, but not the first pair's.
    _ = add_pair(ann, theme, "links")
    wider = ann.get(theme)
    expect wider.json_at("needed_separation") == "null"
    expect wider.int_at("lacking_evidence.size") == 5
    expect wider.json_at("pairs.0") == report.json_at("pairs.0")
  })
}

test "a theme needs the wider of two pairs' separations, whichever came first" with scenarios {
  limits = each([16, 40], [40, 16])
  with_pair((ann, theme) => {
    _ = add_pair(ann, theme, "links")
    volunteers = [ann, sign_up("bo"), sign_up("cy")]
    for limit in limits {
      expect ann.get(theme).json_at("needed_separation") == "null"
      for volunteer in volunteers { _ = judge(volunteer, separation => separation >= limit) }
      confirm(volunteers, "deutan")
    }

    report = ann.get(theme)
    expect report.int_at("needed_separation") == 40
    for at, limit in limits {
      expect report.int_at("pairs.{at}.suggestion.needed_separation") == limit
    }
  })
}

test "failed and unfinished sessions leave the report as it was" with scenarios {
  with_pair((ann, theme) => {
    _ = hear_from("deutan", 16)
    (before, bo) = (ann.get(theme), sign_up("bo"))
    expect judge(bo, separation => separation < 100).text_at("status") == "failed"
    expect judge(bo, _ => false).text_at("status") == "failed"
    expect judge(bo, count: 15, _ => true).text_at("status") == "open"
    expect ann.get(theme).body == before.body
  })
}

test "a volunteer's answers still count after they leave" with scenarios {
  with_pair((ann, theme) => {
    bo = sign_up("bo")
    _ = judge(bo, _ => true)
    expect bo.delete("/me").status() == 204
    expect scenarios.becomes_true(1m, () => stored_rows("sessions").is_empty())
    expect stored_rows("judged").is_empty()
    expect ann.get(theme).int_at("pairs.0.groups.2.answers") == 12
  })
}

// two_worlds can't make up a palette, so this gives it one to copy.
fn try_palette(outsider: TestClient) { _ = clients.add_grays(outsider, add_theme(outsider)) }

test "nobody else can learn what Ann calls her theme or her pair" with scenarios {
  two_worlds.run(with_server, worlds => {
    (ann, bo) = (sign_up("ann"), sign_up("bo"))
    _ = worlds.secretly_either(
      owner: ann,
      outsiders: [bo, anonymous()],
      () => ann.post("{add_theme(ann, "Dusk")}/pairs", pair_body("links")),
      () => ann.post("{add_theme(ann, "Dawn")}/pairs", pair_body("diffs")),
    )
    _ = judge(bo, _ => true)
    try_palette(bo)
  })
}

test "nobody else can tell how an unfinished or failed session went" with scenarios {
  count = each(15, 16)
  two_worlds.run(with_server, worlds => {
    (ann, bo, cy) = (sign_up("ann"), sign_up("bo"), sign_up("cy"))
    _ = add_pair(ann, add_theme(ann))
    _ = worlds.secretly_either(
      owner: bo,
      outsiders: [ann, cy, anonymous()],
      () => judge(bo, count: 15, _ => true),
      () => judge(bo, count: count, _ => false),
    )
    _ = judge(cy, count: 2, _ => true)
    try_palette(cy)
  })
}

test "nobody, even its volunteer, can tell that an open session has missed a control"
    with scenarios {
  two_worlds.run(with_server, worlds => {
    (ann, bo, cy) = (sign_up("ann"), sign_up("bo"), sign_up("cy"))
    _ = add_pair(ann, add_theme(ann))
    var session = start_session(bo)
    while clients.separation_shown(session) < 100 { session = answer(bo, session) }

    // Somebody has to be able to tell the two worlds apart, so Cy keeps a note of the secret.
    _ = worlds.secretly_either(
      owner: cy,
      outsiders: [bo, ann, anonymous()],
      () => note(cy, "right", answer(bo, session)),
      () => note(cy, "wrong", answer(bo, session, is_right: false)),
    )

    // This stops halfway, so that the probes which follow don't reach the end, which does tell.
    session = bo.get(session_path(session))
    while session.int_at("trial.number") < 8 { session = answer(bo, session) }
    try_palette(bo)
  })
}

fn note(member: TestClient, text: Str, reply: Reply) -> Reply {
  _ = add_theme(member, text)
  reply
}

fn deutan_answers(designer: TestClient, theme: Str) -> Int {
  designer.get(theme).int_at("pairs.0.groups.2.answers")
}

test "sessions that end together are all counted, and a doubled answer only once" with scenarios {
  set_time_limit(120s)
  with_pair((ann, theme) => {
    volunteers = [ann, sign_up("bo")]
    sessions = volunteers.map(volunteer => judge(volunteer, count: 15, _ => true))
    statuses = simulate(only: [], () => {
      tasks.map_index(4, i => answer(volunteers[i % 2], sessions[i % 2]).status())
    })

    expect statuses.sorted() == [200, 200, 409, 409]
    expect deutan_answers(ann, theme) == 24
  })
}

test "a last answer that races a withdrawal leaves no evidence behind" with scenarios {
  set_time_limit(120s)
  with_pair((ann, theme) => {
    bo = sign_up("bo")
    session = judge(bo, count: 15, _ => true)
    statuses = simulate(only: [], () => {
      tasks.all(() => answer(bo, session).status(), () => ann.delete(theme).status())
    })

    was_counted = not stored_rows("judged").is_empty()
    expect statuses == (if was_counted { 200 } else { 410 }, 204)
    expect stored_rows("staircases").is_empty()
  })
}

test "a new session that races a last answer can't get its volunteer counted twice" with scenarios {
  set_time_limit(120s)
  with_pair((ann, theme) => {
    session = judge(ann, count: 15, _ => true)
    statuses = simulate(only: [], () => {
      tasks.all(() => answer(ann, session).status(), () => start_session(ann, "protan").status())
    })

    expect statuses == if deutan_answers(ann, theme) == 12 { (200, 409) } else { (404, 201) }
  })
}

test "whatever fails, a session is counted just when it has passed" with scenarios {
  set_time_limit(120s)
  with_pair((ann, theme) => {
    session = judge(ann, count: 15, _ => true)
    reply = simulate(() => answer(ann, session))

    has_passed = ann.get(session_path(session)).text_at("status") == "passed"
    if reply.end is :status(200) { expect has_passed }
    expect deutan_answers(ann, theme) == if has_passed { 12 } else { 0 }

    // A client that got no reply sends its answer again.
    expect answer(ann, session).status() == if has_passed { 409 } else { 200 }
    expect deutan_answers(ann, theme) == 12
  })
}

// A control looks just like the step of 100. So this starts sessions until one opens with a
// control, and answers that. The next three trials are then about the pair.
fn start_past_control(volunteer: TestClient) -> Reply {
  loop {
    session = start_session(volunteer)
    if clients.separation_shown(session) == 100 { return answer(volunteer, session) }
  }
}

// Answers rightly until the pair is shown at this separation, and misses that trial.
fn miss_at(volunteer: TestClient, take session: Reply, separation: Int) -> Reply {
  while clients.separation_shown(session) != separation { session = answer(volunteer, session) }
  answer(volunteer, session, is_right: false)
}

// Answers the rest rightly, and expects the session to stay open until its 16th answer.
fn finish(volunteer: TestClient, take session: Reply) -> Reply {
  for _ in session.int_at("trial.number")..=16 {
    expect session.text_at("status") == "open"
    session = answer(volunteer, session)
  }

  session
}

test "a session that misses the pair in black and white fails, and may be tried again"
    with scenarios {
  with_pair((ann, theme) => {
    (before, bo) = (ann.get(theme), sign_up("bo"))
    var session = start_past_control(bo)
    for separation in [20, 50, 100] { session = miss_at(bo, session, separation) }
    expect finish(bo, session).text_at("status") == "failed"
    expect deutan_answers(ann, theme) == 0 and ann.get(theme).body == before.body

    session = start_past_control(bo)
    for separation in [20, 50, 80] { session = miss_at(bo, session, separation) }
    expect finish(bo, session).text_at("status") == "passed"
    expect deutan_answers(ann, theme) == 12
  })
}

// Runs a scene in which Ann has submitted red and dark gray, and three monochromes have each got a
// session all right. It's given her, the path of her theme, and them.
fn with_red_and_gray(scene: fn(TestClient, Str, [TestClient])) {
  with_server(() => {
    ann = sign_up("ann")
    theme = add_theme(ann)
    _ = ann.post("{theme}/pairs", pair_body("alert", "#ff0000", "#333333"))
    scene(ann, theme, hear_from("monochrome", 1))
  })
}

const red_and_gray = `{"first":"#ff0000","second":"#333333"}`
const at_32 = `{"first":"#ff0101","second":"#323232"}`
const at_40 = `{"first":"#ff3f3f","second":"#2a2a2a"}`
const all_but_monochrome = `["typical","protan","deutan","tritan"]`
const all_groups = `["typical","protan","deutan","tritan","monochrome"]`

fn check(monochrome: TestClient, colors: Str, wrong: Int = 0) -> Reply {
  answer_check(monochrome, start_session(monochrome, "monochrome"), colors, wrong)
}

fn expect_suggestion(report: Reply, colors: Str, is_changed: Bool, needed: Int, group: Str) {
  expect report.json_at("pairs.0.suggestion.colors") == colors
  expect report.json_at("pairs.0.suggestion.is_changed") == "{is_changed}"
  expect report.int_at("pairs.0.suggestion.needed_separation") == needed
  expect report.text_at("pairs.0.suggestion.most_demanding") == group
  expect report.int_at("needed_separation") == needed
}

fn expect_lacking(report: Reply, groups: Str) {
  expect report.json_at("pairs.0.lacking_evidence") == groups
  expect report.json_at("lacking_evidence") == groups
}

test "a group that never saw the suggested colors lacks evidence" with scenarios {
  with_red_and_gray((ann, theme, _) => {
    report = ann.get(theme)
    expect_suggestion(report, red_and_gray, false, 1, "monochrome")
    expect_lacking(report, all_groups)
    expect_monochromes(report, checks: 0)
  })
}

// Checks never move the answers or the estimate.
fn expect_monochromes(report: Reply, checks: Int, rejected: Str = "null") {
  expect report.json_at("pairs.0.groups.4")
    == `{"vision":"monochrome","answers":36,"estimate":1,`
      + "\"checks\":{checks},\"rejected\":{rejected}}"
}

test "a group with enough answers gets a check, and another an ordinary session" with scenarios {
  with_red_and_gray((ann, _, monochromes) => {
    expect check(monochromes[0], red_and_gray, wrong: each(0, 5)).text_at("status") == "passed"
    expect first_separation(ann, "protan") == 20
  })
}

test "two checks that are more than four in five right confirm a suggestion" with scenarios {
  with_red_and_gray((ann, theme, monochromes) => {
    for volunteer in monochromes[..2] { _ = check(volunteer, red_and_gray, wrong: 2) }
    report = ann.get(theme)
    expect_suggestion(report, red_and_gray, false, 1, "monochrome")
    expect_monochromes(report, checks: 2)
    expect_lacking(report, all_but_monochrome)
    expect_nothing_to_judge(monochromes[2])

    // The group's step is where its last ordinary session left it.
    expect first_separation(ann, "monochrome") == 1
  })
}

fn expect_nothing_to_judge(volunteer: TestClient) {
  refusal = start_session(volunteer, "monochrome")
  expect refusal.status() == 409 and refusal.text_at("error") == "nothing_to_judge"
}

// The first two monochromes check these colors, and get 19 of 24 right.
fn reject(monochromes: [TestClient], colors: Str) {
  _ = check(monochromes[0], colors, wrong: 2)
  _ = check(monochromes[1], colors, wrong: 3)
}

test "each rejection moves the suggestion a step wider, and outlasts a restart" with scenarios {
  with_red_and_gray((ann, theme, monochromes) => {
    reject(monochromes, red_and_gray)
    first = ann.get(theme)
    expect_suggestion(first, at_32, true, 32, "monochrome")
    expect_monochromes(first, checks: 0, rejected: red_and_gray)
    expect_lacking(first, all_groups)

    reject(monochromes, at_32)
    second = ann.get(theme)
    expect_suggestion(second, at_40, true, 40, "monochrome")
    expect_monochromes(second, checks: 0, rejected: at_32)

    scenarios.kill()
    scenarios.start([])
    expect ann.get(theme).body == second.body
    _ = check(monochromes[0], at_40)
  })
}

test "one check decides nothing, and one that misses a control may be tried again" with scenarios {
  with_red_and_gray((ann, theme, monochromes) => {
    expect check(monochromes[0], red_and_gray, wrong: 12).text_at("status") == "passed"
    report = ann.get(theme)
    expect_suggestion(report, red_and_gray, false, 1, "monochrome")
    expect_monochromes(report, checks: 1)
    expect_nothing_to_judge(monochromes[0])

    bo = monochromes[1]
    missed = finish(bo, miss_at(bo, start_session(bo, "monochrome"), 100))
    expect missed.text_at("status") == "failed"
    expect ann.get(theme).body == report.body
    expect check(bo, red_and_gray).text_at("status") == "passed"
  })
}

test "a check counts for the colors that it showed, though the suggestion has moved"
    with scenarios {
  with_red_and_gray((ann, theme, monochromes) => {
    started = monochromes.map(volunteer => start_session(volunteer, "monochrome"))
    _ = answer_check(monochromes[0], started[0], red_and_gray, wrong: 2)
    _ = answer_check(monochromes[1], started[1], red_and_gray, wrong: 3)
    expect_suggestion(ann.get(theme), at_32, true, 32, "monochrome")

    _ = answer_check(monochromes[2], started[2], red_and_gray)
    report = ann.get(theme)
    expect_suggestion(report, red_and_gray, false, 1, "monochrome")
    expect_monochromes(report, checks: 3)
    expect_lacking(report, all_but_monochrome)
    expect_nothing_to_judge(monochromes[0])
  })
}

test "a group has to check again when another group moves the suggestion" with scenarios {
  with_server(() => {
    ann = sign_up("ann")
    theme = add_theme(ann)
    _ = ann.post("{theme}/pairs", pair_body("grays", "#808080", "#858585"))
    deutans = hear_from("deutan", 1)
    confirm(deutans, "deutan")
    expect_lacking(ann.get(theme), `["typical","protan","tritan","monochrome"]`)

    _ = hear_from("protan", 8)
    (report, wider) = (ann.get(theme), `{"first":"#787878","second":"#8d8d8d"}`)
    expect_suggestion(report, wider, true, 8, "protan")
    expect_lacking(report, all_groups)
    expect report.int_at("pairs.0.groups.2.checks") == 0
    started = deutans.map(deutan => start_session(deutan))
    for at, deutan in deutans { _ = answer_check(deutan, started[at], wider) }
  })
}

test "a volunteer who hasn't judged a pair gets its check, and then an ordinary session"
    with scenarios {
  with_red_and_gray((ann, theme, _) => {
    _ = check(ann, red_and_gray)
    expect first_separation(ann, "monochrome") == 1
    _ = judge(ann, "monochrome", _ => true)
    expect ann.get(theme).int_at("pairs.0.groups.4.answers") == 48
    expect_nothing_to_judge(ann)
  })
}

test "a withdrawn pair ends its checks, and leaves none behind" with scenarios {
  with_red_and_gray((ann, theme, monochromes) => {
    _ = check(monochromes[0], red_and_gray)
    open = judge(monochromes[1], "monochrome", 15, _ => true)
    expect ann.delete(theme).status() == 204
    expect answer(monochromes[1], open).status() == 410
    expect stored_rows("checks").is_empty() and stored_rows("offers").is_empty()
    expect_nothing_to_judge(monochromes[2])
  })
}

test "checks that end together are all counted, and a doubled answer only once" with scenarios {
  set_time_limit(120s)
  with_red_and_gray((ann, theme, monochromes) => {
    open = monochromes[..2].map(volunteer => judge(volunteer, "monochrome", 15, _ => true))
    statuses = simulate(only: [], () => {
      tasks.map_index(4, i => answer(monochromes[i % 2], open[i % 2]).status())
    })

    expect statuses.sorted() == [200, 200, 409, 409]
    expect_monochromes(ann.get(theme), checks: 2)
    expect_nothing_to_judge(monochromes[2])
  })
}

test "whatever fails, a rejection and its new offer are saved just when the check has passed"
    with scenarios {
  set_time_limit(120s)
  with_red_and_gray((ann, theme, monochromes) => {
    _ = check(monochromes[0], red_and_gray, wrong: 12)
    open = judge(monochromes[1], "monochrome", 15, _ => true)
    reply = simulate(() => answer(monochromes[1], open))

    has_passed = monochromes[1].get(session_path(open)).text_at("status") == "passed"
    if reply.end is :status(200) { expect has_passed }
    report = ann.get(theme)
    expect report.int_at("needed_separation") == if has_passed { 32 } else { 1 }
    if has_passed {
      expect_monochromes(report, checks: 0, rejected: red_and_gray)
    } else {
      expect_monochromes(report, checks: 1)
    }

    _ = check(monochromes[2], if has_passed { at_32 } else { red_and_gray })
  })
}

// The first two deutans each check the suggested colors, and miss `wrong` of their twelve trials.
fn check_suggestion(designer: TestClient, theme: Str, deutans: [TestClient], wrong: Int) {
  colors = designer.get(theme).json_at("pairs.0.suggestion.colors")
  for deutan in deutans[..2] {
    _ = answer_check(deutan, start_session(deutan), colors, wrong)
  }
}

test "a pair stays wider than its rejected colors when its estimate falls" with scenarios {
  with_server(() => {
    ann = sign_up("ann")
    theme = add_theme(ann)
    _ = ann.post("{theme}/pairs", pair_body("grays", "#808080", "#888888"))
    deutans = hear_from("deutan", 16)
    for wrong in [3, 3, 3, 0] { check_suggestion(ann, theme, deutans, wrong) }
    confirmed = `{"first":"#5c5c5c","second":"#afafaf"}`
    expect_suggestion(ann.get(theme), confirmed, true, 32, "deutan")
    expect ann.get(theme).json_at("pairs.0.groups.2.rejected")
      == `{"first":"#646464","second":"#a5a5a5"}`

    for name in ["di", "ed", "flo"] { _ = judge(sign_up(name), _ => true) }
    report = ann.get(theme)
    expect report.int_at("pairs.0.groups.2.estimate") == 1
    expect_suggestion(report, confirmed, true, 32, "deutan")
    expect_lacking(report, `["typical","protan","tritan","monochrome"]`)
  })
}
