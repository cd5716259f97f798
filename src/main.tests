// These tests run the real server on a simulated network, disk and clock.
import json
import tasks
import server/access_test { Customer }
import server/request_search
import server/scenarios { Reply, TestClient, anonymous, day, stored_rows, wait }
import server/two_worlds
import ./clients {
  add_grays, add_pair, add_theme, answer, answer_check, check, confirm, expect_nothing_to_judge,
  finish, first_separation, fix, hear, judge, log_in, miss_at, pair_body, palette_body, restart,
  separation_shown, session_path, sign_up, sign_up_three, start_session, swatches_shown,
  with_server, with_theme,
}
import ./color
import ./expectations {
  Hexes, answers_of, checks_of, colors_json, estimate_of, expect_lacking, expect_rejected,
  expect_suggestion, group_path,
}
import ./vision { Vision }

fn set_up_customer(name: Str) -> Customer {
  (owner, spare) = (sign_up(name), log_in(name))
  theme = add_theme(owner, "{name}'s theme")
  _ = add_pair(owner, theme, "{name}'s pair")
  (ink, paper) = ("{name}'s ink", "{name}'s paper")
  colors: List<(Text, Text)> = [(ink, "#555"), (paper, "#888"), ("edge", "#aaa")]
  _ = owner.post("{theme}/palette", palette_body(colors, [(ink, paper), (paper, "edge")]))
  _ = fix(owner, theme, [paper])
  _ = judge(owner, count: 1, _ => true)
  Customer { people: [owner], leavers: [(spare, spare.new_request("POST", "/logout", ""))] }
}

test "each route keeps members apart" with scenarios {
  set_time_limit(5m)
  access_test.run(with_server, set_up_customer)
}

test "no sequence of requests breaks a rule" (seed: request_search.Seed) with scenarios {
  request_search.run(with_server, seed, set_up_customer)
}

test "an old login needs the password to delete the account" with scenarios {
  with_server(() => {
    ann = sign_up("ann")
    wait(day)
    expect ann.delete("/me").status() == 403
    expect ann.call("DELETE", "/me", `{"password":"ann password"}`).status() == 204
  })
}

test "a theme needs a designer and a name" with scenarios {
  with_server(() => {
    ann = sign_up("ann")
    expect anonymous().post("/themes", `{"name":"Dusk"}`).status() == 401
    expect ann.post("/themes", `{"name":""}`).status() == 400
    expect ann.post("/themes", `{"name":"Dusk"}`).status() == 201
  })
}

test "a designer submits pairs, and withdraws them" with scenarios {
  with_theme((ann, theme) => {
    expect ann.get("/themes").text_at("themes.0.name") == "Dusk"
    expect ann.post("{theme}/pairs", pair_body("glass", ("#ff000080", "#393"))).status() == 400
    expect ann.post("/themes/none/pairs", pair_body("lost")).status() == 404

    diff = add_pair(ann, theme, "diff")
    _ = add_pair(ann, theme, "links")
    expect ann.get(theme).json_at("pairs.0.colors") == `{"first":"#dd3333","second":"#339933"}`
    expect ann.delete(diff).status() == 204
    expect ann.get(theme).text_at("pairs.0.name") == "links"

    expect ann.delete(theme).status() == 204
    expect ann.get(theme).status() == 404
    expect stored_rows("pairs").is_empty()
  })
}

// Runs a scene in which Ann has submitted one pair. It's given her and the path of her theme.
fn with_pair(scene: fn(TestClient, Str)) {
  with_theme((ann, theme) => {
    _ = add_pair(ann, theme)
    scene(ann, theme)
  })
}

test "a volunteer answers each trial once, in their latest session" with scenarios {
  with_pair((ann, _) => {
    bo = sign_up("bo")
    expect bo.post("/sessions", `{"vision":"x-ray"}`).status() == 400
    (replaced, session) = (start_session(bo), start_session(bo))
    answers = "{session_path(session)}/answers"
    expect answer(bo, replaced).status() == 404
    expect answer(ann, session).status() == 404
    expect bo.post(answers, `{"trial":1,"choice":3}`).status() == 400

    var latest = answer(bo, session)
    expect answer(bo, session).text_at("error") == "not_current_trial"
    expect bo.get(session_path(session)).body == latest.body

    for _ in 1..16 { latest = answer(bo, latest) }
    expect latest.text_at("status") == "passed" and latest.json_at("trial") == "null"
    expect bo.post(answers, `{"trial":17,"choice":0}`).text_at("error") == "session_over"
  })
}

test "trials differ only in their numbers and swatches" with scenarios {
  with_pair((_, _) => {
    bo = sign_up("bo")
    var session = start_session(bo)
    id = session.text_at("id")
    for number in 1..=16 {
      trial = json.object().put("number", number).put("swatches", swatches_shown(session))
      expect session.body
        == json.object()
          .put("id", id)
          .put("vision", "deutan")
          .put("status", "open")
          .put("trial_count", 16)
          .object("trial", trial)
          .finish()
      session = answer(bo, session, is_right: number % 2 == 0)
    }
  })
}

test "a withdrawn pair ends its sessions, and leaves the queue" with scenarios {
  with_pair((ann, theme) => {
    bo = sign_up("bo")
    session = judge(bo, count: each(0, 15), _ => true)
    expect ann.delete(theme).status() == 204
    expect answer(bo, session).status() == 410
    expect bo.get(session_path(session)).text_at("error") == "pair_withdrawn"
    expect_nothing_to_judge(bo)
  })
}

test "a session carries on from the last one of its group that passed" with scenarios {
  with_pair((ann, _) => {
    bo = sign_up("bo")
    expect judge(bo, separation => separation < 100).text_at("status") == "failed"
    _ = judge(bo, count: 15, _ => true)
    expect first_separation(ann, :deutan) == 20

    expect judge(bo, _ => true).text_at("status") == "passed"
    expect first_separation(ann, :deutan) == 1
    expect first_separation(ann, :protan) == 20
    expect_nothing_to_judge(bo, each(Vision.deutan, :protan))
  })
}

test "a designer gets colors for the most demanding group, and the groups that are missing"
    with scenarios {
  with_pair((ann, theme) => {
    _ = judge(ann, :tritan, separation => separation >= 50)
    early = ann.get(theme)
    expect early.json_at("pairs.0.suggestion") == "null"
    expect early.json_at(group_path(:typical))
      == `{"vision":"typical","answers":0,"estimate":null,"checks":0,"rejected":null}`
    expect early.json_at(group_path(:tritan))
      == `{"vision":"tritan","answers":12,"estimate":50,"checks":0,"rejected":null}`
    expect early.int_at("lacking_evidence.size") == 5

    typicals = sign_up_three(:typical)
    hear(typicals, 1, :typical)
    expect ann.get(theme).json_at("pairs.0.suggestion.colors") == early.json_at("pairs.0.colors")

    (deutans, protans) = (sign_up_three(:deutan), sign_up_three(:protan))
    hear(deutans, 16)
    hear(protans, 10, :protan)
    confirm(typicals, :typical)
    confirm(deutans)
    confirm(protans, :protan)
    report = ann.get(theme)
    expect report.int_at("needed_separation") == 16
    expect_lacking(report, [:tritan, :monochrome])
    expect report.text_at("pairs.0.suggestion.most_demanding") == "deutan"
    expect json.decode<color.ColorPair>(report.json_at("pairs.0.suggestion.colors")).separation()
      == 16

    // A new pair reopens the theme's questions, but not the first pair's.
    _ = add_pair(ann, theme, "links")
    wider = ann.get(theme)
    expect wider.json_at("needed_separation") == "null"
    expect wider.int_at("lacking_evidence.size") == 5
    expect wider.json_at("pairs.0") == report.json_at("pairs.0")
  })
}

test "a theme needs the wider of two pairs' separations, whichever came first" with scenarios {
  limits = each([16, 40], [40, 16])
  with_pair((ann, theme) => {
    _ = add_pair(ann, theme, "links")
    volunteers = [ann, sign_up("bo"), sign_up("cy")]
    for limit in limits {
      expect ann.get(theme).json_at("needed_separation") == "null"
      for volunteer in volunteers { _ = judge(volunteer, separation => separation >= limit) }
      confirm(volunteers)
    }

    report = ann.get(theme)
    expect report.int_at("needed_separation") == 40
    for at, limit in limits {
      expect report.int_at("pairs.{at}.suggestion.needed_separation") == limit
    }
  })
}

test "failed and unfinished sessions leave the report as it was" with scenarios {
  with_pair((ann, theme) => {
    hear(sign_up_three(:deutan), 16)
    (before, bo) = (ann.get(theme), sign_up("bo"))
    expect judge(bo, separation => separation < 100).text_at("status") == "failed"
    expect judge(bo, _ => false).text_at("status") == "failed"
    expect judge(bo, count: 15, _ => true).text_at("status") == "open"
    expect ann.get(theme).body == before.body
  })
}

test "a volunteer's answers still count after they leave" with scenarios {
  with_pair((ann, theme) => {
    bo = sign_up("bo")
    _ = judge(bo, _ => true)
    expect bo.delete("/me").status() == 204
    expect scenarios.becomes_true(1m, () => stored_rows("sessions").is_empty())
    expect stored_rows("judged").is_empty()
    expect answers_of(ann.get(theme), :deutan) == 12
  })
}

// two_worlds can't make up a palette, so this gives it one to copy.
fn try_palette(outsider: TestClient) { _ = add_grays(outsider, add_theme(outsider)) }

test "nobody else can learn what Ann calls her theme or her pair" with scenarios {
  two_worlds.run(with_server, worlds => {
    (ann, bo) = (sign_up("ann"), sign_up("bo"))
    _ = worlds.secretly_either(
      owner: ann,
      outsiders: [bo, anonymous()],
      () => ann.post("{add_theme(ann, "Dusk")}/pairs", pair_body("links")),
      () => ann.post("{add_theme(ann, "Dawn")}/pairs", pair_body("diffs")),
    )
    _ = judge(bo, _ => true)
    try_palette(bo)
  })
}

test "nobody else can tell how an unfinished or failed session went" with scenarios {
  count = each(15, 16)
  two_worlds.run(with_server, worlds => {
    (ann, bo, cy) = (sign_up("ann"), sign_up("bo"), sign_up("cy"))
    _ = add_pair(ann, add_theme(ann))
    _ = worlds.secretly_either(
      owner: bo,
      outsiders: [ann, cy, anonymous()],
      () => judge(bo, count: 15, _ => true),
      () => judge(bo, count: count, _ => false),
    )
    _ = judge(cy, count: 2, _ => true)
    try_palette(cy)
  })
}

test "nobody, even its volunteer, can tell that an open session has missed a control"
    with scenarios {
  two_worlds.run(with_server, worlds => {
    (ann, bo, cy) = (sign_up("ann"), sign_up("bo"), sign_up("cy"))
    _ = add_pair(ann, add_theme(ann))
    var session = start_session(bo)
    while separation_shown(session) < 100 { session = answer(bo, session) }

    // Somebody has to be able to tell the two worlds apart, so Cy keeps a note of the secret.
    _ = worlds.secretly_either(
      owner: cy,
      outsiders: [bo, ann, anonymous()],
      () => note(cy, "right", answer(bo, session)),
      () => note(cy, "wrong", answer(bo, session, is_right: false)),
    )

    // This stops halfway, so that the probes which follow don't reach the end, which does tell.
    session = bo.get(session_path(session))
    while session.int_at("trial.number") < 8 { session = answer(bo, session) }
    try_palette(bo)
  })
}

fn note(member: TestClient, text: Str, reply: Reply) -> Reply {
  _ = add_theme(member, text)
  reply
}

test "sessions that end together are all counted, and a doubled answer only once" with scenarios {
  set_time_limit(120s)
  with_pair((ann, theme) => {
    volunteers = [ann, sign_up("bo")]
    sessions = volunteers.map(volunteer => judge(volunteer, count: 15, _ => true))
    statuses = simulate(only: [], () => {
      tasks.map_index(4, i => answer(volunteers[i % 2], sessions[i % 2]).status())
    })

    expect statuses.sorted() == [200, 200, 409, 409]
    expect answers_of(ann.get(theme), :deutan) == 24
  })
}

test "a last answer that races a withdrawal leaves no evidence behind" with scenarios {
  set_time_limit(120s)
  with_pair((ann, theme) => {
    bo = sign_up("bo")
    session = judge(bo, count: 15, _ => true)
    statuses = simulate(only: [], () => {
      tasks.all(() => answer(bo, session).status(), () => ann.delete(theme).status())
    })

    was_counted = not stored_rows("judged").is_empty()
    expect statuses == (if was_counted { 200 } else { 410 }, 204)
    expect stored_rows("staircases").is_empty()
  })
}

test "a new session that races a last answer can't get its volunteer counted twice" with scenarios {
  set_time_limit(120s)
  with_pair((ann, theme) => {
    session = judge(ann, count: 15, _ => true)
    statuses = simulate(only: [], () => {
      tasks.all(() => answer(ann, session).status(), () => start_session(ann, :protan).status())
    })

    expect statuses
      == if answers_of(ann.get(theme), :deutan) == 12 { (200, 409) } else { (404, 201) }
  })
}

test "whatever fails, a session is counted just when it has passed" with scenarios {
  set_time_limit(120s)
  with_pair((ann, theme) => {
    session = judge(ann, count: 15, _ => true)
    reply = simulate(() => answer(ann, session))

    has_passed = ann.get(session_path(session)).text_at("status") == "passed"
    if reply.end is :status(200) { expect has_passed }
    expect answers_of(ann.get(theme), :deutan) == if has_passed { 12 } else { 0 }

    // A client that got no reply sends its answer again.
    expect answer(ann, session).status() == if has_passed { 409 } else { 200 }
    expect answers_of(ann.get(theme), :deutan) == 12
  })
}

// A control looks just like the step of 100. So this starts sessions until one opens with a
// control, and answers that. The next three trials are then about the pair.
fn start_past_control(volunteer: TestClient) -> Reply {
  loop {
    session = start_session(volunteer)
    if separation_shown(session) == 100 { return answer(volunteer, session) }
  }
}

test "a session that misses the pair in black and white fails, and may be tried again"
    with scenarios {
  with_pair((ann, theme) => {
    (before, bo) = (ann.get(theme), sign_up("bo"))
    var session = start_past_control(bo)
    for separation in [20, 50, 100] { session = miss_at(bo, session, separation) }
    expect finish(bo, session).text_at("status") == "failed"
    expect answers_of(ann.get(theme), :deutan) == 0 and ann.get(theme).body == before.body

    session = start_past_control(bo)
    for separation in [20, 50, 80] { session = miss_at(bo, session, separation) }
    expect finish(bo, session).text_at("status") == "passed"
    expect answers_of(ann.get(theme), :deutan) == 12
  })
}

// Runs a scene in which Ann has submitted red and dark gray, and three monochromes have each got a
// session all right. It's given her, the path of her theme, and them.
fn with_red_and_gray(scene: fn(TestClient, Str, [TestClient])) {
  with_theme((ann, theme) => {
    _ = add_pair(ann, theme, "alert", red_and_gray)
    monochromes = sign_up_three(:monochrome)
    hear(monochromes, 1, :monochrome)
    scene(ann, theme, monochromes)
  })
}

const red_and_gray: Hexes = ("#ff0000", "#333333")
const at_32: Hexes = ("#ff0101", "#323232")
const at_40: Hexes = ("#ff3f3f", "#2a2a2a")
const all_but_monochrome: List<Vision> = [:typical, :protan, :deutan, :tritan]

test "a group that never saw the suggested colors lacks evidence" with scenarios {
  with_red_and_gray((ann, theme, _) => {
    report = ann.get(theme)
    expect_suggestion(report, red_and_gray, 1, :monochrome, is_changed: false)
    expect_lacking(report, Vision.all)
    expect_monochromes(report, checks: 0)
  })
}

// Checks never move the answers or the estimate.
fn expect_monochromes(report: Reply, checks: Int, rejected: Hexes? = none) {
  colors = if rejected is some(hexes) { colors_json(hexes) } else { "null" }
  expect report.json_at(group_path(:monochrome))
    == `{"vision":"monochrome","answers":36,"estimate":1,`
      + "\"checks\":{checks},\"rejected\":{colors}}"
}

test "a group with enough answers gets a check, and another an ordinary session" with scenarios {
  with_red_and_gray((ann, _, monochromes) => {
    check(monochromes[0], red_and_gray, :monochrome, wrong: each(0, 5))
    expect first_separation(ann, :protan) == 20
  })
}

test "two checks that are more than four in five right confirm a suggestion" with scenarios {
  with_red_and_gray((ann, theme, monochromes) => {
    for volunteer in monochromes[..2] { check(volunteer, red_and_gray, :monochrome, wrong: 2) }
    report = ann.get(theme)
    expect_suggestion(report, red_and_gray, 1, :monochrome, is_changed: false)
    expect_monochromes(report, checks: 2)
    expect_lacking(report, all_but_monochrome)
    expect_nothing_to_judge(monochromes[2], :monochrome)

    // The group's step is where its last ordinary session left it.
    expect first_separation(ann, :monochrome) == 1
  })
}

// The first two monochromes check these colors, and get 19 of 24 right.
fn reject(monochromes: [TestClient], colors: Hexes) {
  check(monochromes[0], colors, :monochrome, wrong: 2)
  check(monochromes[1], colors, :monochrome, wrong: 3)
}

test "each rejection moves the suggestion a step wider, and outlasts a restart" with scenarios {
  with_red_and_gray((ann, theme, monochromes) => {
    reject(monochromes, red_and_gray)
    first = ann.get(theme)
    expect_suggestion(first, at_32, 32, :monochrome)
    expect_monochromes(first, checks: 0, rejected: red_and_gray)
    expect_lacking(first, Vision.all)

    reject(monochromes, at_32)
    second = ann.get(theme)
    expect_suggestion(second, at_40, 40, :monochrome)
    expect_monochromes(second, checks: 0, rejected: at_32)

    restart()
    expect ann.get(theme).body == second.body
    check(monochromes[0], at_40, :monochrome)
  })
}

test "one check decides nothing, and one that misses a control may be tried again" with scenarios {
  with_red_and_gray((ann, theme, monochromes) => {
    check(monochromes[0], red_and_gray, :monochrome, wrong: 12)
    report = ann.get(theme)
    expect_suggestion(report, red_and_gray, 1, :monochrome, is_changed: false)
    expect_monochromes(report, checks: 1)
    expect_nothing_to_judge(monochromes[0], :monochrome)

    bo = monochromes[1]
    missed = finish(bo, miss_at(bo, start_session(bo, :monochrome), 100))
    expect missed.text_at("status") == "failed"
    expect ann.get(theme).body == report.body
    check(bo, red_and_gray, :monochrome)
  })
}

test "a check counts for the colors that it showed, though the suggestion has moved"
    with scenarios {
  with_red_and_gray((ann, theme, monochromes) => {
    started = monochromes.map(volunteer => start_session(volunteer, :monochrome))
    answer_check(monochromes[0], started[0], red_and_gray, wrong: 2)
    answer_check(monochromes[1], started[1], red_and_gray, wrong: 3)
    expect_suggestion(ann.get(theme), at_32, 32, :monochrome)

    answer_check(monochromes[2], started[2], red_and_gray)
    report = ann.get(theme)
    expect_suggestion(report, red_and_gray, 1, :monochrome, is_changed: false)
    expect_monochromes(report, checks: 3)
    expect_lacking(report, all_but_monochrome)
    expect_nothing_to_judge(monochromes[0], :monochrome)
  })
}

test "a group has to check again when another group moves the suggestion" with scenarios {
  with_theme((ann, theme) => {
    _ = add_pair(ann, theme, "grays", ("#808080", "#858585"))
    deutans = sign_up_three(:deutan)
    hear(deutans, 1)
    confirm(deutans)
    expect_lacking(ann.get(theme), [:typical, :protan, :tritan, :monochrome])

    hear(sign_up_three(:protan), 8, :protan)
    report = ann.get(theme)
    wider: Hexes = ("#787878", "#8d8d8d")
    expect_suggestion(report, wider, 8, :protan)
    expect_lacking(report, Vision.all)
    expect checks_of(report, :deutan) == 0
    started = deutans.map(deutan => start_session(deutan))
    for at, deutan in deutans { answer_check(deutan, started[at], wider) }
  })
}

test "a volunteer who hasn't judged a pair gets its check, and then an ordinary session"
    with scenarios {
  with_red_and_gray((ann, theme, _) => {
    check(ann, red_and_gray, :monochrome)
    expect first_separation(ann, :monochrome) == 1
    _ = judge(ann, :monochrome, _ => true)
    expect answers_of(ann.get(theme), :monochrome) == 48
    expect_nothing_to_judge(ann, :monochrome)
  })
}

test "a withdrawn pair ends its checks, and leaves none behind" with scenarios {
  with_red_and_gray((ann, theme, monochromes) => {
    check(monochromes[0], red_and_gray, :monochrome)
    open = judge(monochromes[1], :monochrome, 15, _ => true)
    expect ann.delete(theme).status() == 204
    expect answer(monochromes[1], open).status() == 410
    expect stored_rows("checks").is_empty() and stored_rows("offers").is_empty()
    expect_nothing_to_judge(monochromes[2], :monochrome)
  })
}

test "checks that end together are all counted, and a doubled answer only once" with scenarios {
  set_time_limit(120s)
  with_red_and_gray((ann, theme, monochromes) => {
    open = monochromes[..2].map(volunteer => judge(volunteer, :monochrome, 15, _ => true))
    statuses = simulate(only: [], () => {
      tasks.map_index(4, i => answer(monochromes[i % 2], open[i % 2]).status())
    })

    expect statuses.sorted() == [200, 200, 409, 409]
    expect_monochromes(ann.get(theme), checks: 2)
    expect_nothing_to_judge(monochromes[2], :monochrome)
  })
}

test "whatever fails, a rejection and its new offer are saved just when the check has passed"
    with scenarios {
  set_time_limit(120s)
  with_red_and_gray((ann, theme, monochromes) => {
    check(monochromes[0], red_and_gray, :monochrome, wrong: 12)
    open = judge(monochromes[1], :monochrome, 15, _ => true)
    reply = simulate(() => answer(monochromes[1], open))

    has_passed = monochromes[1].get(session_path(open)).text_at("status") == "passed"
    if reply.end is :status(200) { expect has_passed }
    report = ann.get(theme)
    expect report.int_at("needed_separation") == if has_passed { 32 } else { 1 }
    if has_passed {
      expect_monochromes(report, checks: 0, rejected: red_and_gray)
    } else {
      expect_monochromes(report, checks: 1)
    }

    check(monochromes[2], if has_passed { at_32 } else { red_and_gray }, :monochrome)
  })
}

// The first two deutans each check the suggested colors, and miss `wrong` of their twelve trials.
fn check_suggestion(designer: TestClient, theme: Str, deutans: [TestClient], wrong: Int) {
  (report, path) = (designer.get(theme), "pairs.0.suggestion.colors")
  colors = (report.text_at("{path}.first"), report.text_at("{path}.second"))
  for deutan in deutans[..2] { check(deutan, colors, wrong: wrong) }
}

test "a pair stays wider than its rejected colors when its estimate falls" with scenarios {
  with_theme((ann, theme) => {
    _ = add_pair(ann, theme, "grays", ("#808080", "#888888"))
    deutans = sign_up_three(:deutan)
    hear(deutans, 16)
    for wrong in [3, 3, 3, 0] { check_suggestion(ann, theme, deutans, wrong) }
    confirmed = ("#5c5c5c", "#afafaf")
    expect_suggestion(ann.get(theme), confirmed, 32)
    expect_rejected(ann.get(theme), :deutan, ("#646464", "#a5a5a5"))

    for name in ["di", "ed", "flo"] { _ = judge(sign_up(name), _ => true) }
    report = ann.get(theme)
    expect estimate_of(report, :deutan) == 1
    expect_suggestion(report, confirmed, 32)
    expect_lacking(report, [:typical, :protan, :tritan, :monochrome])
  })
}
