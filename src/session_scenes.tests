// Scenes in which volunteers judge a single pair in ordinary sessions.
import json
import tasks
import server/scenarios { Reply, TestClient, stored_rows }
import ./clients {
  add_pair, add_theme, answer, confirm, expect_nothing_to_judge, finish, first_separation, hear,
  judge, log_in, miss_at, separation_shown, session_path, sign_up, sign_up_three, start_session,
  swatches_shown, with_theme,
}
import ./color
import ./expectations { answers_of, expect_lacking, group_path }
import ./vision { Vision }

with scenarios

// Runs a scene in which Ann has submitted one pair. It's given her and the path of her theme.
fn with_pair(scene: fn(TestClient, Str)) {
  with_theme((ann, theme) => {
    _ = add_pair(ann, theme)
    scene(ann, theme)
  })
}

test "a volunteer answers each trial once, in their latest session" {
  with_pair((ann, _) => {
    bo = sign_up("bo")
    expect bo.post("/sessions", `{"vision":"x-ray"}`).status() == 400
    (replaced, session) = (start_session(bo), start_session(bo))
    answers = "{session_path(session)}/answers"
    expect answer(bo, replaced).status() == 404
    expect answer(ann, session).status() == 404
    expect bo.post(answers, `{"trial":1,"choice":3}`).status() == 400

    var latest = answer(bo, session)
    expect answer(bo, session).text_at("error") == "not_current_trial"
    expect bo.get(session_path(session)).body == latest.body

    for _ in 1..16 { latest = answer(bo, latest) }
    expect latest.text_at("status") == "passed" and latest.json_at("trial") == "null"
    expect bo.post(answers, `{"trial":17,"choice":0}`).text_at("error") == "session_over"
  })
}

test "trials differ only in their numbers and swatches" {
  with_pair((_, _) => {
    bo = sign_up("bo")
    var session = start_session(bo)
    id = session.text_at("id")
    for number in 1..=16 {
      trial = json.object().put("number", number).put("swatches", swatches_shown(session))
      expect session.body
        == json.object()
          .put("id", id)
          .put("vision", "deutan")
          .put("status", "open")
          .put("trial_count", 16)
          .object("trial", trial)
          .finish()
      session = answer(bo, session, is_right: number % 2 == 0)
    }
  })
}

test "a withdrawn pair ends its sessions, and leaves the queue" {
  with_pair((ann, theme) => {
    bo = sign_up("bo")
    session = judge(bo, count: each(0, 15), _ => true)
    expect ann.delete(theme).status() == 204
    expect answer(bo, session).status() == 410
    expect bo.get(session_path(session)).text_at("error") == "pair_withdrawn"
    expect_nothing_to_judge(bo)
  })
}

test "a session carries on from the last one of its group that passed" {
  with_pair((ann, _) => {
    bo = sign_up("bo")
    expect judge(bo, separation => separation < 100).text_at("status") == "failed"
    _ = judge(bo, count: 15, _ => true)
    expect first_separation(ann, :deutan) == 20

    expect judge(bo, _ => true).text_at("status") == "passed"
    expect first_separation(ann, :deutan) == 1
    expect first_separation(ann, :protan) == 20
    expect_nothing_to_judge(bo, each(Vision.deutan, :protan))
  })
}

test "a designer gets colors for the most demanding group, and the groups that are missing" {
  with_pair((ann, theme) => {
    _ = judge(ann, :tritan, separation => separation >= 50)
    early = ann.get(theme)
    expect early.json_at("pairs.0.suggestion") == "null"
    expect early.json_at(group_path(:typical))
      == `{"vision":"typical","answers":0,"estimate":null,"checks":0,"rejected":null}`
    expect early.json_at(group_path(:tritan))
      == `{"vision":"tritan","answers":12,"estimate":50,"checks":0,"rejected":null}`
    expect early.int_at("lacking_evidence.size") == 5

    typicals = sign_up_three(:typical)
    hear(typicals, 1, :typical)
    expect ann.get(theme).json_at("pairs.0.suggestion.colors") == early.json_at("pairs.0.colors")

    (deutans, protans) = (sign_up_three(:deutan), sign_up_three(:protan))
    hear(deutans, 16)
    hear(protans, 10, :protan)
    confirm(typicals, :typical)
    confirm(deutans)
    confirm(protans, :protan)
    report = ann.get(theme)
    expect report.int_at("needed_separation") == 16
    expect_lacking(report, [:tritan, :monochrome])
    expect report.text_at("pairs.0.suggestion.most_demanding") == "deutan"
    expect json.decode<color.ColorPair>(report.json_at("pairs.0.suggestion.colors")).separation()
      == 16

    // A new pair reopens the theme's questions, but not the first pair's.
    _ = add_pair(ann, theme, "links")
    wider = ann.get(theme)
    expect wider.json_at("needed_separation") == "null"
    expect wider.int_at("lacking_evidence.size") == 5
    expect wider.json_at("pairs.0") == report.json_at("pairs.0")
  })
}

test "a theme needs the wider of two pairs' separations, whichever came first" {
  limits = each([16, 40], [40, 16])
  with_pair((ann, theme) => {
    _ = add_pair(ann, theme, "links")
    volunteers = [ann, sign_up("bo"), sign_up("cy")]
    for limit in limits {
      expect ann.get(theme).json_at("needed_separation") == "null"
      for volunteer in volunteers { _ = judge(volunteer, separation => separation >= limit) }
      confirm(volunteers)
    }

    report = ann.get(theme)
    expect report.int_at("needed_separation") == 40
    for at, limit in limits {
      expect report.int_at("pairs.{at}.suggestion.needed_separation") == limit
    }
  })
}

test "failed and unfinished sessions leave the report as it was" {
  with_pair((ann, theme) => {
    hear(sign_up_three(:deutan), 16)
    (before, bo) = (ann.get(theme), sign_up("bo"))
    expect judge(bo, separation => separation < 100).text_at("status") == "failed"
    expect judge(bo, _ => false).text_at("status") == "failed"
    expect judge(bo, count: 15, _ => true).text_at("status") == "open"
    expect ann.get(theme).body == before.body
  })
}

test "a volunteer's answers still count after they leave" {
  with_pair((ann, theme) => {
    bo = sign_up("bo")
    _ = judge(bo, _ => true)
    expect bo.delete("/me").status() == 204
    expect scenarios.becomes_true(1m, () => stored_rows("sessions").is_empty())
    expect stored_rows("judged").is_empty()
    expect answers_of(ann.get(theme), :deutan) == 12
  })
}

test "sessions that end together are all counted, and a doubled answer only once" {
  set_time_limit(120s)
  with_pair((ann, theme) => {
    volunteers = [ann, sign_up("bo")]
    sessions = volunteers.map(volunteer => judge(volunteer, count: 15, _ => true))
    statuses = simulate(only: [], () => {
      tasks.map_index(4, i => answer(volunteers[i % 2], sessions[i % 2]).status())
    })

    expect statuses.sorted() == [200, 200, 409, 409]
    expect answers_of(ann.get(theme), :deutan) == 24
  })
}

test "a last answer that races a withdrawal leaves no evidence behind" {
  set_time_limit(120s)
  with_pair((ann, theme) => {
    bo = sign_up("bo")
    session = judge(bo, count: 15, _ => true)
    statuses = simulate(only: [], () => {
      tasks.all(() => answer(bo, session).status(), () => ann.delete(theme).status())
    })

    was_counted = not stored_rows("judged").is_empty()
    expect statuses == (if was_counted { 200 } else { 410 }, 204)
    expect stored_rows("staircases").is_empty()
  })
}

test "a new session that races a last answer can't get its volunteer counted twice" {
  set_time_limit(120s)
  with_pair((ann, theme) => {
    session = judge(ann, count: 15, _ => true)
    statuses = simulate(only: [], () => {
      tasks.all(() => answer(ann, session).status(), () => start_session(ann, :protan).status())
    })

    expect statuses
      == if answers_of(ann.get(theme), :deutan) == 12 { (200, 409) } else { (404, 201) }
  })
}

test "whatever fails, a session is counted just when it has passed" {
  set_time_limit(120s)
  with_pair((ann, theme) => {
    session = judge(ann, count: 15, _ => true)
    reply = simulate(() => answer(ann, session))

    has_passed = ann.get(session_path(session)).text_at("status") == "passed"
    if reply.end is :status(200) { expect has_passed }
    expect answers_of(ann.get(theme), :deutan) == if has_passed { 12 } else { 0 }

    // A client that got no reply sends its answer again.
    expect answer(ann, session).status() == if has_passed { 409 } else { 200 }
    expect answers_of(ann.get(theme), :deutan) == 12
  })
}

// A control looks just like the step of 100. So this starts sessions until one opens with a
// control, and answers that. The next three trials are then about the pair.
fn start_past_control(volunteer: TestClient) -> Reply {
  loop {
    session = start_session(volunteer)
    if separation_shown(session) == 100 { return answer(volunteer, session) }
  }
}

test "a session that misses the pair in black and white fails, and may be tried again" {
  with_pair((ann, theme) => {
    (before, bo) = (ann.get(theme), sign_up("bo"))
    var session = start_past_control(bo)
    for separation in [20, 50, 100] { session = miss_at(bo, session, separation) }
    expect finish(bo, session).text_at("status") == "failed"
    expect answers_of(ann.get(theme), :deutan) == 0 and ann.get(theme).body == before.body

    session = start_past_control(bo)
    for separation in [20, 50, 80] { session = miss_at(bo, session, separation) }
    expect finish(bo, session).text_at("status") == "passed"
    expect answers_of(ann.get(theme), :deutan) == 12
  })
}

test "two designers' pairs of the same colors are judged apart, and one leaves with its designer" {
  with_pair((ann, anns_theme) => {
    di = sign_up("di")
    dis_theme = add_theme(di)
    _ = add_pair(di, dis_theme)
    deutans = sign_up_three(:deutan)
    hear(deutans[..1], 1)
    expect answers_of(ann.get(anns_theme), :deutan) == 12
    expect answers_of(di.get(dis_theme), :deutan) == 0

    session = start_session(deutans[1])
    expect ann.delete("/me").status() == 204
    expect scenarios.becomes_true(1m, () => stored_rows("pairs").size == 1)
    refusal = deutans[1].get(session_path(session))
    expect refusal.status() == 410 and refusal.text_at("error") == "pair_withdrawn"

    hear(deutans[1..2], 1)
    expect answers_of(di.get(dis_theme), :deutan) == 12
  })
}

test "a session outlasts its volunteer's login" {
  with_pair((ann, theme) => {
    bo = sign_up("bo")
    session = judge(bo, count: 5, _ => true)
    expect bo.post("/logout", "").status() == 204
    expect bo.get(session_path(session)).status() == 401

    returned = log_in("bo")
    resumed = returned.get(session_path(session))
    expect resumed.body == session.body and resumed.int_at("trial.number") == 6
    expect finish(returned, resumed).text_at("status") == "passed"
    expect answers_of(ann.get(theme), :deutan) == 12
  })
}
