// Scenes in which volunteers check a single pair's suggested colors.
import tasks
import server/scenarios { Reply, TestClient, stored_rows }
import ./clients {
  add_pair, answer, answer_check, check, confirm, expect_nothing_to_judge, finish, first_separation,
  hear, judge, miss_at, restart, session_path, sign_up, sign_up_three, start_session, with_theme,
}
import ./expectations {
  Hexes, answers_of, checks_of, colors_json, estimate_of, expect_lacking, expect_rejected,
  expect_suggestion, group_path,
}
import ./vision { Vision }

with scenarios

// Runs a scene in which Ann has submitted red and dark gray, and three monochromes have each got a
// session all right. It's given her, the path of her theme, and them.
fn with_red_and_gray(scene: fn(TestClient, Str, [TestClient])) {
  with_theme((ann, theme) => {
    _ = add_pair(ann, theme, "alert", red_and_gray)
    monochromes = sign_up_three(:monochrome)
    hear(monochromes, 1, :monochrome)
    scene(ann, theme, monochromes)
  })
}

const red_and_gray: Hexes = ("#ff0000", "#333333")
const at_32: Hexes = ("#ff0101", "#323232")
const at_40: Hexes = ("#ff3f3f", "#2a2a2a")
const all_but_monochrome: List<Vision> = [:typical, :protan, :deutan, :tritan]

test "a group that never saw the suggested colors lacks evidence" {
  with_red_and_gray((ann, theme, _) => {
    report = ann.get(theme)
    expect_suggestion(report, red_and_gray, 1, :monochrome, is_changed: false)
    expect_lacking(report, Vision.all)
    expect_monochromes(report, checks: 0)
  })
}

// Checks never move the answers or the estimate.
fn expect_monochromes(report: Reply, checks: Int, rejected: Hexes? = none) {
  colors = if rejected is some(hexes) { colors_json(hexes) } else { "null" }
  expect report.json_at(group_path(:monochrome))
    == `{"vision":"monochrome","answers":36,"estimate":1,`
      + "\"checks\":{checks},\"rejected\":{colors}}"
}

test "a group with enough answers gets a check, and another an ordinary session" {
  with_red_and_gray((ann, _, monochromes) => {
    check(monochromes[0], red_and_gray, :monochrome, wrong: each(0, 5))
    expect first_separation(ann, :protan) == 20
  })
}

test "two checks that are more than four in five right confirm a suggestion" {
  with_red_and_gray((ann, theme, monochromes) => {
    for volunteer in monochromes[..2] { check(volunteer, red_and_gray, :monochrome, wrong: 2) }
    report = ann.get(theme)
    expect_suggestion(report, red_and_gray, 1, :monochrome, is_changed: false)
    expect_monochromes(report, checks: 2)
    expect_lacking(report, all_but_monochrome)
    expect_nothing_to_judge(monochromes[2], :monochrome)

    // The group's step is where its last ordinary session left it.
    expect first_separation(ann, :monochrome) == 1
  })
}

// The first two monochromes check these colors, and get 19 of 24 right.
fn reject(monochromes: [TestClient], colors: Hexes) {
  check(monochromes[0], colors, :monochrome, wrong: 2)
  check(monochromes[1], colors, :monochrome, wrong: 3)
}

test "each rejection moves the suggestion a step wider, and outlasts a restart" {
  with_red_and_gray((ann, theme, monochromes) => {
    reject(monochromes, red_and_gray)
    first = ann.get(theme)
    expect_suggestion(first, at_32, 32, :monochrome)
    expect_monochromes(first, checks: 0, rejected: red_and_gray)
    expect_lacking(first, Vision.all)

    reject(monochromes, at_32)
    second = ann.get(theme)
    expect_suggestion(second, at_40, 40, :monochrome)
    expect_monochromes(second, checks: 0, rejected: at_32)

    restart()
    expect ann.get(theme).body == second.body
    check(monochromes[0], at_40, :monochrome)
  })
}

test "one check decides nothing, and one that misses a control may be tried again" {
  with_red_and_gray((ann, theme, monochromes) => {
    check(monochromes[0], red_and_gray, :monochrome, wrong: 12)
    report = ann.get(theme)
    expect_suggestion(report, red_and_gray, 1, :monochrome, is_changed: false)
    expect_monochromes(report, checks: 1)
    expect_nothing_to_judge(monochromes[0], :monochrome)

    bo = monochromes[1]
    missed = finish(bo, miss_at(bo, start_session(bo, :monochrome), 100))
    expect missed.text_at("status") == "failed"
    expect ann.get(theme).body == report.body
    check(bo, red_and_gray, :monochrome)
  })
}

test "a check counts for the colors that it showed, though the suggestion has moved" {
  with_red_and_gray((ann, theme, monochromes) => {
    started = monochromes.map(volunteer => start_session(volunteer, :monochrome))
    answer_check(monochromes[0], started[0], red_and_gray, wrong: 2)
    answer_check(monochromes[1], started[1], red_and_gray, wrong: 3)
    expect_suggestion(ann.get(theme), at_32, 32, :monochrome)

    answer_check(monochromes[2], started[2], red_and_gray)
    report = ann.get(theme)
    expect_suggestion(report, red_and_gray, 1, :monochrome, is_changed: false)
    expect_monochromes(report, checks: 3)
    expect_lacking(report, all_but_monochrome)
    expect_nothing_to_judge(monochromes[0], :monochrome)
  })
}

test "a group has to check again when another group moves the suggestion" {
  with_theme((ann, theme) => {
    _ = add_pair(ann, theme, "grays", ("#808080", "#858585"))
    deutans = sign_up_three(:deutan)
    hear(deutans, 1)
    confirm(deutans)
    expect_lacking(ann.get(theme), [:typical, :protan, :tritan, :monochrome])

    hear(sign_up_three(:protan), 8, :protan)
    report = ann.get(theme)
    wider: Hexes = ("#787878", "#8d8d8d")
    expect_suggestion(report, wider, 8, :protan)
    expect_lacking(report, Vision.all)
    expect checks_of(report, :deutan) == 0
    started = deutans.map(deutan => start_session(deutan))
    for at, deutan in deutans { answer_check(deutan, started[at], wider) }
  })
}

test "a volunteer who hasn't judged a pair gets its check, and then an ordinary session" {
  with_red_and_gray((ann, theme, _) => {
    check(ann, red_and_gray, :monochrome)
    expect first_separation(ann, :monochrome) == 1
    _ = judge(ann, :monochrome, _ => true)
    expect answers_of(ann.get(theme), :monochrome) == 48
    expect_nothing_to_judge(ann, :monochrome)
  })
}

test "a withdrawn pair ends its checks, and leaves none behind" {
  with_red_and_gray((ann, theme, monochromes) => {
    check(monochromes[0], red_and_gray, :monochrome)
    open = judge(monochromes[1], :monochrome, 15, _ => true)
    expect ann.delete(theme).status() == 204
    expect answer(monochromes[1], open).status() == 410
    expect stored_rows("checks").is_empty() and stored_rows("offers").is_empty()
    expect_nothing_to_judge(monochromes[2], :monochrome)
  })
}

test "checks that end together are all counted, and a doubled answer only once" {
  set_time_limit(120s)
  with_red_and_gray((ann, theme, monochromes) => {
    open = monochromes[..2].map(volunteer => judge(volunteer, :monochrome, 15, _ => true))
    statuses = simulate(only: [], () => {
      tasks.map_index(4, i => answer(monochromes[i % 2], open[i % 2]).status())
    })

    expect statuses.sorted() == [200, 200, 409, 409]
    expect_monochromes(ann.get(theme), checks: 2)
    expect_nothing_to_judge(monochromes[2], :monochrome)
  })
}

test "whatever fails, a rejection and its new offer are saved just when the check has passed" {
  set_time_limit(120s)
  with_red_and_gray((ann, theme, monochromes) => {
    check(monochromes[0], red_and_gray, :monochrome, wrong: 12)
    open = judge(monochromes[1], :monochrome, 15, _ => true)
    reply = simulate(() => answer(monochromes[1], open))

    has_passed = monochromes[1].get(session_path(open)).text_at("status") == "passed"
    if reply.end is :status(200) { expect has_passed }
    report = ann.get(theme)
    expect report.int_at("needed_separation") == if has_passed { 32 } else { 1 }
    if has_passed {
      expect_monochromes(report, checks: 0, rejected: red_and_gray)
    } else {
      expect_monochromes(report, checks: 1)
    }

    check(monochromes[2], if has_passed { at_32 } else { red_and_gray }, :monochrome)
  })
}

// The first two deutans each check the suggested colors, and miss `wrong` of their twelve trials.
fn check_suggestion(designer: TestClient, theme: Str, deutans: [TestClient], wrong: Int) {
  (report, path) = (designer.get(theme), "pairs.0.suggestion.colors")
  colors = (report.text_at("{path}.first"), report.text_at("{path}.second"))
  for deutan in deutans[..2] { check(deutan, colors, wrong: wrong) }
}

test "a pair stays wider than its rejected colors when its estimate falls" {
  with_theme((ann, theme) => {
    _ = add_pair(ann, theme, "grays", ("#808080", "#888888"))
    deutans = sign_up_three(:deutan)
    hear(deutans, 16)
    for wrong in [3, 3, 3, 0] { check_suggestion(ann, theme, deutans, wrong) }
    confirmed = ("#5c5c5c", "#afafaf")
    expect_suggestion(ann.get(theme), confirmed, 32)
    expect_rejected(ann.get(theme), :deutan, ("#646464", "#a5a5a5"))

    for name in ["di", "ed", "flo"] { _ = judge(sign_up(name), _ => true) }
    report = ann.get(theme)
    expect estimate_of(report, :deutan) == 1
    expect_suggestion(report, confirmed, 32)
    expect_lacking(report, [:typical, :protan, :tritan, :monochrome])
  })
}
