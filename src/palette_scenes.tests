// These tests run the real server, on themes that have a palette.
import tasks
import server/scenarios { TestClient, anonymous, stored_rows }
import server/two_worlds
import ./clients {
  add_grays, add_pair, add_theme, answer, answer_check, before_rejection, check,
  expect_nothing_to_judge, fix, grays, hear, judge, pair_body, palette_body, primaries,
  report_after_fixing, restart, separation_shown, session_path, sign_up, sign_up_three,
  start_session, swatches_shown, with_grays, with_server, with_theme, withdraw,
}
import ./expectations {
  Hexes, answers_of, checks_of, colors_json, expect_blocked, expect_palette, expect_rejected,
  expect_suggestion, fixed_names, lacks_evidence, texts_at,
}
import ./vision { Vision }

with scenarios

test "a palette's pairs join the theme in order, as if they were submitted singly" {
  with_theme((ann, theme) => {
    reply = ann.post("{theme}/palette", palette_body(grays, [("note", "text"), ("dim", "text")]))
    expect reply.status() == 201
    expect texts_at(reply, "pairs", ".name") == ["note / text", "dim / text"]
    expect texts_at(ann.get(theme), "pairs", ".id") == texts_at(reply, "pairs", ".id")

    single = ann.post("{theme}/pairs", pair_body("note / text", ("#888", "#808080")))
    expect reply.json_at("pairs.0")
      == single.body.replace(single.text_at("id"), reply.text_at("pairs.0.id"))
  })
}

test "without pairs, each color is paired with every later one" {
  with_theme((ann, theme) => {
    expect texts_at(ann.post("{theme}/palette", palette_body(primaries)), "pairs", ".name")
      == ["red / green", "red / blue", "green / blue"]
  })
}

fn numbered_grays(count: Size) -> List<(Text, Text)> {
  List.filled_by(count, at => ("{at}", "#777"))
}

test "a bad palette gets 400, and adds nothing" {
  bodies = [
    palette_body(numbered_grays(1)),
    palette_body(numbered_grays(33)),
    palette_body(grays + [("dim", "#000")]),
    palette_body(grays + [("n".repeat(41), "#000")]),
    palette_body(grays + [("", "#000")]),
    palette_body(grays + [("glass", "#ff000080")]),
    palette_body(grays, [("dim", "text"), ("dim", "link")]),
    palette_body(grays, [("link", "dim")]),
    palette_body(grays, [("dim", "dim")]),
    palette_body(grays, [("dim", "text"), ("text", "dim")]),
    palette_body(grays, [("dim", "text"), ("dim", "text")]),
    palette_body(grays, []),
  ]
  with_theme((ann, theme) => {
    for body in bodies { expect ann.post("{theme}/palette", body).status() == 400 }
    expect stored_rows("pairs").is_empty() and stored_rows("palettes").is_empty()
  })
}

test "a palette's pairs are charged to the quota, all or none" {
  set_time_limit(120s)
  with_theme((ann, theme) => {
    // These are 496, 496, 6 and 1 pairs.
    for count in [32, 32, 4] {
      _ = ann.post("{add_theme(ann)}/palette", palette_body(numbered_grays(count)))
    }

    last = add_pair(ann, theme)
    refusal = add_grays(ann, theme)
    expect refusal.status() == 409 and refusal.contains("You have too many pairs.")
    expect stored_rows("pairs").size == 999 and stored_rows("palettes").size == 3

    _ = ann.delete(last)
    expect add_grays(ann, theme).status() == 201
  })
}

test "a theme has one palette, which its designer can delete and submit afresh" {
  with_theme((ann, theme) => {
    bo = sign_up("bo")
    _ = add_grays(ann, theme)
    session = start_session(bo)
    _ = add_pair(ann, theme, "single")
    second = add_grays(ann, theme)
    expect second.status() == 409 and second.text_at("error") == "palette_exists"
    expect add_grays(bo, theme).status() == 404 and bo.delete("{theme}/palette").status() == 404

    expect ann.delete("{theme}/palette").status() == 204
    expect texts_at(ann.get(theme), "pairs", ".name") == ["single"]
    expect answer(bo, session).status() == 410
    expect ann.delete("{theme}/palette").status() == 404
    expect add_grays(ann, theme).status() == 201

    expect ann.delete(theme).status() == 204
    expect stored_rows("palettes").is_empty() and stored_rows("pairs").is_empty()
  })
}

test "of two palettes that are submitted together, one is added" {
  with_theme((ann, theme) => {
    statuses = simulate(only: [], () => tasks.map_index(2, _ => add_grays(ann, theme).status()))
    expect statuses.sorted() == [201, 409] and stored_rows("pairs").size == 2
  })
}

test "nobody else can learn what Ann calls her colors" {
  two_worlds.run(with_server, worlds => {
    (ann, bo) = (sign_up("ann"), sign_up("bo"))
    path = "{add_theme(ann)}/palette"
    _ = worlds.secretly_either(
      owner: ann,
      outsiders: [bo, anonymous()],
      () => ann.post(path, palette_body([("ink", "#555"), ("paper", "#888")])),
      () => ann.post(path, palette_body([("oil", "#555"), ("water", "#888")])),
    )
    _ = judge(bo, _ => true)

    // two_worlds can't make these up, so this gives it some to copy.
    own = add_theme(bo)
    _ = (add_grays(bo, own), add_pair(bo, own))
  })
}

test "a palette waits until every pair has a need, and then has one suggestion for each color" {
  with_theme((ann, theme) => {
    expect ann.get(theme).json_at("palette") == "null"
    expect texts_at(add_grays(ann, theme), "pairs", ".name") == ["dim / text", "text / note"]
    expect_blocked(ann.get(theme), "waiting", [0, 1])
    expect ann.get(theme).json_at("palette.colors.0")
      == `{"name":"dim","color":"#555555","suggested":null,"is_fixed":false}`

    deutans = sign_up_three(:deutan)
    hear(deutans, 16)
    expect_blocked(ann.get(theme), "waiting", [1])

    hear(deutans, 16)
    report = ann.get(theme)
    expect answers_of(report, :deutan, at: 1) == 36
    expect texts_at(report, "palette.colors", ".name") == ["dim", "text", "note"]
    expect_palette(report, "#484848 #6f6f6f #989898")
    expect_suggestion(report, ("#484848", "#6f6f6f"), 16)
    expect_suggestion(report, ("#6f6f6f", "#989898"), 16, at: 1)
    expect report.int_at("needed_separation") == 16
    check(deutans[0], ("#484848", "#6f6f6f"))
  })
}

test "a palette that nothing fits says which pairs block it, until one is withdrawn" {
  with_grays(64, (ann, theme, deutans) => {
    expect_blocked(ann.get(theme), "no_fit", [0, 1])
    expect_nothing_to_judge(deutans[0])

    withdraw(ann, theme, 1)
    expect_palette(ann.get(theme), "#212121 #bebebe #888888")

    withdraw(ann, theme, 0)
    expect_palette(ann.get(theme), "#555555 #808080 #888888")
    expect add_grays(ann, theme).text_at("error") == "palette_exists"
  })
}

test "a rejection on one pair moves another's colors, which then have to be checked again" {
  with_grays(16, (ann, theme, deutans) => {
    for deutan in deutans[..2] { check(deutan, ("#484848", "#6f6f6f")) }
    expect not lacks_evidence(ann.get(theme), :deutan)
      and lacks_evidence(ann.get(theme), :deutan, at: 1)

    for deutan in deutans[..2] { check(deutan, ("#6f6f6f", "#989898"), wrong: 3) }
    report = ann.get(theme)
    expect_palette(report, "#434343 #6a6a6a #9e9e9e")
    expect_suggestion(report, ("#434343", "#6a6a6a"), 16)
    expect_suggestion(report, ("#6a6a6a", "#9e9e9e"), 20, at: 1)
    expect checks_of(report, :deutan) == 0 and lacks_evidence(report, :deutan)

    restart()
    expect ann.get(theme).body == report.body
    check(deutans[0], ("#434343", "#6a6a6a"))
  })
}

test "another group's need moves the palette, and withdrawing its pair moves it back" {
  with_grays(16, (ann, theme, deutans) => {
    hear(sign_up_three(:protan), 20, :protan)
    report = ann.get(theme)
    expect_palette(report, "#434343 #737373 #9d9d9d")
    expect_suggestion(report, ("#434343", "#737373"), 20, :protan)
    expect_suggestion(report, ("#737373", "#9d9d9d"), 16, at: 1)

    withdraw(ann, theme, 0)
    expect_palette(ann.get(theme), "#555555 #6f6f6f #989898")
    check(deutans[0], ("#6f6f6f", "#989898"))
  })
}

test "a palette that stops fitting offers no check of its old colors, but an open one still counts" {
  with_grays(16, (ann, theme, deutans) => {
    open = start_session(deutans[0])
    protans = sign_up_three(:protan)
    hear(protans, 100, :protan)
    expect_blocked(ann.get(theme), "no_fit", [0, 1])
    expect_nothing_to_judge(deutans[1])

    answer_check(deutans[0], open, ("#484848", "#6f6f6f"))
    expect stored_rows("checks").size == 1 and stored_rows("offers").is_empty()
  })
}

test "a late check can undo a rejection, and so move the whole palette back" {
  with_grays(16, (ann, theme, deutans) => {
    open = deutans.map(deutan => start_session(deutan))
    shown: Hexes = ("#484848", "#6f6f6f")
    for at in 0..2 { answer_check(deutans[at], open[at], shown, wrong: 3) }
    expect_palette(ann.get(theme), "#434343 #737373 #9d9d9d")

    answer_check(deutans[2], open[2], shown)
    expect_palette(ann.get(theme), "#484848 #6f6f6f #989898")
    expect not lacks_evidence(ann.get(theme), :deutan)
    check(deutans[0], ("#6f6f6f", "#989898"))
  })
}

test "a single pair is solved alone, beside a palette and after it" {
  with_theme((ann, theme) => {
    _ = add_pair(ann, theme, "single", ("#808080", "#888888"))
    deutans = sign_up_three(:deutan)
    hear(deutans, 16)
    alone = ann.get(theme)
    expect alone.json_at("palette") == "null"

    _ = add_grays(ann, theme)
    expect ann.get(theme).text_at("palette.status") == "waiting"
    expect_suggestion(ann.get(theme), ("#6f6f6f", "#999999"), 16)
    open = start_session(deutans[0])

    expect ann.delete("{theme}/palette").status() == 204
    expect ann.get(theme).body == alone.body
    answer_check(deutans[0], open, ("#6f6f6f", "#999999"))
  })
}

test "a solved palette leaves nothing behind when it, its theme or its designer is deleted" {
  with_grays(16, (ann, theme, _) => {
    expect ann.delete(each("{theme}/palette", "{theme}", "/me")).status() == 204
    expect scenarios.becomes_true(1m, () => stored_rows("palettes").is_empty())
    expect ["standings", "pairs", "offers"].all(rows => stored_rows(rows).is_empty())
  })
}

test "three colors with no list of pairs are solved for all three pairs" {
  (colors, suggested) =
    each((primaries, "#e13333 #35a135 #2f5fbf"), (numbered_grays(3), "#636363 #777777 #8c8c8c"))
  with_theme((ann, theme) => {
    _ = ann.post("{theme}/palette", palette_body(colors))
    deutans = sign_up_three(:deutan)
    for _ in 0..3 { hear(deutans, 8) }
    expect_palette(ann.get(theme), suggested)
  })
}

test "whatever fails, the palette and its offers move just when the rejection has passed" {
  set_time_limit(120s)
  before_rejection((ann, theme, deutans, open) => {
    reply = simulate(() => answer(deutans[0], open))

    has_passed = deutans[0].get(session_path(open)).text_at("status") == "passed"
    if reply.end is :status(200) { expect has_passed }
    if has_passed {
      expect_palette(ann.get(theme), "#434343 #737373 #9d9d9d")
      check(deutans[1], ("#434343", "#737373"))
      check(deutans[1], ("#737373", "#9d9d9d"))
    } else {
      expect_palette(ann.get(theme), "#484848 #6f6f6f #989898")
      check(deutans[1], ("#6f6f6f", "#989898"))
    }
  })
}

test "a rejection that races the other pair's withdrawal leaves the offer on the right colors" {
  set_time_limit(120s)
  before_rejection((ann, theme, deutans, open) => {
    other = "/pairs/{ann.get(theme).text_at("pairs.1.id")}"
    statuses = simulate(only: [], () => {
      tasks.all(() => answer(deutans[0], open).status(), () => ann.delete(other).status())
    })

    expect statuses == (200, 204)
    expect_palette(ann.get(theme), "#525252 #848484 #888888")
    check(deutans[2], ("#525252", "#848484"))
  })
}

test "a fixed color is suggested as it was submitted, and the checks follow at once" {
  with_grays(16, (ann, theme, deutans) => {
    expect_palette(ann.get(theme), "#484848 #6f6f6f #989898")
    expect fixed_names(ann.get(theme)).is_empty()

    report = report_after_fixing(ann, theme, ["text"])
    expect_palette(report, "#555555 #808080 #aaaaaa")
    expect_suggestion(report, ("#555555", "#808080"), 16, is_changed: false)
    expect_suggestion(report, ("#808080", "#aaaaaa"), 16, at: 1)
    open = start_session(deutans[0])

    restart()
    expect ann.get(theme).body == report.body
    answer_check(deutans[0], open, ("#555555", "#808080"))
    check(deutans[0], ("#808080", "#aaaaaa"))
  })
}

test "each list of fixed colors replaces the last" {
  with_grays(16, (ann, theme, _) => {
    first = report_after_fixing(ann, theme, ["text"])
    expect_palette(report_after_fixing(ann, theme, ["note"]), "#393939 #5f5f5f #888888")
    expect_palette(report_after_fixing(ann, theme, ["dim"]), "#555555 #7d7d7d #a7a7a7")
    expect_palette(report_after_fixing(ann, theme, ["text", "dim"]), "#555555 #808080 #aaaaaa")
    expect report_after_fixing(ann, theme, ["text"]).body == first.body
  })
}

test "fixing and freeing a color keeps the counted checks and the open ones" {
  with_grays(16, (ann, theme, deutans) => {
    for deutan in deutans[..2] { check(deutan, ("#484848", "#6f6f6f")) }
    open = start_session(deutans[2])

    fixed = report_after_fixing(ann, theme, ["text"])
    expect checks_of(fixed, :deutan) == 0 and lacks_evidence(fixed, :deutan)
    expect deutans[2].get(session_path(open)).body == open.body
    answer_check(deutans[2], open, ("#6f6f6f", "#989898"))

    freed = report_after_fixing(ann, theme, [])
    expect_palette(freed, "#484848 #6f6f6f #989898")
    expect checks_of(freed, :deutan) == 2 and not lacks_evidence(freed, :deutan)
    expect checks_of(freed, :deutan, at: 1) == 1
    check(deutans[0], ("#6f6f6f", "#989898"))
  })
}

test "a rejection moves only the free color" {
  with_grays(16, (ann, theme, deutans) => {
    _ = fix(ann, theme, ["text"])
    for deutan in deutans[..2] { check(deutan, ("#555555", "#808080")) }
    for deutan in deutans[..2] { check(deutan, ("#808080", "#aaaaaa"), wrong: 3) }
    report = ann.get(theme)
    expect_palette(report, "#555555 #808080 #b5b5b5")
    expect_suggestion(report, ("#808080", "#b5b5b5"), 20, at: 1)
    expect not lacks_evidence(report, :deutan)
  })
}

test "a color can be fixed before any session, and ordinary sessions still move it" {
  with_theme((ann, theme) => {
    _ = ann.post("{theme}/palette", palette_body([("bg", "#282c34"), ("line", "#2c313c")]))
    waiting = report_after_fixing(ann, theme, ["bg"])
    expect waiting.text_at("palette.status") == "waiting"
    for at in 0..2 {
      expect waiting.json_at("palette.colors.{at}.suggested") == "null"
    }

    deutans = sign_up_three(:deutan)
    var session = start_session(deutans[0])
    while separation_shown(session) == 100 { session = answer(deutans[0], session) }
    expect swatches_shown(session).all(shown => "{shown}" is not "#282c34" | "#2c313c")

    hear(deutans, 8)
    expect_palette(ann.get(theme), "#282c34 #373e4c")
    expect_palette(report_after_fixing(ann, theme, []), "#23262e #323845")
  })
}

test "the free colors keep their hues as they make room" {
  with_theme((ann, theme) => {
    _ = ann.post("{theme}/palette", palette_body(primaries))
    deutans = sign_up_three(:deutan)
    for _ in 0..3 { hear(deutans, 8) }
    expect_palette(report_after_fixing(ann, theme, ["blue"]), "#ee3636 #38a938 #3366cc")
    expect_palette(report_after_fixing(ann, theme, ["green"]), "#d53131 #339933 #2c59b3")
  })
}

test "a bad list of fixed colors changes nothing, and only a palette's designer can send one" {
  with_grays(16, (ann, theme, deutans) => {
    report = report_after_fixing(ann, theme, ["text"])
    lists: List<List<Text>> = [["dim", "link"], ["dim", "dim"], ["Dim"], [""], ["n".repeat(41)]]
    for names in lists { expect fix(ann, theme, names).status() == 400 }
    for body in [`{}`, `{"names":null}`, `{"names":"dim"}`] {
      expect ann.put("{theme}/palette/fixed", body).status() == 400
    }

    for names in lists + [["dim"], ["link"], []] {
      expect fix(deutans[0], theme, names).status() == 404
    }

    expect ann.get(theme).body == report.body

    _ = ann.delete("{theme}/palette")
    expect fix(ann, theme, ["text"]).status() == 404 and fix(ann, theme, []).status() == 404
    _ = add_grays(ann, theme)
    expect fixed_names(ann.get(theme)).is_empty()
  })
}

test "nothing fits while two fixed colors are closer than their pair needs" {
  with_grays(16, (ann, theme, deutans) => {
    expect_blocked(report_after_fixing(ann, theme, ["text", "note"]), "no_fit", [1])
    expect_nothing_to_judge(deutans[0])
    expect_blocked(report_after_fixing(ann, theme, ["dim", "note"]), "no_fit", [0, 1])

    _ = fix(ann, theme, ["dim", "text", "note"])
    withdraw(ann, theme, 1)
    expect_palette(ann.get(theme), "#555555 #808080 #888888")
  })
}

test "two fixed colors are checked like any others, and aren't suggested once they're rejected" {
  with_grays(16, (ann, theme, deutans) => {
    _ = fix(ann, theme, ["dim", "text"])
    for deutan in deutans[..2] { check(deutan, ("#555555", "#808080"), wrong: 3) }
    expect_blocked(ann.get(theme), "no_fit", [0])
    expect_palette(report_after_fixing(ann, theme, ["text"]), "#4e4e4e #808080 #aaaaaa")
  })
}

test "whatever fails, the palette and its offers move just when the list is saved" {
  set_time_limit(120s)
  with_grays(16, (ann, theme, deutans) => {
    reply = simulate(() => fix(ann, theme, ["text"]))

    report = ann.get(theme)
    if reply.end is :status(204) { expect fixed_names(report) == ["text"] }
    if fixed_names(report).is_empty() {
      expect_palette(report, "#484848 #6f6f6f #989898")
      check(deutans[0], ("#484848", "#6f6f6f"))
    } else {
      expect_palette(report, "#555555 #808080 #aaaaaa")
      check(deutans[0], ("#555555", "#808080"))
    }
  })
}

test "a rejection that races two lists is counted, and the offers follow the list that's kept" {
  set_time_limit(120s)
  before_rejection((ann, theme, deutans, open) => {
    statuses = simulate(only: [], () => {
      tasks.all(
        () => answer(deutans[0], open).status(),
        () => fix(ann, theme, ["text"]).status(),
        () => fix(ann, theme, ["dim"]).status(),
      )
    })

    expect statuses == (200, 204, 204)
    report = ann.get(theme)
    if fixed_names(report) == ["text"] {
      expect_palette(report, "#4e4e4e #808080 #aaaaaa")
      check(deutans[2], ("#4e4e4e", "#808080"))
    } else {
      expect fixed_names(report) == ["dim"]
      expect_palette(report, "#555555 #878787 #b2b2b2")
      check(deutans[2], ("#555555", "#878787"))
    }
  })
}

test "a list that races its palette's deletion leaves nothing behind" {
  set_time_limit(120s)
  with_grays(16, (ann, theme, _) => {
    (fixing, deleting) = simulate(only: [], () => {
      tasks.all(() => fix(ann, theme, ["text"]), () => ann.delete("{theme}/palette"))
    })

    expect fixing.status() is 204 | 404 and deleting.status() == 204
    expect ["palettes", "standings", "pairs", "offers"].all(rows => stored_rows(rows).is_empty())
  })
}

const bg = "#282a36"
const text = "#f8f8f2"

// Runs a scene in which two of three deutans have rejected bg and text, with 12 and 7 right. Since
// bg is fixed, nothing fits. It's given Ann, the path of her theme, and the three.
fn with_blocked(scene: fn(TestClient, Str, [TestClient])) {
  with_theme((ann, theme) => {
    colors: List<(Text, Text)> = [("bg", bg), ("text", text), ("comment", "#6272a4")]
    _ = ann.post("{theme}/palette", palette_body(colors, [("bg", "text"), ("bg", "comment")]))
    _ = fix(ann, theme, ["bg"])
    deutans = sign_up_three(:deutan)
    for _ in 0..2 { hear(deutans, 1) }
    check(deutans[0], (bg, text))
    check(deutans[1], (bg, text), wrong: 5)
    scene(ann, theme, deutans)
  })
}

test "while nothing fits, another volunteer checks the rejected colors, and can undo that" {
  with_blocked((ann, theme, deutans) => {
    blocked = ann.get(theme)
    expect_blocked(blocked, "no_fit", [0])
    expect_rejected(blocked, :deutan, (bg, text))
    expect lacks_evidence(blocked, :deutan)
    expect_rejected(blocked, :deutan, none, at: 1)
    expect not lacks_evidence(blocked, :deutan, at: 1)
    expect texts_at(blocked, "lacking_evidence", "").has("deutan")
    expect_nothing_to_judge(deutans[0])

    check(deutans[2], (bg, text))
    report = ann.get(theme)
    expect_palette(report, "{bg} {text} #6272a4")
    expect checks_of(report, :deutan) == 3
    expect_rejected(report, :deutan, none)
    expect not lacks_evidence(report, :deutan)
  })
}

test "a rejection that six have checked stands" {
  with_blocked((ann, theme, deutans) => {
    for deutan in [deutans[2], sign_up("di"), sign_up("ed"), sign_up("flo")] {
      check(deutan, (bg, text), wrong: 5)
    }

    report = ann.get(theme)
    expect_blocked(report, "no_fit", [0])
    expect_rejected(report, :deutan, (bg, text))
    expect not lacks_evidence(report, :deutan)

    hear([sign_up("gus")], 1)
    expect answers_of(ann.get(theme), :deutan) == 48
  })
}

test "rejected colors are offered just while nothing fits, even after a restart" {
  with_blocked((ann, theme, deutans) => {
    expect_palette(report_after_fixing(ann, theme, []), "#000000 #ffffff #6272a4")
    _ = judge(deutans[2], count: 15, separation => {
      expect separation == 100
      true
    })

    _ = fix(ann, theme, ["bg"])
    if each(false, true) { restart() }

    check(deutans[2], (bg, text))
  })
}

test "a palette that nothing fits offers no check if no colors are rejected" {
  with_theme((ann, theme) => {
    _ = ann.post("{theme}/palette", palette_body(grays[1..]))
    deutans = sign_up_three(:deutan)
    hear(deutans, 16)
    report = report_after_fixing(ann, theme, ["text", "note"])
    expect report.text_at("palette.status") == "no_fit"
    for vision in Vision.all { expect_rejected(report, vision, none) }
    expect_nothing_to_judge(deutans[0])
  })
}

const gray = "#333333"
const red = "#ff0000"

// Submits a palette of gray and two reds, with a pair for each red.
fn add_reds(designer: TestClient, theme: Str) {
  colors: List<(Text, Text)> = [("bg", gray), ("error", red), ("deleted", "#f00")]
  _ = designer.post("{theme}/palette", palette_body(colors, [("bg", "error"), ("deleted", "bg")]))
}

test "a rejection counts for a twin in the palette, until its pair is withdrawn" {
  with_theme((ann, theme) => {
    add_reds(ann, theme)
    monochromes = sign_up_three(:monochrome)
    for _ in 0..2 { hear(monochromes, 1, :monochrome) }
    for each in monochromes[..2] { check(each, (gray, red), :monochrome, wrong: 8) }

    report = ann.get(theme)
    expect_palette(report, "#333333 #ff0101 #ff0101")
    expect_suggestion(report, (gray, "#ff0101"), 32, :monochrome)
    expect_suggestion(report, ("#ff0101", gray), 32, :monochrome, at: 1)
    expect_rejected(report, :monochrome, (gray, red))
    expect_rejected(report, :monochrome, none, at: 1)

    withdraw(ann, theme, 0)
    expect_palette(ann.get(theme), "{gray} {red} {red}")
    expect ann.get(theme).int_at("pairs.0.suggestion.needed_separation") == 1
  })
}

test "a rejection counts for a single twin once that has a need, and not in another theme" {
  with_theme((ann, theme) => {
    other = add_theme(ann, "Dawn")
    _ = add_pair(ann, theme, "error", ("#f00", "#333"))
    _ = add_pair(ann, theme, "deleted", ("#333", "#f00"))
    _ = add_pair(ann, other, "error", ("#f00", "#333"))
    deutans = sign_up_three(:deutan)
    hear(deutans, 1)
    for deutan in deutans[..2] { check(deutan, (red, gray), wrong: 8) }
    expect_suggestion(ann.get(theme), ("#ff0101", "#323232"), 32)
    expect ann.get(theme).json_at("pairs.1.suggestion") == "null"

    while deutans.any(deutan => start_session(deutan).status() == 201) {
      for deutan in deutans {
        if start_session(deutan).status() == 201 { hear([deutan], 1) }
      }
    }

    expect_suggestion(ann.get(theme), ("#323232", "#ff0101"), 32, at: 1)
    expect not lacks_evidence(ann.get(theme), :deutan, at: 1)
    expect ann.get(other).json_at("pairs.0.suggestion.colors") == colors_json((red, gray))
    expect ann.get(other).int_at("needed_separation") == 1
  })
}

// Runs a scene in which Ann has red and gray both as a single pair and as a palette, in the order
// given, and three deutans need 1 in each. The first has got the older pair's check all wrong.
fn with_twins(is_single_first: Bool, scene: fn(TestClient, Str, [TestClient])) {
  with_theme((ann, theme) => {
    for is_single in [is_single_first, not is_single_first] {
      _ = if is_single {
        ann.post("{theme}/pairs", pair_body("single", (red, gray)))
      } else {
        ann.post("{theme}/palette", palette_body([("error", red), ("bg", gray)]))
      }
    }

    // The older pair's check is queued as soon as it's settled, before the newer pair's last
    // session.
    deutans = sign_up_three(:deutan)
    for _ in 0..2 { hear(deutans[1..], 1) }
    hear(deutans[..1], 1)
    check(deutans[0], (red, gray), wrong: 12)
    hear(deutans[..1], 1)
    scene(ann, theme, deutans)
  })
}

test "a single pair's rejection moves its twin's palette and offer, until it's withdrawn" {
  with_twins(is_single_first: true, (ann, theme, deutans) => {
    check(deutans[1], (red, gray))
    expect_palette(ann.get(theme), "#ff0101 #333333")
    check(deutans[0], ("#ff0101", "#323232"))
    check(deutans[0], ("#ff0101", gray))

    withdraw(ann, theme, 0)
    expect_palette(ann.get(theme), "{red} {gray}")
    check(deutans[0], (red, gray))
  })
}

test "a palette's rejection moves its single twin and that offer, until it's undone or deleted" {
  with_twins(is_single_first: false, (ann, theme, deutans) => {
    check(deutans[1], (red, gray))
    _ = fix(ann, theme, ["error", "bg"])
    expect_suggestion(ann.get(theme), ("#ff0101", "#323232"), 32, at: 1)
    check(deutans[0], ("#ff0101", "#323232"))

    if each(false, true) {
      _ = ann.delete("{theme}/palette")
    } else {
      // This makes 60 right of 72.
      for each in [deutans[2], sign_up("di"), sign_up("ed"), sign_up("flo")] {
        check(each, (red, gray))
      }
    }

    expect ann.get(theme).int_at("needed_separation") == 1
    check(deutans[0], (red, gray))
  })
}

test "twins' rejections leave nothing behind when their theme or designer is deleted" {
  with_twins(is_single_first: true, (ann, theme, deutans) => {
    check(deutans[1], (red, gray))
    expect stored_rows("standings").size == 1
    expect ann.delete(each("{theme}", "/me")).status() == 204
    expect scenarios.becomes_true(1m, () => stored_rows("standings").is_empty())
  })
}

test "a rejection that races its pair's withdrawal doesn't stay with a twin" {
  set_time_limit(120s)
  with_twins(is_single_first: true, (ann, theme, deutans) => {
    open = judge(deutans[1], count: 15, _ => true)
    single = "/pairs/{ann.get(theme).text_at("pairs.0.id")}"
    (answered, deleted) = simulate(only: [], () => {
      tasks.all(() => answer(deutans[1], open).status(), () => ann.delete(single).status())
    })

    expect answered is 200 | 410 and deleted == 204
    expect_palette(ann.get(theme), "{red} {gray}")
    check(deutans[0], (red, gray))
  })
}

test "rechecks that end together are all counted, even past six" {
  set_time_limit(120s)
  with_blocked((ann, theme, deutans) => {
    for name in ["di", "ed", "flo"] { check(sign_up(name), (bg, text), wrong: 3) }

    // The sixth makes 58 right of 72, and the seventh 70 of 84.
    last = [deutans[2], sign_up("gus")]
    open = last.map(deutan => judge(deutan, count: 15, _ => true))
    statuses = simulate(only: [], () => tasks.map_index(2, i => answer(last[i], open[i]).status()))
    expect statuses == [200, 200]
    expect_palette(ann.get(theme), "{bg} {text} #6272a4")
    expect checks_of(ann.get(theme), :deutan) == 7
  })
}
