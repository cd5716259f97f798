// Scenes in which a designer submits a palette, and its pairs are solved together.
import tasks
import server/scenarios { anonymous, stored_rows }
import server/two_worlds
import ./clients {
  add_grays, add_pair, add_theme, answer, answer_check, before_rejection, check,
  expect_nothing_to_judge, findings_table, grays, hear, judge, pair_body, palette_body, primaries,
  restart, session_path, sign_up, sign_up_three, start_session, with_grays, with_server, with_theme,
  withdraw,
}
import ./expectations {
  Hexes, answers_of, checks_of, expect_blocked, expect_palette, expect_suggestion, lacks_evidence,
  texts_at,
}

with scenarios

test "a palette's pairs join the theme in order, as if they were submitted singly" {
  with_theme((ann, theme) => {
    reply = ann.post("{theme}/palette", palette_body(grays, [("note", "text"), ("dim", "text")]))
    expect reply.status() == 201
    expect texts_at(reply, "pairs", ".name") == ["note / text", "dim / text"]
    expect texts_at(ann.get(theme), "pairs", ".id") == texts_at(reply, "pairs", ".id")

    single = ann.post("{theme}/pairs", pair_body("note / text", ("#888", "#808080")))
    expect reply.json_at("pairs.0")
      == single.body.replace(single.text_at("id"), reply.text_at("pairs.0.id"))
  })
}

test "without pairs, each color is paired with every later one" {
  with_theme((ann, theme) => {
    expect texts_at(ann.post("{theme}/palette", palette_body(primaries)), "pairs", ".name")
      == ["red / green", "red / blue", "green / blue"]
  })
}

fn numbered_grays(count: Size) -> List<(Text, Text)> {
  List.filled_by(count, at => ("{at}", "#777"))
}

test "a bad palette gets 400, and adds nothing" {
  bodies = [
    palette_body(numbered_grays(1)),
    palette_body(numbered_grays(33)),
    palette_body(grays + [("dim", "#000")]),
    palette_body(grays + [("n".repeat(41), "#000")]),
    palette_body(grays + [("", "#000")]),
    palette_body(grays + [("glass", "#ff000080")]),
    palette_body(grays, [("dim", "text"), ("dim", "link")]),
    palette_body(grays, [("link", "dim")]),
    palette_body(grays, [("dim", "dim")]),
    palette_body(grays, [("dim", "text"), ("text", "dim")]),
    palette_body(grays, [("dim", "text"), ("dim", "text")]),
    palette_body(grays, []),
  ]
  with_theme((ann, theme) => {
    for body in bodies { expect ann.post("{theme}/palette", body).status() == 400 }
    expect stored_rows("pairs").is_empty() and stored_rows("palettes").is_empty()
  })
}

test "a palette's pairs are charged to the quota, all or none" {
  set_time_limit(120s)
  with_theme((ann, theme) => {
    // These are 496, 496, 6 and 1 pairs.
    for count in [32, 32, 4] {
      _ = ann.post("{add_theme(ann)}/palette", palette_body(numbered_grays(count)))
    }

    last = add_pair(ann, theme)
    refusal = add_grays(ann, theme)
    expect refusal.status() == 409 and refusal.contains("You have too many pairs.")
    expect stored_rows("pairs").size == 999 and stored_rows("palettes").size == 3

    _ = ann.delete(last)
    expect add_grays(ann, theme).status() == 201
  })
}

test "a palette is refused for its body, then its theme, then for being the second, before the quota" {
  set_time_limit(120s)
  with_theme((ann, theme) => {
    _ = add_grays(ann, theme)
    for _ in 0..998 { _ = add_pair(ann, theme) }

    (bo, bad) = (sign_up("bo"), palette_body(grays, [("dim", "dim")]))
    for member in [ann, bo] { expect member.post("{theme}/palette", bad).status() == 400 }
    expect add_grays(bo, theme).status() == 404
    second = add_grays(ann, theme)
    expect second.status() == 409 and second.text_at("error") == "palette_exists"
  })
}

test "a theme has one palette, which its designer can delete and submit afresh" {
  with_theme((ann, theme) => {
    bo = sign_up("bo")
    _ = add_grays(ann, theme)
    session = start_session(bo)
    _ = add_pair(ann, theme, "single")
    second = add_grays(ann, theme)
    expect second.status() == 409 and second.text_at("error") == "palette_exists"
    expect add_grays(bo, theme).status() == 404 and bo.delete("{theme}/palette").status() == 404

    expect ann.delete("{theme}/palette").status() == 204
    expect texts_at(ann.get(theme), "pairs", ".name") == ["single"]
    expect answer(bo, session).status() == 410
    expect ann.delete("{theme}/palette").status() == 404
    expect add_grays(ann, theme).status() == 201

    expect ann.delete(theme).status() == 204
    expect stored_rows("palettes").is_empty() and stored_rows("pairs").is_empty()
  })
}

test "of two palettes that are submitted together, one is added" {
  with_theme((ann, theme) => {
    statuses = simulate(only: [], () => tasks.map_index(2, _ => add_grays(ann, theme).status()))
    expect statuses.sorted() == [201, 409] and stored_rows("pairs").size == 2
  })
}

test "nobody else can learn what Ann calls her colors" {
  two_worlds.run(with_server, worlds => {
    (ann, bo) = (sign_up("ann"), sign_up("bo"))
    path = "{add_theme(ann)}/palette"
    _ = worlds.secretly_either(
      owner: ann,
      outsiders: [bo, anonymous()],
      () => ann.post(path, palette_body([("ink", "#555"), ("paper", "#888")])),
      () => ann.post(path, palette_body([("oil", "#555"), ("water", "#888")])),
    )
    _ = judge(bo, _ => true)

    // two_worlds can't make these up, so this gives it some to copy.
    own = add_theme(bo)
    _ = (add_grays(bo, own), add_pair(bo, own))
  })
}

test "a palette waits until every pair has a need, and then has one suggestion for each color" {
  with_theme((ann, theme) => {
    expect ann.get(theme).json_at("palette") == "null"
    expect texts_at(add_grays(ann, theme), "pairs", ".name") == ["dim / text", "text / note"]
    expect_blocked(ann.get(theme), "waiting", [0, 1])
    expect ann.get(theme).json_at("palette.colors.0")
      == `{"name":"dim","color":"#555555","suggested":null,"is_fixed":false}`

    deutans = sign_up_three(:deutan)
    hear(deutans, 16)
    expect_blocked(ann.get(theme), "waiting", [1])

    hear(deutans, 16)
    report = ann.get(theme)
    expect answers_of(report, :deutan, at: 1) == 36
    expect texts_at(report, "palette.colors", ".name") == ["dim", "text", "note"]
    expect_palette(report, "#484848 #6f6f6f #989898")
    expect_suggestion(report, ("#484848", "#6f6f6f"), 16)
    expect_suggestion(report, ("#6f6f6f", "#989898"), 16, at: 1)
    expect report.int_at("needed_separation") == 16
    check(deutans[0], ("#484848", "#6f6f6f"))
  })
}

test "a palette that nothing fits says which pairs block it, until one is withdrawn" {
  with_grays(64, (ann, theme, deutans) => {
    expect_blocked(ann.get(theme), "no_fit", [0, 1])
    expect_nothing_to_judge(deutans[0])

    withdraw(ann, theme, 1)
    expect_palette(ann.get(theme), "#212121 #bebebe #888888")

    withdraw(ann, theme, 0)
    expect_palette(ann.get(theme), "#555555 #808080 #888888")
    expect add_grays(ann, theme).text_at("error") == "palette_exists"
  })
}

test "a rejection on one pair moves another's colors, which then have to be checked again" {
  with_grays(16, (ann, theme, deutans) => {
    for deutan in deutans[..2] { check(deutan, ("#484848", "#6f6f6f")) }
    expect not lacks_evidence(ann.get(theme), :deutan)
      and lacks_evidence(ann.get(theme), :deutan, at: 1)

    for deutan in deutans[..2] { check(deutan, ("#6f6f6f", "#989898"), wrong: 3) }
    report = ann.get(theme)
    expect_palette(report, "#434343 #6a6a6a #9e9e9e")
    expect_suggestion(report, ("#434343", "#6a6a6a"), 16)
    expect_suggestion(report, ("#6a6a6a", "#9e9e9e"), 20, at: 1)
    expect checks_of(report, :deutan) == 0 and lacks_evidence(report, :deutan)

    restart()
    expect ann.get(theme).body == report.body
    check(deutans[0], ("#434343", "#6a6a6a"))
  })
}

test "another group's need moves the palette, and withdrawing its pair moves it back" {
  with_grays(16, (ann, theme, deutans) => {
    hear(sign_up_three(:protan), 20, :protan)
    report = ann.get(theme)
    expect_palette(report, "#434343 #737373 #9d9d9d")
    expect_suggestion(report, ("#434343", "#737373"), 20, :protan)
    expect_suggestion(report, ("#737373", "#9d9d9d"), 16, at: 1)

    withdraw(ann, theme, 0)
    expect_palette(ann.get(theme), "#555555 #6f6f6f #989898")
    check(deutans[0], ("#6f6f6f", "#989898"))
  })
}

test "a palette that stops fitting offers no check of its old colors, but an open one still counts" {
  with_grays(16, (ann, theme, deutans) => {
    open = start_session(deutans[0])
    protans = sign_up_three(:protan)
    hear(protans, 100, :protan)
    expect_blocked(ann.get(theme), "no_fit", [0, 1])
    expect_nothing_to_judge(deutans[1])

    answer_check(deutans[0], open, ("#484848", "#6f6f6f"))
    expect stored_rows("checks").size == 1 and stored_rows("offers").is_empty()
  })
}

test "a late check can undo a rejection, and so move the whole palette back" {
  with_grays(16, (ann, theme, deutans) => {
    open = deutans.map(deutan => start_session(deutan))
    shown: Hexes = ("#484848", "#6f6f6f")
    for at in 0..2 { answer_check(deutans[at], open[at], shown, wrong: 3) }
    expect_palette(ann.get(theme), "#434343 #737373 #9d9d9d")

    answer_check(deutans[2], open[2], shown)
    expect_palette(ann.get(theme), "#484848 #6f6f6f #989898")
    expect not lacks_evidence(ann.get(theme), :deutan)
    check(deutans[0], ("#6f6f6f", "#989898"))
  })
}

test "a single pair is solved alone, beside a palette and after it" {
  with_theme((ann, theme) => {
    _ = add_pair(ann, theme, "single", ("#808080", "#888888"))
    deutans = sign_up_three(:deutan)
    hear(deutans, 16)
    alone = ann.get(theme)
    expect alone.json_at("palette") == "null"

    _ = add_grays(ann, theme)
    expect ann.get(theme).text_at("palette.status") == "waiting"
    expect_suggestion(ann.get(theme), ("#6f6f6f", "#999999"), 16)
    open = start_session(deutans[0])

    expect ann.delete("{theme}/palette").status() == 204
    expect ann.get(theme).body == alone.body
    answer_check(deutans[0], open, ("#6f6f6f", "#999999"))
  })
}

test "a solved palette leaves nothing behind when it, its theme or its designer is deleted" {
  with_grays(16, (ann, theme, _) => {
    expect ann.delete(each("{theme}/palette", "{theme}", "/me")).status() == 204
    expect scenarios.becomes_true(1m, () => stored_rows("palettes").is_empty())
    expect [findings_table, "pairs", "offers"].all(rows => stored_rows(rows).is_empty())
  })
}

test "three colors with no list of pairs are solved for all three pairs" {
  (colors, suggested) =
    each((primaries, "#e13333 #35a135 #2f5fbf"), (numbered_grays(3), "#636363 #777777 #8c8c8c"))
  with_theme((ann, theme) => {
    _ = ann.post("{theme}/palette", palette_body(colors))
    deutans = sign_up_three(:deutan)
    for _ in 0..3 { hear(deutans, 8) }
    expect_palette(ann.get(theme), suggested)
  })
}

test "whatever fails, the palette and its offers move just when the rejection has passed" {
  set_time_limit(120s)
  before_rejection((ann, theme, deutans, open) => {
    reply = simulate(() => answer(deutans[0], open))

    has_passed = deutans[0].get(session_path(open)).text_at("status") == "passed"
    if reply.end is :status(200) { expect has_passed }
    if has_passed {
      expect_palette(ann.get(theme), "#434343 #737373 #9d9d9d")
      check(deutans[1], ("#434343", "#737373"))
      check(deutans[1], ("#737373", "#9d9d9d"))
    } else {
      expect_palette(ann.get(theme), "#484848 #6f6f6f #989898")
      check(deutans[1], ("#6f6f6f", "#989898"))
    }
  })
}

test "a rejection that races the other pair's withdrawal leaves the offer on the right colors" {
  set_time_limit(120s)
  before_rejection((ann, theme, deutans, open) => {
    other = "/pairs/{ann.get(theme).text_at("pairs.1.id")}"
    statuses = simulate(only: [], () => {
      tasks.all(() => answer(deutans[0], open).status(), () => ann.delete(other).status())
    })

    expect statuses == (200, 204)
    expect_palette(ann.get(theme), "#525252 #848484 #888888")
    check(deutans[2], ("#525252", "#848484"))
  })
}
