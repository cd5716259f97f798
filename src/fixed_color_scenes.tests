// Scenes in which a designer fixes some of her palette's colors.
import tasks
import server/scenarios { stored_rows }
import ./clients {
  add_grays, answer, answer_check, before_rejection, check, expect_nothing_to_judge, findings_table,
  fix, hear, palette_body, primaries, report_after_fixing, restart, separation_shown, session_path,
  sign_up_three, start_session, swatches_shown, with_grays, with_theme, withdraw,
}
import ./expectations {
  checks_of, expect_blocked, expect_palette, expect_suggestion, fixed_names, lacks_evidence,
  texts_at,
}

with scenarios

test "a fixed color is suggested as it was submitted, and the checks follow at once" {
  with_grays(16, (ann, theme, deutans) => {
    expect_palette(ann.get(theme), "#484848 #6f6f6f #989898")
    expect fixed_names(ann.get(theme)).is_empty()

    report = report_after_fixing(ann, theme, ["text"])
    expect_palette(report, "#555555 #808080 #aaaaaa")
    expect_suggestion(report, ("#555555", "#808080"), 16, is_changed: false)
    expect_suggestion(report, ("#808080", "#aaaaaa"), 16, at: 1)
    open = start_session(deutans[0])

    restart()
    expect ann.get(theme).body == report.body
    answer_check(deutans[0], open, ("#555555", "#808080"))
    check(deutans[0], ("#808080", "#aaaaaa"))
  })
}

test "each list of fixed colors replaces the last" {
  with_grays(16, (ann, theme, _) => {
    first = report_after_fixing(ann, theme, ["text"])
    expect_palette(report_after_fixing(ann, theme, ["note"]), "#393939 #5f5f5f #888888")
    expect_palette(report_after_fixing(ann, theme, ["dim"]), "#555555 #7d7d7d #a7a7a7")
    expect_palette(report_after_fixing(ann, theme, ["text", "dim"]), "#555555 #808080 #aaaaaa")
    expect report_after_fixing(ann, theme, ["text"]).body == first.body
  })
}

test "fixing and freeing a color keeps the counted checks and the open ones" {
  with_grays(16, (ann, theme, deutans) => {
    for deutan in deutans[..2] { check(deutan, ("#484848", "#6f6f6f")) }
    open = start_session(deutans[2])

    fixed = report_after_fixing(ann, theme, ["text"])
    expect checks_of(fixed, :deutan) == 0 and lacks_evidence(fixed, :deutan)
    expect deutans[2].get(session_path(open)).body == open.body
    answer_check(deutans[2], open, ("#6f6f6f", "#989898"))

    freed = report_after_fixing(ann, theme, [])
    expect_palette(freed, "#484848 #6f6f6f #989898")
    expect checks_of(freed, :deutan) == 2 and not lacks_evidence(freed, :deutan)
    expect checks_of(freed, :deutan, at: 1) == 1
    check(deutans[0], ("#6f6f6f", "#989898"))
  })
}

test "a rejection moves only the free color" {
  with_grays(16, (ann, theme, deutans) => {
    _ = fix(ann, theme, ["text"])
    for deutan in deutans[..2] { check(deutan, ("#555555", "#808080")) }
    for deutan in deutans[..2] { check(deutan, ("#808080", "#aaaaaa"), wrong: 3) }
    report = ann.get(theme)
    expect_palette(report, "#555555 #808080 #b5b5b5")
    expect_suggestion(report, ("#808080", "#b5b5b5"), 20, at: 1)
    expect not lacks_evidence(report, :deutan)
  })
}

test "a color can be fixed before any session, and ordinary sessions still move it" {
  with_theme((ann, theme) => {
    _ = ann.post("{theme}/palette", palette_body([("bg", "#282c34"), ("line", "#2c313c")]))
    waiting = report_after_fixing(ann, theme, ["bg"])
    expect waiting.text_at("palette.status") == "waiting"
    for at in 0..2 {
      expect waiting.json_at("palette.colors.{at}.suggested") == "null"
    }

    deutans = sign_up_three(:deutan)
    var session = start_session(deutans[0])
    while separation_shown(session) == 100 { session = answer(deutans[0], session) }
    expect swatches_shown(session).all(shown => "{shown}" is not "#282c34" | "#2c313c")

    hear(deutans, 8)
    expect_palette(ann.get(theme), "#282c34 #373e4c")
    expect_palette(report_after_fixing(ann, theme, []), "#23262e #323845")
  })
}

test "the free colors keep their hues as they make room" {
  with_theme((ann, theme) => {
    _ = ann.post("{theme}/palette", palette_body(primaries))
    deutans = sign_up_three(:deutan)
    for _ in 0..3 { hear(deutans, 8) }
    expect_palette(report_after_fixing(ann, theme, ["blue"]), "#ee3636 #38a938 #3366cc")
    expect_palette(report_after_fixing(ann, theme, ["green"]), "#d53131 #339933 #2c59b3")
  })
}

test "a bad list of fixed colors changes nothing, and only a palette's designer can send one" {
  with_grays(16, (ann, theme, deutans) => {
    report = report_after_fixing(ann, theme, ["text"])
    lists: List<List<Text>> = [["dim", "link"], ["dim", "dim"], ["Dim"], [""], ["n".repeat(41)]]
    for names in lists { expect fix(ann, theme, names).status() == 400 }
    for body in [`{}`, `{"names":null}`, `{"names":"dim"}`] {
      expect ann.put("{theme}/palette/fixed", body).status() == 400
    }

    for names in lists + [["dim"], ["link"], []] {
      expect fix(deutans[0], theme, names).status() == 404
    }

    expect ann.get(theme).body == report.body

    _ = ann.delete("{theme}/palette")
    expect fix(ann, theme, ["text"]).status() == 404 and fix(ann, theme, []).status() == 404
    _ = add_grays(ann, theme)
    expect fixed_names(ann.get(theme)).is_empty()
  })
}

test "nothing fits while two fixed colors are closer than their pair needs" {
  with_grays(16, (ann, theme, deutans) => {
    expect_blocked(report_after_fixing(ann, theme, ["text", "note"]), "no_fit", [1])
    expect_nothing_to_judge(deutans[0])
    expect_blocked(report_after_fixing(ann, theme, ["dim", "note"]), "no_fit", [0, 1])

    _ = fix(ann, theme, ["dim", "text", "note"])
    withdraw(ann, theme, 1)
    expect_palette(ann.get(theme), "#555555 #808080 #888888")
  })
}

test "two fixed colors are checked like any others, and aren't suggested once they're rejected" {
  with_grays(16, (ann, theme, deutans) => {
    _ = fix(ann, theme, ["dim", "text"])
    for deutan in deutans[..2] { check(deutan, ("#555555", "#808080"), wrong: 3) }
    expect_blocked(ann.get(theme), "no_fit", [0])
    expect_palette(report_after_fixing(ann, theme, ["text"]), "#4e4e4e #808080 #aaaaaa")
  })
}

test "whatever fails, the palette and its offers move just when the list is saved" {
  set_time_limit(120s)
  with_grays(16, (ann, theme, deutans) => {
    reply = simulate(() => fix(ann, theme, ["text"]))

    report = ann.get(theme)
    if reply.end is :status(204) { expect fixed_names(report) == ["text"] }
    if fixed_names(report).is_empty() {
      expect_palette(report, "#484848 #6f6f6f #989898")
      check(deutans[0], ("#484848", "#6f6f6f"))
    } else {
      expect_palette(report, "#555555 #808080 #aaaaaa")
      check(deutans[0], ("#555555", "#808080"))
    }
  })
}

test "a rejection that races two lists is counted, and the offers follow the list that's kept" {
  set_time_limit(120s)
  before_rejection((ann, theme, deutans, open) => {
    statuses = simulate(only: [], () => {
      tasks.all(
        () => answer(deutans[0], open).status(),
        () => fix(ann, theme, ["text"]).status(),
        () => fix(ann, theme, ["dim"]).status(),
      )
    })

    expect statuses == (200, 204, 204)
    report = ann.get(theme)
    if fixed_names(report) == ["text"] {
      expect_palette(report, "#4e4e4e #808080 #aaaaaa")
      check(deutans[2], ("#4e4e4e", "#808080"))
    } else {
      expect fixed_names(report) == ["dim"]
      expect_palette(report, "#555555 #878787 #b2b2b2")
      check(deutans[2], ("#555555", "#878787"))
    }
  })
}

test "a list that races its palette's deletion leaves nothing behind" {
  set_time_limit(120s)
  with_grays(16, (ann, theme, _) => {
    (fixing, deleting) = simulate(only: [], () => {
      tasks.all(() => fix(ann, theme, ["text"]), () => ann.delete("{theme}/palette"))
    })

    expect fixing.status() is 204 | 404 and deleting.status() == 204
    expect ["palettes", findings_table, "pairs", "offers"].all(rows => stored_rows(rows).is_empty())
  })
}

test "names that differ only in case are fixed apart" {
  with_theme((ann, theme) => {
    added = ann.post("{theme}/palette", palette_body([("Text", "#777"), ("text", "#777")]))
    expect texts_at(added, "pairs", ".name") == ["Text / text"]
    hear(sign_up_three(:deutan), 8)
    expect_palette(report_after_fixing(ann, theme, ["text"]), "#636363 #777777")
    expect_palette(report_after_fixing(ann, theme, ["Text"]), "#777777 #8c8c8c")
  })
}
