// Scenes in which nothing fits a palette, and its rejected colors are checked again.
import tasks
import server/scenarios { TestClient }
import ./clients {
  answer, check, expect_nothing_to_judge, fix, grays, hear, judge, palette_body,
  report_after_fixing, restart, sign_up, sign_up_three, with_theme,
}
import ./expectations {
  Hexes, answers_of, checks_of, expect_blocked, expect_lacking, expect_palette, expect_rejected,
  lacks_evidence, texts_at,
}
import ./vision { Vision }

with scenarios

const bg = "#282a36"
const text = "#f8f8f2"

// Runs a scene in which two of three deutans have rejected bg and text, with 12 and 7 right. Since
// bg is fixed, nothing fits. It's given Ann, the path of her theme, and the three.
fn with_blocked(scene: fn(TestClient, Str, [TestClient])) {
  with_theme((ann, theme) => {
    colors: List<(Text, Text)> = [("bg", bg), ("text", text), ("comment", "#6272a4")]
    _ = ann.post("{theme}/palette", palette_body(colors, [("bg", "text"), ("bg", "comment")]))
    _ = fix(ann, theme, ["bg"])
    deutans = sign_up_three(:deutan)
    for _ in 0..2 { hear(deutans, 1) }
    check(deutans[0], (bg, text))
    check(deutans[1], (bg, text), wrong: 5)
    scene(ann, theme, deutans)
  })
}

test "while nothing fits, another volunteer checks the rejected colors, and can undo that" {
  with_blocked((ann, theme, deutans) => {
    blocked = ann.get(theme)
    expect_blocked(blocked, "no_fit", [0])
    expect_rejected(blocked, :deutan, (bg, text))
    expect lacks_evidence(blocked, :deutan)
    expect_rejected(blocked, :deutan, none, at: 1)
    expect not lacks_evidence(blocked, :deutan, at: 1)
    expect texts_at(blocked, "lacking_evidence", "").has("deutan")
    expect_nothing_to_judge(deutans[0])

    check(deutans[2], (bg, text))
    report = ann.get(theme)
    expect_palette(report, "{bg} {text} #6272a4")
    expect checks_of(report, :deutan) == 3
    expect_rejected(report, :deutan, none)
    expect not lacks_evidence(report, :deutan)
  })
}

test "a rejection that six have checked stands" {
  with_blocked((ann, theme, deutans) => {
    for deutan in [deutans[2], sign_up("di"), sign_up("ed"), sign_up("flo")] {
      check(deutan, (bg, text), wrong: 5)
    }

    report = ann.get(theme)
    expect_blocked(report, "no_fit", [0])
    expect_rejected(report, :deutan, (bg, text))
    expect not lacks_evidence(report, :deutan)

    hear([sign_up("gus")], 1)
    expect answers_of(ann.get(theme), :deutan) == 48
  })
}

test "rejected colors are offered just while nothing fits, even after a restart" {
  with_blocked((ann, theme, deutans) => {
    expect_palette(report_after_fixing(ann, theme, []), "#000000 #ffffff #6272a4")
    _ = judge(deutans[2], count: 15, separation => {
      expect separation == 100
      true
    })

    _ = fix(ann, theme, ["bg"])
    if each(false, true) { restart() }

    check(deutans[2], (bg, text))
  })
}

test "a palette that nothing fits offers no check if no colors are rejected" {
  with_theme((ann, theme) => {
    _ = ann.post("{theme}/palette", palette_body(grays[1..]))
    deutans = sign_up_three(:deutan)
    hear(deutans, 16)
    report = report_after_fixing(ann, theme, ["text", "note"])
    expect report.text_at("palette.status") == "no_fit"
    for vision in Vision.all { expect_rejected(report, vision, none) }
    expect_nothing_to_judge(deutans[0])
  })
}

test "rechecks that end together are all counted, even past six" {
  set_time_limit(120s)
  with_blocked((ann, theme, deutans) => {
    for name in ["di", "ed", "flo"] { check(sign_up(name), (bg, text), wrong: 3) }

    // The sixth makes 58 right of 72, and the seventh 70 of 84.
    last = [deutans[2], sign_up("gus")]
    open = last.map(deutan => judge(deutan, count: 15, _ => true))
    statuses = simulate(only: [], () => tasks.map_index(2, i => answer(last[i], open[i]).status()))
    expect statuses == [200, 200]
    expect_palette(ann.get(theme), "{bg} {text} #6272a4")
    expect checks_of(ann.get(theme), :deutan) == 7
  })
}

test "a closer rejection is rechecked once the wider one is undone" {
  closer: Hexes = ("#6f6f6f", "#989898")
  wider: Hexes = ("#6a6a6a", "#9e9e9e")
  with_theme((ann, theme) => {
    _ = ann.post("{theme}/palette", palette_body(grays[1..]))
    (deutans, protans) = (sign_up_three(:deutan), sign_up_three(:protan))
    hear(deutans, 16)
    hear(protans, 16, :protan)
    for deutan in deutans[..2] { check(deutan, closer, wrong: 3) }
    for protan in protans[..2] { check(protan, wider, :protan, wrong: 3) }

    blocked = report_after_fixing(ann, theme, ["text", "note"])
    expect_blocked(blocked, "no_fit", [0])
    expect_lacking(blocked, [:typical, :protan, :tritan, :monochrome])
    expect_nothing_to_judge(deutans[2])

    check(protans[2], wider, :protan)
    expect_lacking(ann.get(theme), [:typical, :deutan, :tritan, :monochrome])

    check(deutans[2], closer)
    report = ann.get(theme)
    expect_blocked(report, "no_fit", [0])
    expect_lacking(report, [:typical, :tritan, :monochrome])
    for vision in Vision.all { expect_rejected(report, vision, none) }
  })
}
