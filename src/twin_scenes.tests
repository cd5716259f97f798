// Scenes in which twins share their rejections, whether they're single pairs or in a palette.
import tasks
import server/scenarios { TestClient, stored_rows }
import ./clients {
  add_pair, add_theme, answer, check, confirm, expect_nothing_to_judge, findings_table, fix, hear,
  judge, pair_body, palette_body, sign_up, sign_up_three, start_session, with_theme, withdraw,
}
import ./expectations {
  checks_of, colors_json, expect_palette, expect_rejected, expect_suggestion, lacks_evidence,
}

with scenarios

const gray = "#333333"
const red = "#ff0000"

// Submits a palette of gray and two reds, with a pair for each red.
fn add_reds(designer: TestClient, theme: Str) {
  colors: List<(Text, Text)> = [("bg", gray), ("error", red), ("deleted", "#f00")]
  _ = designer.post("{theme}/palette", palette_body(colors, [("bg", "error"), ("deleted", "bg")]))
}

test "a rejection counts for a twin in the palette, until its pair is withdrawn" {
  with_theme((ann, theme) => {
    add_reds(ann, theme)
    monochromes = sign_up_three(:monochrome)
    for _ in 0..2 { hear(monochromes, 1, :monochrome) }
    for each in monochromes[..2] { check(each, (gray, red), :monochrome, wrong: 8) }

    report = ann.get(theme)
    expect_palette(report, "#333333 #ff0101 #ff0101")
    expect_suggestion(report, (gray, "#ff0101"), 32, :monochrome)
    expect_suggestion(report, ("#ff0101", gray), 32, :monochrome, at: 1)
    expect_rejected(report, :monochrome, (gray, red))
    expect_rejected(report, :monochrome, none, at: 1)

    withdraw(ann, theme, 0)
    expect_palette(ann.get(theme), "{gray} {red} {red}")
    expect ann.get(theme).int_at("pairs.0.suggestion.needed_separation") == 1
  })
}

test "a rejection counts for a single twin once that has a need, and not in another theme" {
  with_theme((ann, theme) => {
    other = add_theme(ann, "Dawn")
    _ = add_pair(ann, theme, "error", ("#f00", "#333"))
    _ = add_pair(ann, theme, "deleted", ("#333", "#f00"))
    _ = add_pair(ann, other, "error", ("#f00", "#333"))
    deutans = sign_up_three(:deutan)
    hear(deutans, 1)
    for deutan in deutans[..2] { check(deutan, (red, gray), wrong: 8) }
    expect_suggestion(ann.get(theme), ("#ff0101", "#323232"), 32)
    expect ann.get(theme).json_at("pairs.1.suggestion") == "null"

    while deutans.any(deutan => start_session(deutan).status() == 201) {
      for deutan in deutans {
        if start_session(deutan).status() == 201 { hear([deutan], 1) }
      }
    }

    expect_suggestion(ann.get(theme), ("#323232", "#ff0101"), 32, at: 1)
    expect not lacks_evidence(ann.get(theme), :deutan, at: 1)
    expect ann.get(other).json_at("pairs.0.suggestion.colors") == colors_json((red, gray))
    expect ann.get(other).int_at("needed_separation") == 1
  })
}

// Runs a scene in which Ann has red and gray both as a single pair and as a palette, in the order
// given, and three deutans need 1 in each. The first has got the older pair's check all wrong.
fn with_twins(is_single_first: Bool, scene: fn(TestClient, Str, [TestClient])) {
  with_theme((ann, theme) => {
    for is_single in [is_single_first, not is_single_first] {
      _ = if is_single {
        ann.post("{theme}/pairs", pair_body("single", (red, gray)))
      } else {
        ann.post("{theme}/palette", palette_body([("error", red), ("bg", gray)]))
      }
    }

    // The older pair's check is queued as soon as it's settled, before the newer pair's last
    // session.
    deutans = sign_up_three(:deutan)
    for _ in 0..2 { hear(deutans[1..], 1) }
    hear(deutans[..1], 1)
    check(deutans[0], (red, gray), wrong: 12)
    hear(deutans[..1], 1)
    scene(ann, theme, deutans)
  })
}

test "a single pair's rejection moves its twin's palette and offer, until it's withdrawn" {
  with_twins(is_single_first: true, (ann, theme, deutans) => {
    check(deutans[1], (red, gray))
    expect_palette(ann.get(theme), "#ff0101 #333333")
    check(deutans[0], ("#ff0101", "#323232"))
    check(deutans[0], ("#ff0101", gray))

    withdraw(ann, theme, 0)
    expect_palette(ann.get(theme), "{red} {gray}")
    check(deutans[0], (red, gray))
  })
}

test "a palette's rejection moves its single twin and that offer, until it's undone or deleted" {
  with_twins(is_single_first: false, (ann, theme, deutans) => {
    check(deutans[1], (red, gray))
    _ = fix(ann, theme, ["error", "bg"])
    expect_suggestion(ann.get(theme), ("#ff0101", "#323232"), 32, at: 1)
    check(deutans[0], ("#ff0101", "#323232"))

    if each(false, true) {
      _ = ann.delete("{theme}/palette")
    } else {
      // This makes 60 right of 72.
      for each in [deutans[2], sign_up("di"), sign_up("ed"), sign_up("flo")] {
        check(each, (red, gray))
      }
    }

    expect ann.get(theme).int_at("needed_separation") == 1
    check(deutans[0], (red, gray))
  })
}

test "twins' rejections leave nothing behind when their theme or designer is deleted" {
  with_twins(is_single_first: true, (ann, theme, deutans) => {
    check(deutans[1], (red, gray))
    expect stored_rows(findings_table).size == 1
    expect ann.delete(each("{theme}", "/me")).status() == 204
    expect scenarios.becomes_true(1m, () => stored_rows(findings_table).is_empty())
  })
}

test "a rejection that races its pair's withdrawal doesn't stay with a twin" {
  set_time_limit(120s)
  with_twins(is_single_first: true, (ann, theme, deutans) => {
    open = judge(deutans[1], count: 15, _ => true)
    single = "/pairs/{ann.get(theme).text_at("pairs.0.id")}"
    (answered, deleted) = simulate(only: [], () => {
      tasks.all(() => answer(deutans[1], open).status(), () => ann.delete(single).status())
    })

    expect answered is 200 | 410 and deleted == 204
    expect_palette(ann.get(theme), "{red} {gray}")
    check(deutans[0], (red, gray))
  })
}

test "a single pair offers no recheck, even when its rejection blocks its twin's palette" {
  (bg, text) = ("#282a36", "#f8f8f2")
  with_theme((ann, theme) => {
    _ = add_pair(ann, theme, "single", (bg, text))
    deutans = sign_up_three(:deutan)
    hear(deutans, 1)
    check(deutans[0], (bg, text))
    check(deutans[1], (bg, text), wrong: 5)
    confirm(deutans)

    _ = ann.post("{theme}/palette", palette_body([("bg", bg), ("text", text)]))
    _ = fix(ann, theme, ["bg"])
    hear(deutans, 1)
    report = ann.get(theme)
    expect report.text_at("palette.status") == "no_fit"
    expect_rejected(report, :deutan, (bg, text))
    expect_rejected(report, :deutan, none, at: 1)
    expect_suggestion(report, ("#000000", "#ffffff"), 100)
    expect checks_of(report, :deutan) == 2
    expect_nothing_to_judge(deutans[2])

    withdraw(ann, theme, 0)
    expect_palette(ann.get(theme), "{bg} {text}")
    check(deutans[2], (bg, text))
  })
}
