// Takes the largest palette through the built server, and times its slowest requests.
import tasks
import web
import ./api { ColorReport, NamedColor, NamedPair, NewPalette }
import ./steps { add_palette, add_theme, join, judge, start, start_session, within_a_second }

const pair_count = 496

// JSON takes six bytes for each byte of these names, which is the most that it can.
fn longest_name(number: Int) -> Text { "\u{1}".repeat(38) + number.zero_pad(2) }

fn submit(designer: web.Client, palette: NewPalette) -> Text {
  theme = add_theme(designer, "Grays")
  added = within_a_second("submitting", () => add_palette(designer, theme, palette))
  if added != pair_count { panic("a pair is missing") }
  theme
}

fn check_unchanged(designer: web.Client, theme: Str, colors: [NamedColor], is_fixed: Bool) {
  report = within_a_second("the report", () => steps.report(designer, theme))
  if report.palette?.status != "suggested" { panic("the palette isn't solved") }
  expected = colors.map(each => ColorReport {
    name: each.name,
    color: each.color,
    suggested: each.color,
    is_fixed,
  })

  if report.palette?.colors != expected { panic("a color has changed") }
}

fn main() {
  server = start()
  ann = join("ann")
  colors = List.filled_by(32, at => NamedColor {
    name: longest_name(at),
    color: "#" + u8(8 * at).hex(2).repeat(3),
  })

  theme = submit(ann, NewPalette { colors })
  volunteers = List.filled_by(3, number => join("volunteer{number}"))
  _ = tasks.map(volunteers, volunteer => for _ in 1..pair_count { judge(volunteer, :deutan) })

  // The last of these solves the palette, and offers a check of every pair.
  for volunteer in volunteers {
    last = steps.answer(volunteer, start_session(volunteer, :deutan), 15)
    _ = within_a_second("an answer", () => steps.finish(volunteer, last))
  }

  check_unchanged(ann, theme, colors, is_fixed: false)
  within_a_second("fixing", () => steps.fix(ann, theme, colors.map(each => each.name)))
  check_unchanged(ann, theme, colors, is_fixed: true)

  // The largest body names every pair.
  var pairs = List<NamedPair>()
  for at, first in colors {
    for second in colors[..at] {
      pairs.push(NamedPair { first: first.name, second: second.name })
    }
  }

  _ = submit(ann, NewPalette { colors, pairs })
  steps.delete(ann, "/themes/{theme}/palette")
  steps.kill(server)
}
