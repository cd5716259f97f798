// Takes the largest palette through the built server, and times its slowest requests.
import exec
import json { Json }
import tasks
import web
import ./steps { Session, join, judge, start, within_a_second }

data NamedColor { name: Text, color: Text, suggested: Text? = none, is_fixed: Bool? = none }
data NamedPair { first: Text, second: Text }
data NewPalette is Json { colors: List<NamedColor>, pairs: List<NamedPair>? = none }
data Created { id: Text }
Created is Json
data Submitted is Json { pairs: List<Created> }
data PaletteReport { colors: List<NamedColor>, status: Text }
data Report is Json { palette: PaletteReport }

const pair_count = 496

// JSON takes six bytes for each byte of these names, which is the most that it can.
fn longest_name(number: Int) -> Text { "\u{1}".repeat(38) + number.zero_pad(2) }

fn submit(designer: web.Client, palette: NewPalette) -> Text {
  theme = designer.post_json<Created>("/themes", `{"name":"Grays"}`).id
  submitted = within_a_second("submitting", () => {
    designer.post_json<Submitted>("/themes/{theme}/palette", json.encode(palette))
  })

  if submitted.pairs.size != pair_count { panic("a pair is missing") }
  theme
}

fn check_unchanged(designer: web.Client, theme: Str, colors: [NamedColor], is_fixed: Bool) {
  report = within_a_second("the report", () => designer.get_json<Report>("/themes/{theme}"))
  if report.palette.status != "suggested" { panic("the palette isn't solved") }
  expected = colors.map(each => NamedColor { ..each, suggested: each.color, is_fixed })
  if report.palette.colors != expected { panic("a color has changed") }
}

fn main() {
  server = start()
  ann = join("ann")
  colors = List.filled_by(32, at => NamedColor {
    name: longest_name(at),
    color: "#" + u8(8 * at).hex(2).repeat(3),
  })

  theme = submit(ann, NewPalette { colors })
  volunteers = List.filled_by(3, number => join("volunteer{number}"))
  _ = tasks.map(volunteers, volunteer => for _ in 1..pair_count { judge(volunteer, "deutan") })

  // The last of these solves the palette, and offers a check of every pair.
  for volunteer in volunteers {
    session = volunteer.post_json<Session>("/sessions", `{"vision":"deutan"}`)
    last = steps.answer(volunteer, session, 15)
    _ = within_a_second("an answer", () => steps.finish(volunteer, last))
  }

  check_unchanged(ann, theme, colors, is_fixed: false)
  within_a_second("fixing", () => steps.fix(ann, theme, colors.map(each => each.name)))
  check_unchanged(ann, theme, colors, is_fixed: true)

  // The largest body names every pair.
  var pairs = List<NamedPair>()
  for at, first in colors {
    for second in colors[..at] {
      pairs.push(NamedPair { first: first.name, second: second.name })
    }
  }

  _ = submit(ann, NewPalette { colors, pairs })
  _ = ann.request("/themes/{theme}/palette", web.Request { method: "DELETE" })
  _ = exec.stop(server, :kill, 0s)
}
