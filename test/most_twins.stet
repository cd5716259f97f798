// Takes the most twins that a theme can have through the built server, both singly and in a
// palette, and times the requests that reach them all.
import tasks
import web
import ./api { Colors, NamedColor, NewPalette, Report }
import ./steps {
  add_pair, add_palette, add_theme, join, judge, start, start_session, within_a_second,
}

fn add_twins(designer: web.Client, theme: Str, count: Size) {
  colors = Colors { first: "#f00", second: "#333" }
  _ = tasks.map_index(count, _ => add_pair(designer, theme, "error", colors))
}

// Two of the volunteers get 4 right in their next check.
fn reject(volunteers: [web.Client]) {
  for volunteer in volunteers[..2] {
    last = steps.answer(volunteer, start_session(volunteer, :deutan), 15, wrong: 8)
    _ = within_a_second("a rejection", () => steps.finish(volunteer, last))
  }
}

fn report(designer: web.Client, theme: Str) -> Report {
  within_a_second("the report", () => steps.report(designer, theme))
}

fn delete(designer: web.Client, path: Url) {
  within_a_second("deleting", () => steps.delete(designer, path))
}

fn try_single_twins(ann: web.Client, volunteers: [web.Client]) {
  theme = add_theme(ann, "Single")
  add_twins(ann, theme, 1_000)
  for volunteer in volunteers { judge(volunteer, :deutan) }
  reject(volunteers)
  needs = report(ann, theme).pairs.filter_map(pair => pair.suggestion?.needed_separation)
  if needs != [32] { panic("just the twin that was judged should have a need") }
  delete(ann, "/themes/{theme}")
}

// The palette has 256 pairs of red and gray, and single twins of them fill the rest of the quota.
fn try_palette_twins(ann: web.Client, volunteers: [web.Client]) {
  theme = add_theme(ann, "Palette")
  colors = List.filled_by(32, at => NamedColor {
    name: "{at}",
    color: if at % 2 == 0 { "#333" } else { "#f00" },
  })

  _ = add_palette(ann, theme, NewPalette { colors })
  _ = tasks.map(volunteers, volunteer => for _ in 0..496 { judge(volunteer, :deutan) })
  add_twins(ann, theme, 504)

  reject(volunteers)
  rejected = report(ann, theme)
  if rejected.palette?.status != "suggested" { panic("the palette isn't solved") }
  widened =
    rejected.pairs.count(pair => pair.suggestion is some(each) and each.needed_separation > 1)
  if widened != 256 {
    panic("the rejection didn't reach just the twins that have a need")
  }

  delete(ann, "/themes/{theme}/palette")
}

fn main() {
  server = start()
  ann = join("ann")
  volunteers = List.filled_by(3, number => join("volunteer{number}"))
  try_single_twins(ann, volunteers)
  try_palette_twins(ann, volunteers)
  steps.kill(server)
}
