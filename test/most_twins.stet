// Takes the most twins that a theme can have through the built server, both singly and in a
// palette, and times the requests that reach them all.
import exec
import json { Json }
import tasks
import web
import ./steps { Session, join, judge, start, within_a_second }

data Created is Json { id: Text }
data NamedColor { name: Text, color: Text }
data NewPalette is Json { colors: List<NamedColor> }
data Suggestion { needed_separation: Int }
data PairReport { suggestion: Suggestion? }
data PaletteReport { status: Text }
data Report is Json { pairs: List<PairReport>, palette: PaletteReport? }

fn add_twins(designer: web.Client, theme: Str, count: Size) {
  pair = `{"name":"error","colors":{"first":"#f00","second":"#333"}}`
  _ = tasks.map_index(count, _ => designer.post_json<Created>("/themes/{theme}/pairs", pair))
}

// Two of the volunteers get 4 right in their next check.
fn reject(volunteers: [web.Client]) {
  for volunteer in volunteers[..2] {
    session = volunteer.post_json<Session>("/sessions", `{"vision":"deutan"}`)
    last = steps.answer(volunteer, session, 15, wrong: 8)
    _ = within_a_second("a rejection", () => steps.finish(volunteer, last))
  }
}

fn report(designer: web.Client, theme: Str) -> Report {
  within_a_second("the report", () => designer.get_json<Report>("/themes/{theme}"))
}

fn delete(designer: web.Client, path: Url) {
  _ = within_a_second("deleting", () => designer.request(path, web.Request { method: "DELETE" }))
}

fn try_single_twins(ann: web.Client, volunteers: [web.Client]) {
  theme = ann.post_json<Created>("/themes", `{"name":"Single"}`).id
  add_twins(ann, theme, 1_000)
  for volunteer in volunteers { judge(volunteer, "deutan") }
  reject(volunteers)
  needs = report(ann, theme).pairs.filter_map(pair => pair.suggestion?.needed_separation)
  if needs != [32] { panic("just the twin that was judged should have a need") }
  delete(ann, "/themes/{theme}")
}

// The palette has 256 pairs of red and gray, and single twins of them fill the rest of the quota.
fn try_palette_twins(ann: web.Client, volunteers: [web.Client]) {
  theme = ann.post_json<Created>("/themes", `{"name":"Palette"}`).id
  colors = List.filled_by(32, at => NamedColor {
    name: "{at}",
    color: if at % 2 == 0 { "#333" } else { "#f00" },
  })

  _ = ann.post_json<json.RawJson>("/themes/{theme}/palette", json.encode(NewPalette { colors }))
  _ = tasks.map(volunteers, volunteer => for _ in 0..496 { judge(volunteer, "deutan") })
  add_twins(ann, theme, 504)

  reject(volunteers)
  rejected = report(ann, theme)
  if rejected.palette?.status != "suggested" { panic("the palette isn't solved") }
  widened =
    rejected.pairs.count(pair => pair.suggestion is some(each) and each.needed_separation > 1)
  if widened != 256 {
    panic("the rejection didn't reach just the twins that have a need")
  }

  delete(ann, "/themes/{theme}/palette")
}

fn main() {
  server = start()
  ann = join("ann")
  volunteers = List.filled_by(3, number => join("volunteer{number}"))
  try_single_twins(ann, volunteers)
  try_palette_twins(ann, volunteers)
  _ = exec.stop(server, :kill, 0s)
}
