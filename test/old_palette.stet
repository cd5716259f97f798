// Starts the built server on data that was saved before colors could be fixed. before-fixed/ is
// that release's DATA folder. It has Ann's palette of bg #282c34 and line #2c313c, in which three
// deutans need 8. The first of them has checked its suggestion.
import exec
import io
import json { Json }
import web
import ./steps { fix, judge, log_in, start }

const old_files = embed "before-fixed/"

const theme = "06649111dd4fc0c99486e548f7ef31a0"

data Group { checks: Int }
data PairReport { groups: List<Group> }
data NamedColor { suggested: Text, is_fixed: Bool }
data PaletteReport { colors: List<NamedColor> }
data Report is Json { pairs: List<PairReport>, palette: PaletteReport }

fn check_palette(designer: web.Client, bg: Str, line: Str, is_bg_fixed: Bool, checks: Int) {
  report = designer.get_json<Report>("/themes/{theme}")
  expected: List<NamedColor> = [
    NamedColor { suggested: bg, is_fixed: is_bg_fixed },
    NamedColor { suggested: line, is_fixed: false },
  ]
  if report.palette.colors != expected { panic("the colors are wrong") }
  if report.pairs[0].groups[2].checks != checks { panic("the count of checks is wrong") }
}

fn main() {
  io.make_folders("data")
  for (name, bytes) in old_files { io.save("data/{name}", bytes) }
  server = start()
  ann = log_in("ann")

  // The suggestion is the one that the old release reported, and its check is still on offer.
  check_palette(ann, "#23262e", "#323845", is_bg_fixed: false, checks: 1)
  judge(log_in("deutan-b"), "deutan")

  fix(ann, theme, ["bg"])
  check_palette(ann, "#282c34", "#373e4c", is_bg_fixed: true, checks: 0)
  fix(ann, theme, [])
  check_palette(ann, "#23262e", "#323845", is_bg_fixed: false, checks: 2)

  _ = exec.stop(server, :kill, 0s)
}
