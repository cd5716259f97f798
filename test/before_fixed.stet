// Starts the built server on data that was saved before colors could be fixed. before-fixed/ is
// that release's DATA folder. It has Ann's palette of bg #282c34 and line #2c313c, in which three
// deutans need 8. The first of them has checked its suggestion.
import web
import ./api { ColorReport }
import ./steps { fix, judge, kill, log_in, report, start_on }

const old_files = embed "before-fixed/"

const theme = "06649111dd4fc0c99486e548f7ef31a0"

fn check_palette(designer: web.Client, bg: Str, line: Str, is_bg_fixed: Bool, checks: Int) {
  found = report(designer, theme)
  expected: List<ColorReport> = [
    ColorReport { name: "bg", color: "#282c34", suggested: bg, is_fixed: is_bg_fixed },
    ColorReport { name: "line", color: "#2c313c", suggested: line, is_fixed: false },
  ]
  if found.palette?.colors != expected { panic("the colors are wrong") }
  if found.pairs[0].group(:deutan).checks != checks { panic("the count of checks is wrong") }
}

fn main() {
  server = start_on(old_files)
  ann = log_in("ann")

  // The suggestion is the one that the old release reported, and its check is still on offer.
  check_palette(ann, "#23262e", "#323845", is_bg_fixed: false, checks: 1)
  judge(log_in("deutan-b"), :deutan)

  fix(ann, theme, ["bg"])
  check_palette(ann, "#282c34", "#373e4c", is_bg_fixed: true, checks: 0)
  fix(ann, theme, [])
  check_palette(ann, "#23262e", "#323845", is_bg_fixed: false, checks: 2)

  kill(server)
}
