// Starts the built server on data that was saved before there were palettes. before-palettes/ is
// that release's DATA folder. It has Ann's pair of #808080 and #888888, in which three deutans need
// 16. The first of them has checked its suggestion.
import ./api { Colors, Group, NamedColor, NewPalette, PairReport, Suggestion }
import ./steps { add_palette, judge, kill, log_in, report, start_on }

const old_files = embed "before-palettes/"

const theme = "06648fc1aa3be0f0c4e391f3f2e2cd31"

// The suggestion is the one that the old release reported.
fn check_old_pair(pair: PairReport, checks: Int) {
  suggestion = Suggestion {
    colors: Colors { first: "#6f6f6f", second: "#999999" },
    is_changed: true,
    needed_separation: 16,
    most_demanding: :deutan,
  }

  if pair.suggestion != suggestion { panic("the suggestion changed") }

  deutans = Group { vision: :deutan, answers: 36, estimate: 16, checks, rejected: none }
  if pair.group(:deutan) != deutans { panic("the evidence changed") }
}

fn main() {
  server = start_on(old_files)
  ann = log_in("ann")
  loaded = report(ann, theme)
  check_old_pair(loaded.pairs[0], checks: 1)
  if loaded.palette is not none { panic("an old theme has a palette") }

  // The old pair is still solved alone, and its check is still on offer.
  colors: List<NamedColor> = [
    NamedColor { name: "text", color: "#808080" },
    NamedColor { name: "note", color: "#888888" },
  ]
  _ = add_palette(ann, theme, NewPalette { colors })
  judge(log_in("deutan-b"), :deutan)
  later = report(ann, theme)
  check_old_pair(later.pairs[0], checks: 2)
  if later.palette?.status != "waiting" { panic("the palette isn't waiting") }

  kill(server)
}
