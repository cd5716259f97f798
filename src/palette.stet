// A theme's named colors, which its pairs share, and solving those pairs together.
import server/private_rows { Private }
import ./color { Color, ColorPair, Lightness, point, Separation }
import ./fit { Gap, Scale }

pub type ColorName = Text where 1 <= it.size <= 40

// Volunteers' answers move the colors, but the names are for the designer, who is their owner.
pub data Palette {
  names: Private<List<ColorName>>,
  colors: List<Color>,
  fixed: List<Size> = [],  // the positions of the colors that mustn't move
}

// Where a pair's two colors are in its palette.
pub data Places { first: Size, second: Size }

pub fn Places.pick(self, colors: [Color]) -> ColorPair {
  ColorPair { first: colors[@first], second: colors[@second] }
}

// One of a palette's pairs, and how far apart it has to be, if that's known.
pub data Link { pair_id: Text, places: Places, need: Separation? }

// The first two hold the ids of the pairs that are in the way.
pub type Solution = waiting(List<Text>) | no_fit(List<Text>) | suggested(List<Color>)

pub fn Solution.colors(self) -> List<Color>? {
  if self is :suggested(colors) { colors } else { none }
}

// As much of a solution as its pairs depend on. A palette that's waiting has none.
pub type Outcome = no_fit | suggested(List<Color>)

pub fn Solution.outcome(self) -> Outcome? {
  match self {
    :waiting(_) => none
    :no_fit(_) => :no_fit
    :suggested(colors) => :suggested(colors)
  }
}

pub fn solve(colors: [Color], fixed: [Size], links: [Link]) -> Solution {
  require every link in links { max(link.places.first, link.places.second) < colors.size }
  claim result.solves(colors, fixed, links)

  waiting = links.filter(link => link.need is none).map(link => link.pair_id)
  if not waiting.is_empty() { return :waiting(waiting) }

  scales = List.filled_by(colors.size, at => scale_of(colors[at], is_fixed: fixed.has(at)))
  gaps = links.map(link => link.gap(colors))
  match fit.choose(scales, gaps.sorted_by(gap => (scales[gap.darker].own, gap.darker))) {
    :blocked(chain) => {
      pair_ids = chain.map(gap => gap.pair_id)
      prove every gap in chain {
        any link in links { gap == link.gap(colors) }
      }

      prove every choice: List<Color> {
        if are_shades_of(choice, colors, fixed) {
          any link in links {
            pair_ids.has(link.pair_id) and not link.is_met(choice, colors)
          }
        }
      } by {
        if are_shades_of(choice, colors, fixed) {
          levels = choice.map(shade => shade.lightness())
          prove fit.is_choice(levels, scales)
          prove not fit.meets(levels, chain)
        }
      }

      :no_fit(pair_ids)
    }
    :fits(levels) => :suggested(List.filled_by(colors.size, at => shade_at(colors[at], levels[at])))
  }
}

fn scale_of(color: Color, is_fixed: Bool) -> Scale {
  own = color.lightness()
  Scale {
    own,
    shades: if is_fixed { [own] } else { color.shades().map(shade => shade.lightness()) },
  }
}

fn Link.gap(self, colors: [Color]) -> Gap {
  need = @need else panic("a palette is solved once all its pairs have needs")
  (first, second) = (@places.first, @places.second)
  is_in_order = (colors[first].lightness(), first) < (colors[second].lightness(), second)
  (darker, lighter) = if is_in_order { (first, second) } else { (second, first) }
  Gap { pair_id: @pair_id, darker, lighter, width: need * point }
}

// Neighboring shades may be equally light, and a color that needn't move isn't swapped for one.
fn shade_at(color: Color, level: Lightness) -> Color {
  claim color.shades().has(result) and result.lightness() == level
  claim if color.lightness() == level { result == color }

  if color.lightness() == level { return color }
  color.shades().first_where(shade => shade.lightness() == level)
    else panic("the level is that of a shade")
}

pub spec fn Solution.solves(self, colors: [Color], fixed: [Size], links: [Link]) -> Bool {
  match self {
    :waiting(pair_ids) => not pair_ids.is_empty()
      and pair_ids == links.filter(link => link.need is none).map(link => link.pair_id)
    :suggested(choice) => are_shades_of(choice, colors, fixed)
      and every link in links { link.is_met(choice, colors) }

    // No choice of shades meets even those pairs.
    :no_fit(pair_ids) => (every link in links { link.need is not none })
      and (every pair_id in pair_ids {
        any link in links { link.pair_id == pair_id }
      })
      and every choice: List<Color> {
        if are_shades_of(choice, colors, fixed) {
          any link in links {
            pair_ids.has(link.pair_id) and not link.is_met(choice, colors)
          }
        }
      }
  }
}

// A fixed color's only shade is itself.
spec fn are_shades_of(choice: [Color], colors: [Color], fixed: [Size]) -> Bool {
  choice.size == colors.size and every at, color in colors {
    color.shades().has(choice[at]) and if fixed.has(at) { choice[at] == color }
  }
}

// Whether this choice of a shade for each color gives the pair its need, and keeps its order in
// lightness.
pub spec fn Link.is_met(self, choice: [Color], colors: [Color]) -> Bool {
  (first, second) = (@places.first, @places.second)
  if not (max(first, second) < choice.size == colors.size) { return false }

  rise = choice[second].lightness() - choice[first].lightness()
  own_rise = colors[second].lightness() - colors[first].lightness()
  @need is some(need)
    and if own_rise > 0 or (own_rise == 0 and first < second) {
      rise >= 100 * need
    } else {
      -rise >= 100 * need
    }
}
