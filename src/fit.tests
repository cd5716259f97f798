// Shades are 5 points apart here, and there are few of them, so that every choice can be tried.
type Step = Int where 0 <= it <= 20
type Width = Int where 1 <= it <= 9
data SmallScale { own: Step, others: [Step; 3] }

// The gaps between four colors, of which the earlier has to be the darker. They're out of order.
const ends: [(Size, Size); 6] = [(2, 3), (0, 3), (1, 2), (0, 1), (1, 3), (0, 2)]

fn all_choices(scales: [Scale]) -> List<List<Lightness>> {
  var choices: List<List<Lightness>> = [[]]
  for scale in scales {
    choices = choices.flat_map(choice => scale.shades.map(shade => choice + [shade]))
  }

  choices
}

fn is_met(choice: [Lightness], gaps: [Gap]) -> Bool {
  gaps.all(gap => choice[gap.lighter] - choice[gap.darker] >= gap.width)
}

// Whether any color strays into a margin, and then the largest move. Less is better.
fn cost(choice: [Lightness], scales: [Scale]) -> (Bool, Int) {
  var strays = false, largest = 0
  for at, scale in scales {
    level = choice[at]
    if (level < 1_000 and level < scale.own) or (level > 9_000 and level > scale.own) {
      strays = true
    }

    largest = max(largest, (level - scale.own).abs())
  }

  (strays, largest)
}

test "no other choice of shades is better, and none meets a chain that blocks" (
  small: [SmallScale; 4],
  widths: [Width?; 6],
) {
  scales = small.map(each => Scale {
    own: 500 * each.own,
    shades: ([0, each.own, 20][..] + each.others[..]).map(step => Lightness(500 * step)),
  })

  var gaps = List<Gap>()
  for at, (darker, lighter) in ends {
    if widths[at] is some(width) {
      gaps.push(Gap { pair_id: "{at}", darker, lighter, width: 500 * width })
    }
  }

  choices = all_choices(scales)
  match choose(scales, gaps) {
    :blocked(chain) => {
      expect chain.all(gap => gaps.has(gap)) and not choices.any(choice => is_met(choice, chain))
      for at in 1..chain.size { expect chain[at - 1].lighter == chain[at].darker }
    }
    :fits(levels) => {
      valid = choices.filter(choice => is_met(choice, gaps))
      expect valid.has(levels)
      expect cost(levels, scales) == valid.map(choice => cost(choice, scales)).min()
      for at, scale in scales {
        for shade in scale.shades {
          var moved = copy levels
          moved[at] = shade
          if is_met(moved, gaps) {
            expect (shade - scale.own).abs() >= (levels[at] - scale.own).abs()
          }
        }
      }
    }
  }
}

// Chooses for colors that can have any lightness. Each gap is two positions and a width.
fn levels_for(owns: [Lightness], gaps: [(Size, Size, Lightness)]) -> List<Lightness>? {
  shades = List.filled_by(101, points => Lightness(100 * points))
  scales = owns.map(own => Scale { own, shades })
  fit = choose(scales, gaps.map(((darker, lighter, width)) => Gap {
    pair_id: "",
    darker,
    lighter,
    width,
  }))

  if fit is :fits(levels) { levels } else { none }
}

test levels_for {
  [4_000, 5_000], []                                 => [4_000, 5_000]
  [4_000, 5_000], [(0, 1, 2_000)]                    => [3_500, 5_500]
  [1_200, 1_400], [(0, 1, 2_000)]                    => [1_000, 3_000]
  [500, 700], [(0, 1, 2_000)]                        => [500, 2_500]
  [9_400, 9_600], [(0, 1, 2_000)]                    => [7_600, 9_600]
  [5_000, 5_000], [(0, 1, 9_000)]                    => [500, 9_500]
  [5_000, 5_000], [(0, 1, 10_000)]                   => [0, 10_000]
  [0, 5_000, 10_000], [(0, 1, 5_000), (1, 2, 5_100)] => none
}
