// Chooses a lightness for each of a palette's colors, so that all its pairs are far enough apart.
import ./color { hue_margin, Lightness, whitest }

// The lightness of a color, and of each of its shades.
pub data Scale { own: Lightness, shades: List<Lightness> } where shades.has(own)

// One pair's need. `darker` and `lighter` are positions among the scales.
pub data Gap { pair_id: Text, darker: Size, lighter: Size, width: Lightness }

pub type Fit = fits(List<Lightness>) | blocked(List<Gap>)

// How far any color may move, and whether it has to stay out of the margins at black and white.
data Limits { reach: Lightness, keeps_hue: Bool }

const no_limits = Limits { reach: whitest, keeps_hue: false }

// Returns the best choice of shades that meets every gap, or else a chain of gaps that none meets.
pub fn choose(scales: [Scale], gaps: [Gap]) -> Fit {
  require every gap in gaps { gap.darker < scales.size and gap.lighter < scales.size }
  claim if result is :blocked(chain) { is_chain(chain, gaps) and cannot_be_met(chain, scales) }
  claim if result is :fits(levels) { is_choice(levels, scales) and meets(levels, gaps) }

  // It obeys any limits that some choice could, unless that choice gives up hues that this keeps.
  claim if result is :fits(levels) {
    every limits: Limits {
      blocks(gaps, scales, limits)
        or obeys(levels, scales, limits)
        or (not limits.keeps_hue and obeys(levels, scales, Limits { ..no_limits, keeps_hue: true }))
    }
  }

  claim if result is :fits(levels) {
    every at in 0..scales.size { is_nearest(at, levels, scales, gaps) }
  }

  keeps_hue = darkest_fit(scales, gaps, Limits { ..no_limits, keeps_hue: true }) is :fits(_)
  var best = match darkest_fit(scales, gaps, Limits { ..no_limits, keeps_hue }) {
    :fits(levels) => levels
    :blocked(chain) => return :blocked(chain)
  }

  var least: Lightness = 0, reach: Lightness = whitest
  while least < reach {
    invariant obeys(best, scales, Limits { reach, keeps_hue }) and meets(best, gaps)
    invariant least == 0 or blocks(gaps, scales, Limits { reach: least - 1, keeps_hue })

    middle = (least + reach) / 2
    if darkest_fit(scales, gaps, Limits { reach: middle, keeps_hue }) is :fits(levels) {
      (best, reach) = (levels, middle)
    } else {
      least = middle + 1
    }
  }

  :fits(drawn_back(best, scales, gaps))
}

// Starts each color as dark as it may be, and lightens it only as far as a gap forces it to. Gaps
// that come in order of their darker colors take one pass.
fn darkest_fit(scales: [Scale], gaps: [Gap], limits: Limits) -> Fit {
  require every gap in gaps { gap.darker < scales.size and gap.lighter < scales.size }
  claim if result is :fits(levels) { obeys(levels, scales, limits) and meets(levels, gaps) }
  claim if result is :blocked(chain) { is_chain(chain, gaps) and blocks(chain, scales, limits) }

  var levels = scales.map(scale => {
    scale.darkest_from(0, limits) else panic("a color may always stay as it is")
  })

  var chains = List.filled(scales.size, List<Gap>())  // the gaps that forced each color up
  while gaps.any(gap => levels[gap.darker] + gap.width > levels[gap.lighter]) {
    invariant obeys(levels, scales, limits) and chains.size == scales.size
    invariant every at in 0..scales.size {
      forces(chains[at], at, levels[at], scales, gaps, limits)
    }

    for gap in gaps {
      invariant obeys(levels, scales, limits) and chains.size == scales.size
      invariant every at in 0..scales.size {
        forces(chains[at], at, levels[at], scales, gaps, limits)
      }

      floor = levels[gap.darker] + gap.width
      if floor <= levels[gap.lighter] { continue }

      chain = copy chains[gap.darker] + [gap]
      levels[gap.lighter] =
        scales[gap.lighter].darkest_from(floor, limits) else return :blocked(chain)
      chains[gap.lighter] = chain
    }
  }

  :fits(levels)
}

fn Scale.darkest_from(self, floor: Int, limits: Limits) -> Lightness? {
  claim if result is some(level) { level >= floor and @allows(level, limits) }
  claim every shade: Lightness {
    if shade >= floor and @allows(shade, limits) { result is some(level) and level <= shade }
  }

  var lowest = max(floor, @own - limits.reach), highest = @own + limits.reach
  if limits.keeps_hue {
    lowest = max(lowest, min(@own, hue_margin))
    highest = min(highest, max(@own, whitest - hue_margin))
  }

  @shades.filter(shade => lowest <= shade <= highest).min()
}

// Moves the colors back towards their own lightness, one at a time, until none can get nearer.
fn drawn_back(start: [Lightness], scales: [Scale], gaps: [Gap]) -> List<Lightness> {
  proved require obeys(start, scales, no_limits) and meets(start, gaps)
  claim is_drawn_back(result, start, scales) and meets(result, gaps)
  claim every at in 0..scales.size { is_nearest(at, result, scales, gaps) }

  var levels = copy start
  loop {
    invariant is_drawn_back(levels, start, scales) and meets(levels, gaps)

    var has_moved = false
    for at, scale in scales {
      invariant has_moved or every done in 0..at { is_nearest(done, levels, scales, gaps) }

      nearest = scale.nearest_at(at, levels, gaps)
      if scale.move_to(nearest) < scale.move_to(levels[at]) {
        levels[at] = nearest
        has_moved = true
      }
    }

    if not has_moved { return levels }
  }
}

// The shade nearest its own that the color at this position could have, if no other moved.
fn Scale.nearest_at(self, at: Size, levels: [Lightness], gaps: [Gap]) -> Lightness {
  proved require at < levels.size and @shades.has(levels[at]) and meets(levels, gaps)
  claim @shades.has(result) and has_room(at, result, levels, gaps)
  claim min(@own, levels[at]) <= result <= max(@own, levels[at])
  claim every shade in @shades {
    if has_room(at, shade, levels, gaps) { (result - @own).abs() <= (shade - @own).abs() }
  }

  var floor = 0, ceiling = whitest
  for done, gap in gaps {
    invariant every shade: Lightness {
      (floor <= shade <= ceiling) == has_room(at, shade, levels, gaps[..done])
    }

    if gap.lighter == at { floor = max(floor, levels[gap.darker] + gap.width) }
    if gap.darker == at { ceiling = min(ceiling, levels[gap.lighter] - gap.width) }
  }

  @shades.filter(shade => floor <= shade <= ceiling).min_by(shade => @move_to(shade))
    else panic("the color has room where it is")
}

fn Scale.move_to(self, level: Lightness) -> Int { (level - @own).abs() }

pub spec fn meets(levels: [Lightness], gaps: [Gap]) -> Bool {
  every gap in gaps {
    gap.darker < levels.size
      and gap.lighter < levels.size
      and levels[gap.darker] + gap.width <= levels[gap.lighter]
  }
}

pub spec fn is_choice(levels: [Lightness], scales: [Scale]) -> Bool {
  levels.size == scales.size and every at in 0..scales.size { scales[at].shades.has(levels[at]) }
}

pub spec fn cannot_be_met(gaps: [Gap], scales: [Scale]) -> Bool {
  every choice: List<Lightness> { not (is_choice(choice, scales) and meets(choice, gaps)) }
}

spec fn Scale.allows(self, level: Lightness, limits: Limits) -> Bool {
  @shades.has(level)
    and (level - @own).abs() <= limits.reach
    and if limits.keeps_hue { min(@own, 1_000) <= level <= max(@own, 9_000) }
}

spec fn obeys(levels: [Lightness], scales: [Scale], limits: Limits) -> Bool {
  levels.size == scales.size
    and every at in 0..scales.size { scales[at].allows(levels[at], limits) }
}

// Whether no choice of shades within the limits meets all these gaps.
spec fn blocks(gaps: [Gap], scales: [Scale], limits: Limits) -> Bool {
  every choice: List<Lightness> { not (obeys(choice, scales, limits) and meets(choice, gaps)) }
}

// Whether these are some of the gaps, and each starts from the lighter color of the one before.
pub spec fn is_chain(chain: [Gap], gaps: [Gap]) -> Bool {
  (every gap in chain { gaps.has(gap) })
    and every at in 1..chain.size { chain[at - 1].lighter == chain[at].darker }
}

// Whether the chain leads to the color at this position, and can't be met with that any darker.
spec fn forces(
  chain: [Gap],
  at: Int,
  level: Lightness,
  scales: [Scale],
  gaps: [Gap],
  limits: Limits,
) -> Bool {
  is_chain(chain, gaps)
    and (if chain.last() is some(last) { last.lighter == at })
    and 0 <= at < scales.size
    and every choice: List<Lightness> {
      if obeys(choice, scales, limits) and meets(choice, chain) { choice[at] >= level }
    }
}

spec fn is_drawn_back(levels: [Lightness], start: [Lightness], scales: [Scale]) -> Bool {
  levels.size == start.size == scales.size and every at, scale in scales {
    scale.shades.has(levels[at])
      and min(scale.own, start[at]) <= levels[at] <= max(scale.own, start[at])
  }
}

// Whether the color at this position would meet its gaps at this level, if no other moved.
spec fn has_room(at: Int, level: Lightness, levels: [Lightness], gaps: [Gap]) -> Bool {
  every gap in gaps {
    gap.darker < levels.size
      and gap.lighter < levels.size
      and (if gap.lighter == at { levels[gap.darker] + gap.width <= level })
      and (if gap.darker == at { level + gap.width <= levels[gap.lighter] })
  }
}

spec fn is_nearest(at: Int, levels: [Lightness], scales: [Scale], gaps: [Gap]) -> Bool {
  0 <= at < scales.size == levels.size and every shade in scales[at].shades {
    own = scales[at].own
    if has_room(at, shade, levels, gaps) { (levels[at] - own).abs() <= (shade - own).abs() }
  }
}
