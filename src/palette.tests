fn colors_of(hexes: Str) -> List<Color> {
  hexes.words().map(hex => Color.read(hex) else panic("that isn't a color"))
}

// Each pair is two positions and a need, and its id is those positions.
fn solution(hexes: Str, pairs: [(Size, Size, Separation?)], fixed: [Size] = []) -> Text {
  links = pairs.map(((first, second, need)) => Link {
    pair_id: "{first}{second}",
    places: Places { first, second },
    need,
  })

  match solve(colors_of(hexes), fixed, links) {
    :waiting(pair_ids) => "waiting {pair_ids.join(" ")}"
    :no_fit(pair_ids) => "no_fit {pair_ids.join(" ")}"
    :suggested(colors) => colors.map(color => "{color}").join(" ")
  }
}

const grays = "#555555 #808080 #888888"

test "each color gets one shade, for all of its pairs" {
  expect solution(grays, [(0, 1, 16), (1, 2, 16)]) == "#484848 #6f6f6f #989898"
  expect solution(grays, [(2, 1, 20), (1, 0, 16)]) == "#434343 #6a6a6a #9e9e9e"
  expect solution(grays, [(0, 1, 20), (1, 2, 16)]) == "#434343 #737373 #9d9d9d"
  expect solution("#d33 #393 #36c", [(0, 1, 8), (0, 2, 8), (1, 2, 8)]) == "#e13333 #35a135 #2f5fbf"
}

test "a color that's in no pair stays as it is" {
  expect solution(grays, [(1, 2, 16)]) == "#555555 #6f6f6f #989898"
  expect solution(grays, [(0, 1, 64)]) == "#212121 #bebebe #888888"
  expect solution(grays, []) == grays
}

test "of equally light colors, the earlier listed becomes darker, however they're paired" {
  pairs: List<(Size, Size, Separation?)> =
    each([(0, 1, 8), (0, 2, 8), (1, 2, 8)], [(1, 0, 8), (2, 1, 8), (0, 2, 8)])
  expect solution("#777 #777 #777", pairs) == "#636363 #777777 #8c8c8c"
}

test "a color goes near black or white only if nothing else fits" {
  expect solution("#202020 #282828", [(0, 1, 16)]) == "#1c1c1c #3f3f3f"
  expect solution("#d33 #393", [(0, 1, 100)]) == "#000000 #ffffff"
}

test "a palette waits for every need, and names a chain that can't be met from dark to light" {
  expect solution(grays, [(1, 2, none), (0, 2, 100), (0, 1, none)]) == "waiting 12 01"
  expect solution(grays, [(2, 1, 64), (0, 2, 1), (0, 1, 64)]) == "no_fit 01 21"
}

test "needs that add up to 100 fit only if a shade lies just between" {
  expect solution(grays, [(0, 1, 50), (1, 2, 50)]) == "no_fit 01 12"
  expect solution("#000 #167c99 #fff", [(0, 1, 50), (1, 2, 50)]) == "#000000 #1781a0 #ffffff"
}

test "a pair that's far enough apart is kept, even if its colors have equally light shades" {
  for blue in 0..=40 {
    hexes = "#000000 #ffff{u8(blue).hex(2)}"
    expect solution(hexes, [(0, 1, 80)]) == hexes
  }
}

test "the free colors make room for the fixed ones" {
  pairs: List<(Size, Size, Separation?)> = [(0, 1, 16), (1, 2, 16)]
  expect solution(grays, pairs, fixed: [0]) == "#555555 #7d7d7d #a7a7a7"
  expect solution(grays, pairs, fixed: [1]) == "#555555 #808080 #aaaaaa"
  expect solution(grays, pairs, fixed: [2]) == "#393939 #5f5f5f #888888"
  expect solution(grays, pairs, fixed: [1, 0]) == "#555555 #808080 #aaaaaa"
}

test "two fixed colors are suggested as submitted, unless they're closer than they need" {
  expect solution(grays, [(0, 1, 16), (1, 2, 3)], fixed: [0, 1, 2]) == grays
  expect solution(grays, [(0, 1, 16), (1, 2, 4)], fixed: [0, 1, 2]) == "no_fit 12"
  expect solution(grays, [(0, 1, none), (1, 2, 4)], fixed: [0, 1, 2]) == "waiting 01"
}

test "a free color has only the room on its own side of a fixed one" {
  expect solution(grays, [(0, 1, 8), (1, 2, 10)], fixed: [0, 2]) == "#555555 #6e6e6e #888888"
  expect solution(grays, [(0, 1, 16), (1, 2, 16)], fixed: [0, 2]) == "no_fit 01 12"
  expect solution("#202020 #282828", [(0, 1, 16)], fixed: [1]) == "#000000 #282828"
  expect solution("#202020 #282828", [(0, 1, 20)], fixed: [1]) == "no_fit 01"
  expect solution("#000 #000", [(0, 1, 1)], fixed: [0]) == "#000000 #040404"
  expect solution("#000 #000", [(0, 1, 1)], fixed: [1]) == "no_fit 01"
}

test "beside a fixed color, a free one takes its nearest shade that's far enough away" (
  colors: [Color; 2],
  need: Separation,
  is_first_fixed: Bool,
) {
  (fixed, free): (Size, Size) = if is_first_fixed { (0, 1) } else { (1, 0) }
  (anchor, own) = (colors[fixed].lightness(), colors[free].lightness())
  side = if own > anchor or (own == anchor and is_first_fixed) { 1 } else { -1 }
  levels = colors[free].shades().map(shade => shade.lightness())
  nearest = levels
    .filter(level => side * (level - anchor) >= 100 * need)
    .min_by(level => (level - own).abs())

  link = Link { pair_id: "", places: Places { first: 0, second: 1 }, need }
  choice = solve(colors, [fixed], [link]).colors()
  expect choice.map(all => all[free].lightness()) == nearest
  if choice is some(all) { expect all[fixed] == colors[fixed] }
}

// This tries every two shades, so it shares only the shades and their lightness with the code.
test "two colors move no further than they have to" (
  first: Color,
  second: Color,
  need: Separation,
) {
  :suggested(choice) = solve(
    [first, second],
    [],
    [Link { pair_id: "", places: Places { first: 0, second: 1 }, need }],
  ) else panic("black and white would fit")

  is_in_order = first.lightness() <= second.lightness()
  (darker, lighter) = if is_in_order { (first, second) } else { (second, first) }
  (low, high) = if is_in_order { (choice[0], choice[1]) } else { (choice[1], choice[0]) }
  expect high.lightness() - low.lightness() >= 100 * need

  (dark, light) = (darker.lightness(), lighter.lightness())
  found = cost(dark, low.lightness(), light, high.lightness())
  highs = lighter.shades().map(shade => shade.lightness())
  for from in darker.shades().map(shade => shade.lightness()) {
    expect highs.all(to => to - from < 100 * need or cost(dark, from, light, to) >= found)
  }
}

// Whether either color strays into a margin, and then the larger move. Less is better.
fn cost(dark: Int, low: Int, light: Int, high: Int) -> (Bool, Int) {
  (strays(dark, low) or strays(light, high), max((low - dark).abs(), (high - light).abs()))
}

fn strays(own: Int, level: Int) -> Bool { level < min(own, 1_000) or level > max(own, 9_000) }
