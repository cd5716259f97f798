fn hex(text: Str) -> Color { Color.read(text) else panic("that isn't a color") }

test "a color is read from three or six hex digits" {
  expect "{hex(each("#c33", "#CC3333", "#cc3333"))}" == "#cc3333"
  expect Color.read(each("", "#", "blue", "cc3333", "#c338", "#cc333380", "#ggg", "#é1")) is none
}

test "a color reads back from its text" (color: Color) { expect hex("{color}") == color }

test "lightness matches the published values of L*" {
  expect hex("#000").lightness() == 0 and hex("#fff").lightness() == 10_000
  expect hex("#f00").lightness() == 5323
  expect hex("#0f0").lightness() == 8774
  expect hex("#00f").lightness() == 3230
  expect hex("#808080").lightness() == 5359
  expect hex("#010101").lightness() == 27
}

test "a color is among its shades, which lighten by at most 0.6 a step" (color: Color) {
  expect color.shade(max(color.red, max(color.green, color.blue))) == color
  for shade in 0..last_shade {
    expect 0 <= color.shade(shade + 1).lightness() - color.shade(shade).lightness() <= 60
  }
}

test "shades keep the hue" {
  expect hex("#c86400").shade(100) == hex("#643200")
  expect hex("#800").shade(255 + 128) == hex("#ff8080")
}

test "a pair is separated by what's asked, and keeps its order" (
  pair: ColorPair,
  wanted: Separation,
) {
  moved = pair.separated_by(wanted)
  direction = if pair.first.lightness() <= pair.second.lightness() { 1 } else { -1 }
  gap = direction * (moved.second.lightness() - moved.first.lightness())
  expect 0 <= gap - wanted * 100 <= 120  // Each color may be rounded by a step.
}

test "both colors move, unless one runs out of room" {
  gray = ColorPair { first: hex("#777"), second: hex("#777") }
  expect gray.separated_by(20) == ColorPair { first: hex("#5e5e5e"), second: hex("#919191") }
  expect ColorPair { first: white, second: white }.separated_by(20)
    == ColorPair { first: hex("#c6c6c6"), second: white }
  expect ColorPair { first: hex("#0f0"), second: hex("#f00") }.separated_by(100)
    == ColorPair { first: white, second: black }
}

test "a very light or dark color isn't washed out while the other can move" {
  expect ColorPair { first: hex("#ff0"), second: hex("#0f0") }.separated_by(16).first == hex("#ff0")
  expect ColorPair { first: hex("#ffeef0"), second: hex("#e6ffed") }.separated_by(20).second
    == hex("#e6ffed")
  expect ColorPair { first: hex("#0d1117"), second: hex("#161b22") }.separated_by(16).first
    == hex("#0c1016")
}
