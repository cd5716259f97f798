// Colors, their lightness, and moving two of them to a given distance in lightness.
import colors
import json { Json }

// A difference in CIE lightness, L*, on which black is 0 and white is 100.
pub type Separation = Int where 0 <= it <= 100

// Lightness is worked out in hundredths of a point of L*.
pub const point = 100
pub const whitest = 100 * point
pub type Lightness = Int where 0 <= it <= whitest

// An opaque sRGB color.
pub data Color { red: u8, green: u8, blue: u8 }

pub Color is Ordered

pub const black = Color { red: 0, green: 0, blue: 0 }
pub const white = Color { red: 255, green: 255, blue: 255 }

pub Color is Shown {
  fn text(self) -> Text { "#{@red.hex(2)}{@green.hex(2)}{@blue.hex(2)}" }
}

pub Color is FromText {
  misfit = "must be a color such as #c33 or #cc3333"

  // CSS's other forms are refused, since they may be translucent or outside sRGB.
  fn read(text: Str) -> Color? {
    if not text.starts_with("#") or text.size is not 4 | 7 { return none }
    parsed = try colors.parse(text)
    Color { red: parsed.red(), green: parsed.green(), blue: parsed.blue() }
  }
}

pub fn Color.lightness(self) -> Lightness {
  if self == black { return 0 }
  if self == white { return whitest }

  luminance = 0.2126 * light(@red) + 0.7152 * light(@green) + 0.0722 * light(@blue)
  is_near_black = luminance <= 216.0 / 24_389.0
  points = if is_near_black { luminance * 24_389.0 / 27.0 } else { 116.0 * luminance.cbrt() - 16.0 }
  (points * F64(point)).round().to_int(0, whitest) else panic("no color is lighter than white")
}

fn light(channel: u8) -> F64 { colors.srgb_to_linear(F64(channel) / 255.0) }

// A color's shades run from black, through the color itself, to white, and all have its hue. They
// keep its saturation too, up to `full_shade`, after which a screen can only add white.
const full_shade = 255
const last_shade = 2 * full_shade
type Shade = Int where 0 <= it <= last_shade

fn Color.shade(self, shade: Shade) -> Color {
  claim if shade == 0 { result == black }
  claim if shade == last_shade { result == white }

  strongest = max(@red, max(@green, @blue))
  Color {
    red: channel_at(shade, @red, strongest),
    green: channel_at(shade, @green, strongest),
    blue: channel_at(shade, @blue, strongest),
  }
}

pub fn Color.shades(self) -> List<Color> {
  claim result.has(self)

  shades = List.filled_by(last_shade + 1, shade => @shade(shade))
  prove shades[max(@red, max(@green, @blue))] == self
  shades
}

fn channel_at(shade: Shade, channel: u8, strongest: u8) -> u8 {
  require channel <= strongest
  claim if shade == strongest { result == channel }

  if strongest == 0 { return u8(min(shade, full_shade)) }  // Black's shades are grays.
  scaled = Int(channel) * min(shade, full_shade) / strongest
  u8(scaled + (255 - scaled) * max(shade - full_shade, 0) / full_shade)
}

// Returns two neighboring shades of the color, whose lightnesses are on either side of `target`.
fn Color.shades_around(self, target: Lightness) -> (Color, Color) {
  claim result.0.lightness() <= target <= result.1.lightness()

  var darker: Shade = 0, lighter: Shade = last_shade
  while lighter - darker > 1 {
    invariant @shade(darker).lightness() <= target <= @shade(lighter).lightness()

    middle = (darker + lighter) / 2
    if @shade(middle).lightness() < target { darker = middle } else { lighter = middle }
  }

  (@shade(darker), @shade(lighter))
}

pub data ColorPair { first: Color, second: Color }
pub ColorPair is Json
pub ColorPair is Ordered  // so that it can be part of a table's key

// How far apart the two are in lightness, rounded down.
pub fn ColorPair.separation(self) -> Separation {
  (@first.lightness() - @second.lightness()).abs() / point
}

// The same two colors, in an order that doesn't depend on which came first.
pub fn ColorPair.sorted(self) -> ColorPair {
  if @first <= @second { self } else { ColorPair { first: @second, second: @first } }
}

pub fn ColorPair.is_black_and_white(self) -> Bool {
  claim result == ([@first, @second].has(black) and [@first, @second].has(white))

  (@first, @second) == (black, white) or (@first, @second) == (white, black)
}

// Moves the two together or apart in lightness. The lighter one stays the lighter.
pub fn ColorPair.separated_by(self, separation: Separation) -> ColorPair {
  claim result.separation() >= separation

  gap = separation * point
  (first, second) = (@first.lightness(), @second.lightness())
  low = lower_end(gap, min(first, second), max(first, second))
  high = low + gap

  // Each is rounded away from the other, so that they never end up too close.
  if first <= second {
    ColorPair { first: @first.shades_around(low).0, second: @second.shades_around(high).1 }
  } else {
    ColorPair { first: @first.shades_around(high).1, second: @second.shades_around(low).0 }
  }
}

// A color that's pushed this close to black or white has little of its hue left.
pub const hue_margin = 10 * point

// Places a gap in lightness, and returns its darker end. It's centered between the two colors,
// unless that would push one into the margin while the other still has room.
fn lower_end(gap: Lightness, darker: Lightness, lighter: Lightness) -> Lightness {
  floor = min(darker, hue_margin)
  ceiling = max(lighter, whitest - hue_margin)
  if gap <= ceiling - floor {
    ((darker + lighter - gap) / 2).clamp(floor, ceiling - gap)
  } else {
    ((floor + ceiling - gap) / 2).clamp(0, whitest - gap)
  }
}
