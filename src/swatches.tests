// How a test reads a trial's three swatches, as a volunteer would.
import ./color { Color, ColorPair }
import ./session { Position }

fn odd_position(shown: [Color]) -> Position {
  if shown[1] == shown[2] { 0 } else if shown[0] == shown[2] { 1 } else { 2 }
}

// The odd swatch's color, and then that of the other two.
pub fn colors(shown: [Color]) -> ColorPair {
  odd = odd_position(shown)
  ColorPair { first: shown[odd], second: shown[(odd + 1) % 3] }
}

pub fn choice(shown: [Color], is_right: Bool) -> Position {
  (odd_position(shown) + if is_right { 0 } else { 1 }) % 3
}
