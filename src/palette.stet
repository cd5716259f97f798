// A theme's named colors, which its pairs share.
import server/private_rows { Private }
import ./color { Color, ColorPair }

pub type ColorName = Text where 1 <= it.size <= 40

// Volunteers' answers move the colors, but the names are for the designer, who is their owner.
pub data Palette { names: Private<List<ColorName>>, colors: List<Color> }

// Where a pair's two colors are in its palette.
pub data Places { first: Size, second: Size }

pub fn Places.pick(self, colors: [Color]) -> ColorPair {
  ColorPair { first: colors[@first], second: colors[@second] }
}
