// Colors, and how far apart two of them look.
import colors
import json { Json }

pub type Channel = Int where 0 <= it <= 255
pub data Color is Json { red: Channel, green: Channel, blue: Channel }

// A difference between colors, in tenths of a point. Black and white are 100 points apart, and a
// difference of 2 points is just noticeable.
pub type Gap = Int where 0 <= it <= 2000

pub fn rgb(red: Channel, green: Channel, blue: Channel) -> Color { Color { red, green, blue } }

// A style won't take a Text, so this gives Stet's own kind of color, which prints as CSS.
pub fn Color.css(self) -> colors.Color { colors.rgb(u8(@red), u8(@green), u8(@blue)) }

// The distance in Oklab, a space in which equal steps look about equally large.
pub fn gap_between(one: Color, other: Color) -> Gap { one.oklab().gap_to(other.oklab()) }

pub fn Oklab.gap_to(self, other: Oklab) -> Gap {
  (light, red, yellow) =
    (@lightness - other.lightness, @redness - other.redness, @yellowness - other.yellowness)
  ((light * light + red * red + yellow * yellow).sqrt() * 1000.0).round().to_int_clamped(0, 2000)
}

// Writes a gap in points, as in "4.3".
pub fn in_points(gap: Gap) -> Text { "{gap / 10}.{gap % 10}" }

// Lightness is from 0 for black to 1 for white. The others are negative for green and for blue.
pub data Oklab { lightness: F64, redness: F64, yellowness: F64 }

// The matrices are Björn Ottosson's, who defined the space.
pub fn Color.oklab(self) -> Oklab {
  (red, green, blue) = (intensities[@red], intensities[@green], intensities[@blue])
  long = (0.4122214708 * red + 0.5363325363 * green + 0.0514459929 * blue).cbrt()
  medium = (0.2119034982 * red + 0.6806995451 * green + 0.1073969566 * blue).cbrt()
  short = (0.0883024619 * red + 0.2817188376 * green + 0.6299787005 * blue).cbrt()
  Oklab {
    lightness: 0.2104542553 * long + 0.7936177850 * medium - 0.0040720468 * short,
    redness: 1.9779984951 * long - 2.4285922050 * medium + 0.4505937099 * short,
    yellowness: 0.0259040371 * long + 0.7827717662 * medium - 0.8086757660 * short,
  }
}

// How much light each value of an sRGB channel stands for.
const intensities: List<F64> = List.filled_by(256, channel => intensity(F64(channel) / 255.0))

fn intensity(level: F64) -> F64 {
  if level <= 0.04045 { level / 12.92 } else { ((level + 0.055) / 1.055).pow(2.4) }
}
