// Colors, and laying a translucent one over another.

// An alpha of 255 is opaque. The other channels aren't multiplied by it, as in a PNG file.
pub data Color { red: u8, green: u8, blue: u8, alpha: u8 = 255 }

pub const clear = Color { red: 0, green: 0, blue: 0, alpha: 0 }

// Makes a color from a number such as 0xe63946.
pub fn Color.hex(rgb: u32, alpha: u8 = 255) -> Color {
  require rgb <= 0xff_ffff

  Color { red: u8(rgb >> 16), green: u8.wrap(rgb >> 8), blue: u8.wrap(rgb), alpha }
}

// Returns what's seen when this color is laid over another ("source over"). Each channel is rounded
// to the nearest value, and a half is rounded up.
pub fn Color.over(self, below: Color) -> Color {
  claim if @alpha > 0 { is_blend(result, self, below) }
  claim if @alpha == 255 { result == self }
  claim if @alpha == 0 { result == below }

  // Paint never makes a hole, or a color that's outside the two that were mixed.
  claim result.alpha >= max(@alpha, below.alpha)
  claim is_between(result.red, @red, below.red)
    and is_between(result.green, @green, below.green)
    and is_between(result.blue, @blue, below.blue)

  if @alpha == 0 { return below }
  above_weight = u32(@alpha) * 255
  below_weight = u32(below.alpha) * (255 - u32(@alpha))
  Color {
    red: mix(@red, above_weight, below.red, below_weight),
    green: mix(@green, above_weight, below.green, below_weight),
    blue: mix(@blue, above_weight, below.blue, below_weight),
    alpha: u8((above_weight + below_weight + 127) / 255),
  }
}

// The textbook's rule, in exact fractions. Of 255 * 255 parts, the color above takes its share, and
// the one below takes its share of the rest. Only one color meets it, unless both are clear.
pub spec fn is_blend(blend: Color, above: Color, below: Color) -> Bool {
  top = 255 * Int(above.alpha)
  bottom = Int(below.alpha) * (255 - Int(above.alpha))
  is_nearest(blend.alpha, top + bottom, 255)
    and is_nearest(blend.red, top * above.red + bottom * below.red, top + bottom)
    and is_nearest(blend.green, top * above.green + bottom * below.green, top + bottom)
    and is_nearest(blend.blue, top * above.blue + bottom * below.blue, top + bottom)
}

// Whether the fraction is from value - 1/2 up to value + 1/2.
pub spec fn is_nearest(value: Int, numerator: Int, denominator: Int) -> Bool {
  (2 * value - 1) * denominator <= 2 * numerator < (2 * value + 1) * denominator
}

// Whether each pixel is as it was before, or has had the paint laid over it just once.
pub spec fn is_painted_at_most_once(after: [Color], before: [Color], paint: Color) -> Bool {
  after.size == before.size
    and every i in 0..after.size { after[i] == before[i] or after[i] == paint.over(before[i]) }
}

spec fn is_between(value: u8, a: u8, b: u8) -> Bool { min(a, b) <= value <= max(a, b) }

fn mix(a: u8, a_weight: u32, b: u8, b_weight: u32) -> u8 {
  require 0 < a_weight <= 255 * 255, b_weight <= 255 * 255
  claim is_nearest(result, a_weight * a + b_weight * b, a_weight + b_weight)
  claim is_between(result, a, b)
  claim if b_weight == 0 { result == a }

  total = a_weight + b_weight
  u8((u32(a) * a_weight + u32(b) * b_weight + total / 2) / total)
}
