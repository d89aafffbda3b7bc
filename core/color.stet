// Colors, and laying a translucent one over another.

// An alpha of 255 is opaque. The other channels aren't multiplied by it, as in a PNG file.
pub data Color { red: u8, green: u8, blue: u8, alpha: u8 = 255 }

pub const clear = Color { red: 0, green: 0, blue: 0, alpha: 0 }

// Makes a color from a number such as 0xe63946.
pub fn Color.hex(rgb: u32, alpha: u8 = 255) -> Color {
  require rgb <= 0xff_ffff

  Color { red: u8(rgb >> 16), green: u8.wrap(rgb >> 8), blue: u8.wrap(rgb), alpha }
}

// Returns what's seen when this color is laid over another ("source over"). Each channel is rounded
// to the nearest value.
pub fn Color.over(self, below: Color) -> Color {
  claim if @alpha == 255 { result == self }
  claim if @alpha == 0 { result == below }

  // Paint never makes a hole, or a color that's outside the two that were mixed.
  claim result.alpha >= max(@alpha, below.alpha)
  claim is_between(result.red, @red, below.red)
    and is_between(result.green, @green, below.green)
    and is_between(result.blue, @blue, below.blue)

  if @alpha == 0 { return below }
  above_weight = u32(@alpha) * 255
  below_weight = u32(below.alpha) * (255 - u32(@alpha))
  Color {
    red: mix(@red, above_weight, below.red, below_weight),
    green: mix(@green, above_weight, below.green, below_weight),
    blue: mix(@blue, above_weight, below.blue, below_weight),
    alpha: u8((above_weight + below_weight + 127) / 255),
  }
}

spec fn is_between(value: u8, a: u8, b: u8) -> Bool { min(a, b) <= value <= max(a, b) }

fn mix(a: u8, a_weight: u32, b: u8, b_weight: u32) -> u8 {
  require 0 < a_weight <= 255 * 255, b_weight <= 255 * 255
  claim is_between(result, a, b)
  claim if b_weight == 0 { result == a }

  total = a_weight + b_weight
  u8((u32(a) * a_weight + u32(b) * b_weight + total / 2) / total)
}
