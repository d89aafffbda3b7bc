// Lays one paint over many pixels at once, with exactly the results of `Color.over`.

import masks
import ./color { Color }
import ./pixels { Lanes, lanes, packed }

// The paint mustn't be fully clear.
pub inline fn over(paint: Color, below: Lanes) -> Lanes {
  is_opaque = masks.bitmask_x16(k => below[k] < 0xff00_0000) == 0
  if is_opaque { over_opaque(paint, below) } else { over_any(paint, below) }
}

// A pixel is worked on as two halves: red and green, and then blue and alpha.
const halves = 2 * lanes

// Over an opaque pixel the weights add up to 255, so each channel's sum fits in 16 bits.
inline fn over_opaque(paint: Color, below: Lanes) -> Lanes {
  above = split([packed(Color { ..paint, alpha: 255 }); lanes])
  var parts = split(below)
  for k in 0..halves {
    low = mix(above[k] & 255, parts[k] & 255, paint.alpha)
    high = mix(above[k] >> 8, parts[k] >> 8, paint.alpha)
    parts[k] = low | (high << 8)
  }

  var row = below
  for k in 0..lanes { row[k] = u32(parts[2 * k]) | (u32(parts[2 * k + 1]) << 16) }
  row
}

inline fn split(row: Lanes) -> [u16; halves] {
  var parts = [u16(0); halves]
  for k in 0..halves { parts[k] = u16.wrap(row[k / 2] >> (16 * (k % 2))) }
  parts
}

// Taking the high half of (n + 128) * 257 divides n by 255, and rounds to the nearest.
inline fn mix(above: u16, below: u16, alpha: u8) -> u16 {
  require above <= 255, below <= 255

  sum = above * u16(alpha) + 128 + below * u16(255 - alpha)
  u16((u32(sum) * 257) >> 16)
}

// Every number here is whole and below 2^24, so a float holds it exactly. A quotient is below 256,
// and if it isn't whole it's at least 1/65,025 short of that, which is more than a float rounds by.
inline fn over_any(paint: Color, below: Lanes) -> Lanes {
  above_weight = F32(paint.alpha) * 255.0
  rest = F32(255 - paint.alpha)
  var row = below
  for k in 0..lanes {
    below_weight = F32(i32(below[k] >> 24)) * rest
    total = above_weight + below_weight
    half = (total * 0.5).floor()
    red = (F32(paint.red) * above_weight + half + F32(i32(below[k] & 255)) * below_weight) / total
    green = (
      F32(paint.green) * above_weight + half + F32(i32((below[k] >> 8) & 255)) * below_weight
    ) / total
    blue = (F32(paint.blue) * above_weight + half + F32(i32((below[k] >> 16) & 255)) * below_weight)
      / total
    alpha = (total + 127.0) / 255.0
    row[k] = channel(red) | (channel(green) << 8) | (channel(blue) << 16) | (channel(alpha) << 24)
  }

  row
}

inline fn channel(value: F32) -> u32 { u32(value.to_int_clamped(0, 255)) }
