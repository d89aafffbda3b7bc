// Lays one paint over many pixels at once, with exactly the results of `Color.over`.

import masks
import cpu/simd
import ./color { Color, is_blend, is_nearest }
import ./pixels { Lanes, lanes, packed, unpacked }

part proofs/tints

pub inline fn over(paint: Color, below: Lanes) -> Lanes {
  proved require paint.alpha > 0
  claim every k in 0..lanes { unpacked(result[k]) == paint.over(unpacked(below[k])) }

  is_opaque = masks.bitmask_x16(k => below[k] < 0xff00_0000) == 0
  row = if is_opaque { over_opaque(paint, below) } else { over_any(paint, below) }
  prove every k in 0..lanes { unpacked(row[k]) == paint.over(unpacked(below[k])) } by {
    only_blend(unpacked(row[k]), paint, unpacked(below[k]))
  }

  row
}

// A pixel is worked on as two halves: red and green, and then blue and alpha.
const halves = 2 * lanes

// Over an opaque pixel the weights add up to 255, so each channel's sum fits in 16 bits.
inline fn over_opaque(paint: Color, below: Lanes) -> Lanes {
  proved require every k in 0..lanes { below[k] >= 0xff00_0000 }
  claim every k in 0..lanes { is_blend(unpacked(result[k]), paint, unpacked(below[k])) }

  solid = packed(Color { ..paint, alpha: 255 })
  above = split([solid; lanes])
  var parts = split(below)
  spec beneath = parts
  for k in 0..halves {
    invariant every i in 0..k { is_mixed(parts[i], above[i], beneath[i], paint.alpha) }

    parts[k] = mix_pair(above[k], parts[k], paint.alpha)
  }

  row = rejoin(parts)
  prove every k in 0..lanes { is_blend(unpacked(row[k]), paint, unpacked(below[k])) } by {
    halves_make_blend(row[k], solid, below[k], paint)
  }

  row
}

inline fn split(row: Lanes) -> [u16; halves] {
  claim every k in 0..lanes {
    result[2 * k] == low_half(row[k]) and result[2 * k + 1] == high_half(row[k])
  }

  var parts = [u16(0); halves]
  for k in 0..halves { parts[k] = u16.wrap(row[k / 2] >> (16 * (k % 2))) }

  parts
}

inline fn rejoin(parts: [u16; halves]) -> Lanes {
  claim every k in 0..lanes {
    low_half(result[k]) == parts[2 * k] and high_half(result[k]) == parts[2 * k + 1]
  }

  var row = [u32(0); lanes]
  for k in 0..lanes { row[k] = u32(parts[2 * k]) | (u32(parts[2 * k + 1]) << 16) }
  row
}

inline fn mix_pair(above: u16, below: u16, alpha: u8) -> u16 {
  claim is_mixed(result, above, below, alpha)

  low = mix(above & 255, below & 255, alpha)
  high = mix(above >> 8, below >> 8, alpha)
  low | (high << 8)
}

// Taking the high half of (n + 128) * 257 divides n by 255, and rounds to the nearest.
inline fn mix(above: u16, below: u16, alpha: u8) -> u16 {
  require above <= 255, below <= 255
  claim result <= 255
  claim is_nearest(result, above * alpha + below * (255 - alpha), 255)

  sum = above * u16(alpha) + 128 + below * u16(255 - alpha)
  u16((u32(sum) * 257) >> 16)
}

// The paint's share of a pixel is counted in this many parts.
const whole = 1 << 24

// Vectors can't divide whole numbers, so the share is looked up, at 256 times the paint's alpha
// plus the pixel's. A mark reads just one kilobyte of this.
type Shares { all: [u32; 256 * 256] }
  claim every at in 256..256 * 256 { is_share_for(@all[at], at / 256, at % 256) }

const shares = Shares()

fn Shares.new() -> Shares {
  var all = [u32(0); 256 * 256]
  for at in 256..256 * 256 { all[at] = share_for(u8(at / 256), u8(at % 256)) }

  Shares { all }
}

fn share_for(above: u8, below: u8) -> u32 {
  require above > 0
  claim is_share_for(result, above, below)

  weight = 255 * Int(above)
  total = weight + Int(below) * (255 - above)
  u32((2 * weight * whole + total) / (2 * total))
}

inline fn over_any(paint: Color, below: Lanes) -> Lanes {
  proved require paint.alpha > 0
  claim every k in 0..lanes { is_blend(unpacked(result[k]), paint, unpacked(below[k])) }

  simd.enable_gathers()
  var row = below
  for k in 0..lanes { row[k] = over_one(paint, below[k]) }

  row
}

inline fn over_one(paint: Color, below: u32) -> u32 {
  proved require paint.alpha > 0
  claim is_blend(unpacked(result), paint, unpacked(below))

  total = u32(paint.alpha) * 255 + (below >> 24) * u32(255 - paint.alpha)
  share = shares.all[u32(paint.alpha) * 256 + (below >> 24)]
  prove is_share_for(share, paint.alpha, below >> 24)

  red = weighted_mean(paint.red, below & 255, share, total)
  green = weighted_mean(paint.green, (below >> 8) & 255, share, total)
  blue = weighted_mean(paint.blue, (below >> 16) & 255, share, total)
  joined(red, green, blue, ((total + 128) * 257) >> 16)
}

// The share's error moves the mean by at most 128 parts, and exact means are over 256 parts apart.
// Only an even total can give a mean that ends in a half, which is nudged so that it rounds up.
inline fn weighted_mean(above: u8, below: u32, share: u32, total: u32) -> u32 {
  proved require below <= 255 and share <= whole
  claim result <= 255
  claim every weight in 0..=total {
    if is_share(share, weight, total) {
      is_nearest(result, weight * above + (total - weight) * below, total)
    }
  }

  rounding = whole / 2 + 128 - 128 * (total & 1)
  sum = (below <<% 24) +% (u32(above) -% below) *% share +% rounding
  prove sum == below * whole + (Int(above) - below) * share + rounding
  prove every weight in 0..=total {
    if is_share(share, weight, total) {
      is_nearest(sum >> 24, weight * above + (total - weight) * below, total)
    }
  } by {
    share_is_enough(sum >> 24, above, below, share, weight, total)
  }

  sum >> 24
}

inline fn joined(red: u32, green: u32, blue: u32, alpha: u32) -> u32 {
  proved require red <= 255, green <= 255, blue <= 255, alpha <= 255
  claim unpacked(result)
    == Color { red: u8(red), green: u8(green), blue: u8(blue), alpha: u8(alpha) }

  red | (green <<% 8) | (blue <<% 16) | (alpha <<% 24)
}
