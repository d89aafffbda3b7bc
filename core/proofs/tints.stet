// Why the vector code's shortcuts give exact blends.

part of tints

proof fn only_blend(blend: Color, above: Color, below: Color) {
  require above.alpha > 0, is_blend(blend, above, below)
  claim blend == above.over(below)

  other = above.over(below)
  (top, bottom) = (255 * Int(above.alpha), Int(below.alpha) * (255 - Int(above.alpha)))
  only_nearest(blend.red, other.red, top * above.red + bottom * below.red, top + bottom)
}

proof fn only_nearest(a: Int, b: Int, numerator: Int, denominator: Int) {
  require is_nearest(a, numerator, denominator), is_nearest(b, numerator, denominator)
  claim a == b
}

spec fn low_half(pixel: u32) -> Int { pixel % 65_536 }
spec fn high_half(pixel: u32) -> Int { pixel / 65_536 }

// Whether each byte of one half of a pixel is mixed from those of two others.
spec fn is_mixed(mixed: Int, above: Int, below: Int, alpha: Int) -> Bool {
  is_nearest(mixed % 256, above % 256 * alpha + below % 256 * (255 - alpha), 255)
    and is_nearest(mixed / 256, above / 256 * alpha + below / 256 * (255 - alpha), 255)
}

proof fn halves_make_blend(mixed: u32, solid: u32, below: u32, paint: Color) {
  require unpacked(solid) == Color { ..paint, alpha: 255 }, below >= 0xff00_0000
  require is_mixed(low_half(mixed), low_half(solid), low_half(below), paint.alpha)
  require is_mixed(high_half(mixed), high_half(solid), high_half(below), paint.alpha)
  claim is_blend(unpacked(mixed), paint, unpacked(below))

  channels_in_halves(mixed)
}

proof fn channels_in_halves(pixel: u32) {
  claim unpacked(pixel).red == low_half(pixel) % 256
    and unpacked(pixel).green == low_half(pixel) / 256
    and unpacked(pixel).blue == high_half(pixel) % 256
    and unpacked(pixel).alpha == high_half(pixel) / 256
}

// Whether the share is within half a part of weight / total.
spec fn is_share(share: Int, weight: Int, total: Int) -> Bool {
  255 <= weight <= total <= 255 * 255
    and share <= whole
    and -total <= 2 * (share * total - weight * whole) <= total
}

spec fn is_share_for(share: Int, above_alpha: Int, below_alpha: Int) -> Bool {
  is_share(share, 255 * above_alpha, 255 * above_alpha + below_alpha * (255 - above_alpha))
}

proof fn share_is_enough(mean: Int, above: Int, below: Int, share: Int, weight: Int, total: Int) {
  spec nudge = 128 - 128 * (total % 2)
  spec left = below * whole + (above - below) * share + whole / 2 + nudge - mean * whole

  require 0 <= above <= 255, 0 <= below <= 255, is_share(share, weight, total), 0 <= left < whole

  claim is_nearest(mean, weight * above + (total - weight) * below, total)

  error = share * total - weight * whole
  prove -128 * total <= (above - below) * error <= 128 * total
  prove 0 <= left * total <= (whole - 1) * total
  miss = below * total + (above - below) * weight - mean * total
  prove -total <= 2 * miss < total
}
