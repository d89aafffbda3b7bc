// The inner loops over pixels that lie side by side. They name each channel, since a loop that
// moves or compares whole records isn't vectorized.

import ./color { Color }

pub simd fn copy_reversed(from: [Color], edit to: [Color]) {
  require from.size == to.size

  for i in 0..to.size {
    Color { red, green, blue, alpha } = from[from.size - 1 - i]
    to[i] = Color { red, green, blue, alpha }
  }
}

// Lays paint over each pixel. A drawing is mostly flat, so each stretch of one color is blended
// just once.
pub fn tint(edit pixels: [Color], paint: Color) {
  if paint.alpha == 255 {
    pixels.fill(paint)
    return
  }

  var start = 0
  while start < pixels.size {
    end = skip_color(pixels, start + 1, pixels[start])
    blend = paint.over(pixels[start])
    pixels[start..end].fill(blend)
    start = end
  }
}

// Returns the position of the first pixel from `start` on that isn't this color, or else the size.
pub inline fn skip_color(pixels: [Color], start: Size, color: Color) -> Size {
  require start <= pixels.size

  // Testing one pixel here saves a call in a noisy picture.
  if start == pixels.size or not is_same(pixels[start], color) { return start }
  skip_while(pixels, start, color, true)
}

// Returns the position of the first pixel from `start` on that is this color, or else the size.
pub inline fn find_color(pixels: [Color], start: Size, color: Color) -> Size {
  require start <= pixels.size

  skip_while(pixels, start, color, false)
}

simd fn skip_while(pixels: [Color], start: Size, color: Color, matches: Bool) -> Size {
  require start <= pixels.size

  var at = start
  while at + 16 <= pixels.size {
    var count: u32 = 0
    for k in 0..16 { count += u32(is_same(pixels[at + k], color)) }
    if count != (if matches { 16 } else { 0 }) { break }
    at += 16
  }

  while at < pixels.size and is_same(pixels[at], color) == matches { at += 1 }
  at
}

// This is `==`, as one comparison of 32 bits.
pub inline fn is_same(a: Color, b: Color) -> Bool { packed(a) == packed(b) }

inline fn packed(pixel: Color) -> u32 {
  u32(pixel.red) | (u32(pixel.green) << 8) | (u32(pixel.blue) << 16) | (u32(pixel.alpha) << 24)
}
