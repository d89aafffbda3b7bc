// Generates marks, and the pictures that are stamped.

import random
import symmetry { Color, Point }
import ./palette { black, rose }
import ./setups { Setup }

type Near = Int where -25 <= it <= 25
pub type Small = Int where 0 <= it <= 7
pub type Spot = (Near, Near)
pub type Paint = ink | wash | any_color(Color)

pub type Mark =
  | disk(Spot, Small, Paint)
  | line(Spot, Spot, Small, Paint)
  | stroke(List<Spot>, Small, Paint)
  | fill(Spot, Paint)

pub fn point_at(spot: Spot) -> Point { Point(spot.0, spot.1) }

pub fn Paint.color(self) -> Color {
  match self {
    :ink => black
    :wash => rose
    :any_color(color) => color
  }
}

// Returns a picture's colors. Many are clear or opaque, and many others are equally translucent.
pub fn sticker(size: Size, seed: u64) -> List<Color> {
  var rng = random.new(seed)
  List.filled_by(size, _ => {
    alpha = [0, 0, 128, 128, 255, rng.below(256), rng.below(256)][rng.below(7)]
    Color.hex(u32(rng.below(1 << 24)), u8(alpha))
  })
}

// Returns a stroke that sweeps to and fro over a few rows, or over a few columns, which a turn
// makes into rows. Each sweep may meet the last, lie inside it, or wrap around the repeat.
pub fn sweeps(edit rng: random.Rng, setup: Setup) -> List<Point> {
  is_level = rng.chance(0.7)
  (x, y) = (rng.between(-20, setup.width + 20), rng.between(-3, setup.height + 3))
  List.filled_by(rng.between(2, 6), _ => {
    (long, short) = (rng.between(-setup.width / 2 - 150, setup.width / 2 + 150), rng.between(-2, 2))
    if is_level { Point(x + long, y + short) } else { Point(x + short, y + long) }
  })
}
