// The classic symmetries that fit a square grid, by name.

import ./moves { Layout, Move, Symmetry, half, zero }

// The wallpapers have their crystallographic names, the borders have Conway's, and a medallion is
// cyclic (c) or has mirrors (d). The five other wallpapers have turns of a third or a sixth.
pub table Preset | layout: Layout {
  p1             | :wallpaper
  p2             | :wallpaper
  pm             | :wallpaper
  pg             | :wallpaper
  cm             | :wallpaper
  pmm            | :wallpaper
  pmg            | :wallpaper
  pgg            | :wallpaper
  cmm            | :wallpaper
  p4             | :wallpaper
  p4m            | :wallpaper
  p4g            | :wallpaper
  hop            | :border
  step           | :border
  sidle          | :border
  jump           | :border
  spinning_hop   | :border
  spinning_sidle | :border
  spinning_jump  | :border
  c1             | :medallion
  c2             | :medallion
  c4             | :medallion
  d1             | :medallion
  d2             | :medallion
  d4             | :medallion
}

pub fn Preset.symmetry(self) -> Symmetry {
  Symmetry(@layout, @moves()) catch _ { panic("a preset's moves suit its layout") }
}

fn Preset.moves(self) -> List<Move> {
  match self {
    :p1 | :hop | :c1 => []
    :p2 | :spinning_hop | :c2 => [:half_turn]
    :pm | :sidle | :d1 => [:mirror(:vertical)]
    :jump => [:mirror(:horizontal)]
    :pg | :step => [:glide(:horizontal, half, zero)]
    :cm => [:mirror(:vertical), :slide(half, half)]
    :pmm | :spinning_jump | :d2 => [:mirror(:vertical), :mirror(:horizontal)]
    :pmg | :spinning_sidle => [:mirror(:vertical), :glide(:horizontal, half, zero)]
    :pgg => [:half_turn, :glide(:vertical, half, half)]
    :cmm => [:mirror(:vertical), :mirror(:horizontal), :slide(half, half)]
    :p4 | :c4 => [:quarter_turn]
    :p4m | :d4 => [:quarter_turn, :mirror(:vertical)]
    :p4g => [:quarter_turn, :glide(:vertical, half, half)]
  }
}
