// Says which pixels a fill has to reach, on the endless sheet. It's only for claims.

import ./color { Color }
import ./folding { Folding }
import ./moves { Move }
import ./patch { index_for }
import ./proofs/divisors
import ./tiling as tilings { Chain, Spot, Tiling, spot }

part proofs/region

// The region around `start`, in a pattern that has these stored colors.
pub spec data Region { folding: Folding, colors: List<Color>, start: Spot }

pub spec fn Region.shows(self, pixel: Spot) -> Bool { @folding.has(pixel.x, pixel.y) }
pub spec fn Region.index(self, pixel: Spot) -> Int { index_for(@folding.patch.group, pixel) }
pub spec fn Region.color(self) -> Color? { @colors.get(@index(@start)) }

// Whether a pixel is on the sheet, and has the region's color.
pub spec fn Region.is_open(self, pixel: Spot) -> Bool {
  @shows(pixel) and @colors.get(@index(pixel)) == @color()
}

pub spec fn are_neighbors(a: Spot, b: Spot) -> Bool { (a.x - b.x).abs() + (a.y - b.y).abs() == 1 }

// Whether the path goes from the start to a pixel, from neighbor to neighbor of the region's color.
pub spec fn Region.is_path(self, path: Chain, to: Spot) -> Bool {
  pixels = path.pixels
  pixels.size > 0
    and pixels[0] == @start
    and pixels[pixels.size - 1] == to
    and (every pixel in pixels { @is_open(pixel) })
    and every i in 1..pixels.size { are_neighbors(pixels[i - 1], pixels[i]) }
}

// Whether some pixel of the region is stored at this index.
pub spec fn Region.has(self, index: Int) -> Bool {
  opaque

  any path: Chain, pixel: Spot { @is_path(path, pixel) and @index(pixel) == index }
}
