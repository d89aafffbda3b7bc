// The stored pixels that a mark is about to paint. Each is taken out once, however often it was
// added. That's what keeps a translucent mark even where it lies on a mirror, or overlaps itself or
// one of its copies.

import ./pixel_set { PixelSet, whole_word }
import ./pixels { Range, is_chosen, lanes }

// The most bundles that are listed at once.
const batch = 8

// It's empty between marks, and is kept so that a small mark costs little in a large patch.
pub type Stencil {
  pub readonly size: Size,
  added: PixelSet,

  // The first `count` items are bundles that have been added to, perhaps more than once.
  bundles: List<u32> = [],
  count: Size = 0,

  // The list has every such bundle in this many words at the start. That's all the words, unless it
  // has overflowed. Then the rest are searched as the stencil is emptied.
  listed_words: Size,

  // Every bit is set in this many words at the start.
  full_words: Size = 0,
}
  claim @added.is_for(@size) and @count <= @bundles.size
  claim lists_all(@bundles[..@count], @added, 0, min(@listed_words * 64, @size))
  claim @listed_words == @size.ceil_div(64)
    or (@listed_words < @size.ceil_div(64) and @bundles.size >= batch)
  claim every i in 0..@full_words * 64 { @added.has(i) }

// Whether the bundles have each of the set's pixels from `start` up to `end`.
spec fn lists_all(bundles: [u32], added: PixelSet, start: Int, end: Int) -> Bool {
  every i in start..end {
    if added.has(i) {
      any bundle in bundles { bundle == i / lanes }
    }
  }
}

pub spec fn Stencil.has(self, pixel: Int) -> Bool { 0 <= pixel < @size and @added.has(pixel) }

pub spec fn Stencil.is_empty(self) -> Bool {
  every i in 0..@size { not @has(i) }
}

pub fn Stencil.new(size: Size) -> Stencil {
  claim result.size == size and result.is_empty()

  Stencil { size, added: PixelSet(size), listed_words: size.ceil_div(64) }
}

pub simd fn Stencil.add(edit self, ranges: [Range]) {
  claim @size == old @size
  claim every i in 0..@size { @has(i) == ((old self).has(i) or pixels.covers(ranges, i)) }

  var count = @count
  for range in ranges {
    invariant lists_all(@bundles[..count], @added, 0, min(@listed_words * 64, @size))

    var at: Int = range.start
    end = at + range.size

    // Up to 64 pixels take no branches, since where they end can't be predicted.
    while at < end {
      part = min(end - at, 64)
      @added.add_several(at, part)
      if count + batch > @bundles.size and not make_room(edit @bundles, @size) {
        (@listed_words, count) = (0, 0)
      }

      count = list_bundles(edit @bundles, count, at, part)
      at += 64
    }
  }

  // Once the list has overflowed, every word will be searched, so what's on it would be wasted
  // work.
  @count = if @listed_words == 0 { 0 } else { count }
}

// Adds the bundles that have `size` pixels from `at` on to a list of `count`, and returns its new
// count.
inline fn list_bundles(edit bundles: [u32], count: Size, at: Int, size: Int) -> Size {
  proved require at >= 0, 1 <= size <= 64
  claim count <= result <= bundles.size and bundles[..count] == (old bundles)[..count]
  claim every i in at..at + size {
    any bundle in bundles[..result] { bundle == i / lanes }
  }

  edit listed = bundles[count..count + batch]
  first = u32(at >> 4)
  for k in 0..batch { listed[k] = first + u32(k) }
  end = count + (((at & 15) + size + 15) >> 4)
  prove every i in at..at + size { bundles[..end][count + i / lanes - first] == i / lanes }
  end
}

// Returns false if the list is so long that reading all the bits costs little beside the work so
// far.
fn make_room(edit bundles: List<u32>, pixel_count: Size) -> Bool {
  claim (old bundles).is_prefix_of(bundles) and (result or bundles.size >= batch)

  total = pixel_count / lanes
  if bundles.size >= max(total / 8, min(total, 8192)) + batch { return false }
  bundles.grow_by(bundles.size / 2 + batch, 0)
  true
}

// Whether every pixel has been added. Over a whole mark, this reads each word about once.
pub fn Stencil.is_full(edit self) -> Bool {
  claim @size == old @size and every i in 0..@size { @has(i) == (old self).has(i) }
  claim if result {
    every i in 0..@size { @has(i) }
  }

  while @added.word(@full_words) == whole_word {
    decreases @added.room() - @full_words

    @full_words += 1
  }

  word = @added.word(@full_words)
  @full_words * 64 + (~word).trailing_zeros() == @size
}

// Returns the bundles to take out next. One may come up more than once.
pub inline fn Stencil.listed(self) -> [u32] { @bundles[..@count] }

pub spec fn Stencil.unlisted_words(self) -> Int { @size.ceil_div(64) - @listed_words }

// Removes a bundle's pixels, and returns which of them were there.
pub inline fn Stencil.take_bundle(edit self, bundle: u32) -> u16 {
  claim @size == old @size and @listed() == (old self).listed()
  claim @unlisted_words() == (old self).unlisted_words()
  claim every i in 0..@size { @has(i) == ((old self).has(i) and i / lanes != bundle) }
  claim every i in 0..@size {
    is_chosen(result, i - bundle * lanes) == ((old self).has(i) and i / lanes == bundle)
  }

  @full_words = 0
  @added.take_bundle(bundle)
}

pub spec fn Stencil.has_none_in(self, bundles: [u32]) -> Bool {
  every i in 0..@size {
    not @has(i) or every bundle in bundles { bundle != i / lanes }
  }
}

// Replaces the listed bundles, once they've been taken out, with some that the list had no room
// for. It returns false if there are no more.
pub inline fn Stencil.list_more(edit self) -> Bool {
  proved require @has_none_in(@listed())
  claim @size == old @size and every i in 0..@size { @has(i) == (old self).has(i) }
  claim if result { 0 <= @unlisted_words() < (old self).unlisted_words() } else { @is_empty() }

  var count: Size = 0, word = @listed_words
  while word < @size.ceil_div(64) and count + 4 <= @bundles.size {
    count = list_word(edit @bundles, count, @added, word)
    word += 1
  }

  has_more = word > @listed_words
  (@count, @listed_words) = (count, word)
  has_more
}

// Adds those of a word's bundles that have a pixel in the set to a list of `count`, and returns its
// new count.
inline fn list_word(edit bundles: [u32], count: Size, added: PixelSet, at: Size) -> Size {
  proved require count + 4 <= bundles.size
  claim count <= result <= bundles.size and bundles[..count] == (old bundles)[..count]
  claim lists_all(bundles[..result], added, at * 64, at * 64 + 64)

  word = added.word(at)
  if word == 0 { return count }
  var end = count
  for k in 0..4 {
    invariant lists_all(bundles[..end], added, at * 64, at * 64 + k * lanes)

    bundles[end] = u32(at * 4 + k)
    is_used = u16.wrap(word >> (16 * k)) != 0
    end += Int(is_used)
  }

  end
}
