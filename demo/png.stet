// Writes a PNG file, with no compression.

import crc
import symmetry { Color }

const max_block = 0xffff

pub fn encode(pixels: [Color], width: Size) -> List<u8> {
  require width > 0, pixels.size > 0, pixels.size % width == 0

  var header = List<u8>()
  header.put_be32(u32(width))
  header.put_be32(u32(pixels.size / width))
  header.extend([8, 6, 0, 0, 0])  // Eight bits for each of red, green, blue and alpha.

  var rows = List<u8>()
  for row in pixels.chunks(width) {
    rows.push(0)  // The row isn't filtered.
    for pixel in row {
      rows.extend([pixel.red, pixel.green, pixel.blue, pixel.alpha])
    }
  }

  var file: List<u8> = [0x89, 'P', 'N', 'G', '\r', '\n', 0x1a, '\n']
  add_chunk(edit file, "IHDR", header)
  add_chunk(edit file, "IDAT", zlib_stored(rows))
  add_chunk(edit file, "IEND", [])
  file
}

fn add_chunk(edit file: List<u8>, kind: [u8], body: [u8]) {
  file.put_be32(u32(body.size))
  file.extend(kind)
  file.extend(body)
  file.put_be32(crc.crc32(crc.crc32(0, kind), body))
}

fn zlib_stored(bytes: [u8]) -> List<u8> {
  var out: List<u8> = [0x78, 0x01]
  for start in 0..bytes.size by max_block {
    end = min(start + max_block, bytes.size)
    out.push(u8(end == bytes.size))
    out.put_le16(u16(end - start))
    out.put_le16(~u16(end - start))
    out.extend(bytes[start..end])
  }

  out.put_be32(adler32(bytes))
  out
}

fn adler32(bytes: [u8]) -> u32 {
  var low: u32 = 1, high: u32 = 0
  for byte in bytes {
    low = (low + byte) % 65_521
    high = (high + low) % 65_521
  }

  (high << 16) | low
}

expect adler32("Wikipedia") == 0x11e6_0398
