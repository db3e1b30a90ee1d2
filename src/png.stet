// Just enough of PNG to put shaded areas inside an SVG file.
import crc

const signature: [u8; 8] = [0x89, 'P', 'N', 'G', 13, 10, 26, 10]
const largest_block = 65_535

// `rgba` has four bytes for each pixel, row by row from the top.
pub fn encode(width: Size, height: Size, rgba: [u8]) -> List<u8> {
  require width > 0 and height > 0 and rgba.size == 4 * width * height

  var header = List<u8>()
  header.put_be32(u32(width))
  header.put_be32(u32(height))
  header.extend([8, 6, 0, 0, 0])  // Eight bits each of red, green, blue and alpha.

  var rows = List<u8>()
  for row in rgba.chunks(4 * width) {
    rows.push(0)  // The row has no filter.
    rows.extend(row)
  }

  concat([signature, chunk("IHDR", header), chunk("IDAT", zlib_stored(rows)), chunk("IEND", [])])
}

fn chunk(kind: Str, body: [u8]) -> List<u8> {
  var out = List<u8>()
  out.put_be32(u32(body.size))
  out.extend(kind)
  out.extend(body)
  out.put_be32(crc.crc32(0, out[4..]))
  out
}

// A zlib stream whose blocks aren't compressed.
fn zlib_stored(bytes: [u8]) -> List<u8> {
  var out: List<u8> = [0x78, 0x01], left = bytes.size
  for block in bytes.chunks(largest_block) {
    left -= block.size
    out.push(if left == 0 { 1 } else { 0 })
    out.put_le16(u16(block.size))
    out.put_le16(~u16(block.size))
    out.extend(block)
  }

  out.put_be32(adler32(bytes))
  out
}

fn adler32(bytes: [u8]) -> u32 {
  var low: u32 = 1, high: u32 = 0
  for byte in bytes {
    low = (low + byte) % 65_521
    high = (high + low) % 65_521
  }

  (high << 16) | low
}

expect adler32("Wikipedia") == 0x11e60398
expect chunk("IEND", []) == [0, 0, 0, 0, 'I', 'E', 'N', 'D', 0xae, 0x42, 0x60, 0x82]

test "only the last block of a long stream is marked as last" {
  stream = zlib_stored(List.filled(largest_block + 1, u8(7)))
  expect stream[2..7] == [0, 0xff, 0xff, 0, 0]
  expect stream[7 + largest_block..stream.size - 4] == [1, 1, 0, 0xfe, 0xff, 7]
}
