// Reads the pixels of a PNG such as a canvas writes, since this copy of Stet has no library for it.
import codec
import gzip

pub type Bitmap { pub readonly width: Int, rows: List<List<u8>> }

const pixel_bytes = 4

pub fn Bitmap.new(png: [u8]) -> Bitmap {
  // It has 8 bits each of red, green, blue and alpha, and isn't interlaced.
  expect png[24..29] == [8, 6, 0, 0, 0]

  var packed = List<u8>(), at = 8
  while at < png.size {
    size = number_at(png, at)
    if png[at + 4..].starts_with("IDAT") { packed.extend(png[at + 8..at + 8 + size]) }
    at += size + 12
  }

  width = number_at(png, 16)
  var rows = List<List<u8>>()
  for line in gzip.decompress(packed, format: :zlib).chunks(1 + width * pixel_bytes) {
    rows.push(unfiltered(line, rows.last() else []))
  }

  Bitmap { width, rows }
}

// Such as "#c02a1d".
pub fn Bitmap.color_at(self, x: Int, y: Int) -> Text { "#{codec.hex(@channels_at(x, y))}" }

// A letter's thin strokes may only cover most of a pixel, depending on the font.
pub fn Bitmap.is_inked(self, x: Int, y: Int, color: Str) -> Bool {
  ink = codec.from_hex(color[1..]) else panic("a color is in hex")
  [0, 1, 2].all(i => (Int(@channels_at(x, y)[i]) - ink[i]).abs() < 40)
}

fn Bitmap.channels_at(self, x: Int, y: Int) -> [u8] { @rows[y][x * pixel_bytes..][..3] }

fn number_at(png: [u8], at: Int) -> Int { Int(png.be32(at) else panic("the PNG is cut short")) }

// A line's first byte says how to guess each of the others, which are differences from that guess.
fn unfiltered(line: [u8], above: [u8]) -> List<u8> {
  var row = List<u8>()
  for i, difference in line[1..] {
    left: Int = row.get(i - pixel_bytes) else 0
    up: Int = above.get(i) else 0
    corner: Int = above.get(i - pixel_bytes) else 0
    guess = match line[0] {
      0 => 0
      1 => left
      2 => up
      3 => (left + up) / 2
      4 => [left, up, corner].min_by(near => (left + up - corner - near).abs())
        else panic("there are three")
      else => panic("a PNG has five filters")
    }

    row.push(u8.wrap(guess + difference))
  }

  row
}
