// Writes an 8-bit grayscale PNG a strip at a time, so that a whole page is never in memory.
import crc
import ./deflate { Compressor }

// The format's limit on a width or a height.
pub type Side = Int where 1 <= it < 1 << 31

pub const signature: [u8] = [0x89, 'P', 'N', 'G', '\r', '\n', 0x1a, '\n']

// Each row is stored as its difference from the row above, in which stems and bar lines vanish.
const up_filter: u8 = 2

pub type Encoder { compressor: Compressor, row_above: List<u8> }

pub fn header(width: Side, height: Side) -> List<u8> {
  var fields = List<u8>()
  fields.put_be32(u32(width))
  fields.put_be32(u32(height))
  fields.extend([8, 0, 0, 0, 0])  // Eight bits of gray, and no interlacing.
  concat([signature, chunk("IHDR", fields)])
}

pub fn Encoder.new(width: Side) -> Encoder {
  // The format takes the row above the picture to be black.
  Encoder { compressor: Compressor(), row_above: List.filled(width, u8(255)) }
}

// Takes whole rows of ink, where 0 is white, and returns the next bytes of the file.
pub fn Encoder.encode(edit self, ink: [u8]) -> List<u8> {
  require ink.size % @row_above.size == 0

  var filtered = List.filled(1 + @row_above.size, up_filter)
  for row in ink.chunks(@row_above.size) {
    subtract(@row_above, row, edit filtered[1..])
    @compressor.add(filtered)
    @row_above.copy_from(row)
  }

  chunk("IDAT", @compressor.drain())
}

// Returns the end of the file.
pub fn Encoder.finish(take self) -> List<u8> {
  chunk("IDAT", @compressor.finish()) + chunk("IEND", [])
}

// Gray is 255 minus ink, so a difference of grays is the opposite difference of inks.
fn subtract(above: [u8], row: [u8], edit differences: [u8]) {
  require above.size == row.size, differences.size == row.size

  for x in 0..row.size { differences[x] = above[x] -% row[x] }
}

fn chunk(name: Str, contents: [u8]) -> List<u8> {
  var output = List<u8>()
  output.put_be32(u32(contents.size))
  output.extend(name)
  output.extend(contents)
  output.put_be32(crc.crc32(0, output[4..]))
  output
}
