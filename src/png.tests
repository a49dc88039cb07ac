// A plain decoder, written from the RFCs' tables, reads back what the encoder writes.
import cursor/low_bits

const length_bases = [
  3, 4, 5, 6, 7, 8, 9, 10, 11, 13, 15, 17, 19, 23, 27, 31, 35, 43, 51, 59, 67, 83, 99, 115, 131,
  163, 195, 227, 258,
]

const length_extras = [
  0, 0, 0, 0, 0, 0, 0, 0, 1, 1, 1, 1, 2, 2, 2, 2, 3, 3, 3, 3, 4, 4, 4, 4, 5, 5, 5, 5, 0,
]

fn read_symbol(edit bits: low_bits.Reader) -> Int {
  var code = 0
  for _ in 0..7 { code = 2 * code + bits.unsigned(1) }
  if code < 24 { return 256 + code }
  code = 2 * code + bits.unsigned(1)
  if code < 192 { return code - 48 }
  if code < 200 { return 280 + code - 192 }
  2 * code + bits.unsigned(1) - 400 + 144
}

fn inflate(stream: [u8]) -> List<u8> {
  var bits = low_bits.reader(stream[2..]), output = List<u8>()
  expect bits.unsigned(3) == 3
  loop {
    symbol = read_symbol(edit bits)
    if symbol == 256 { break }
    if symbol < 256 {
      output.push(u8(symbol))
    } else {
      length = length_bases[symbol - 257] + bits.unsigned(length_extras[symbol - 257])
      expect bits.unsigned(5) == 0
      output.grow_by(length, output[output.size - 1])
    }
  }

  var a = 1, b = 0
  for byte in output {
    a = (a + byte) % 65521
    b = (b + a) % 65521
  }

  expect stream.be32(stream.size - 4) == u32(b * 65536 + a)
  output
}

// Returns the picture's rows of grays, one after another.
pub fn decode_grays(file: [u8]) -> List<u8> {
  (width, height) = (Int(file.load_be32(16)), Int(file.load_be32(20)))
  var at = 8, stream = List<u8>()
  while at < file.size {
    end = at + 8 + file.load_be32(at)
    expect file.be32(end) == crc.crc32(0, file[at + 4..end])
    if file[at + 4..].starts_with("IDAT") { stream.extend(file[at + 8..end]) }
    at = end + 4
  }

  var grays = List<u8>(), row = List.filled(width, u8(0))
  filtered = inflate(stream)
  for line in filtered.chunks(width + 1) {
    expect line[0] == 2
    for x in 0..width { row[x] = row[x] +% line[x + 1] }
    grays.extend(row)
  }

  expect grays.size == width * height
  grays
}

// Writes the row twice and then backward, in two strips.
fn expect_round_trip(row: [u8]) {
  strips = [row.repeat(2), row.reversed()]
  var encoder = Encoder(row.size), file = header(row.size, 3)
  for strip in strips { file.append(encoder.encode(strip)) }
  file.append(encoder.finish())
  expect file.be32(16) == u32(row.size)
  expect decode_grays(file) == strips.flatten().map(ink => 255 - ink)
}

test "any runs of ink read back as their grays" (first: u8, runs: List<(u8, u8)>) {
  var row: List<u8> = [first]
  for (ink, length) in runs { row.grow_by(length, ink) }
  expect_round_trip(row)
}

test "a run of every length up to two whole copies reads back" {
  for length in 1..=520 { expect_round_trip(List.filled(length, u8(length % 256))) }
}
