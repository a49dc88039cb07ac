// Writes a zlib stream (RFC 1950 and 1951) of one block, with the fixed codes.
//
// The only repeats that it looks for are runs of one byte. A page is nearly all runs, so that's
// enough, and both the codes and the checksum take a whole run at a time.
import cursor/low_bits

const adler_modulus = 65521
const shortest_copy = 3
const longest_copy = 258
const end_of_block = 256

// Bits in the order that they're written, lowest first.
data Code { bits: u32, size: u8 }

fn fixed_code(symbol: Int) -> Code {
  (code, size) = match symbol {
    0..=143 => (0x30 + symbol, 8)
    144..=255 => (0x190 + symbol - 144, 9)
    256..=279 => (symbol - 256, 7)
    else => (0xc0 + symbol - 280, 8)
  }

  Code { bits: u32(code).reverse_bits() >> (32 - size), size: u8(size) }
}

// The whole instruction to repeat the last byte: a length symbol, its extra bits, and the five zero
// bits that stand for a distance of 1.
fn copy_code(length: Int) -> Code {
  excess = length - shortest_copy
  extra_size = if length == longest_copy { 0 } else { max(excess.bit_width() - 3, 0) }
  symbol = if length == longest_copy { 285 } else { 257 + 4 * extra_size + (excess >> extra_size) }
  code = fixed_code(symbol)
  extra = u32(excess % (1 << extra_size))
  Code { bits: code.bits | (extra << code.size), size: code.size + u8(extra_size) + 5 }
}

const literal_codes: List<Code> = List.filled_by(256, byte => fixed_code(byte))
const copy_codes: List<Code> = List.filled_by(256, excess => copy_code(shortest_copy + excess))

pub type Compressor {
  output: List<u8>,
  pending: u64 = 0,
  pending_bits: Int = 0,
  byte_sum: Int = 1,  // The two halves of the Adler-32 checksum.
  sum_of_sums: Int = 0,
}

pub fn Compressor.new() -> Compressor {
  var compressor = Compressor { output: [0x78, 0x01] }
  compressor.put(Code { bits: 0b011, size: 3 })  // This is the last block, and has fixed codes.
  compressor
}

inline fn Compressor.put(edit self, code: Code) {
  low_bits.append(edit @output, edit @pending, edit @pending_bits, code.bits, code.size)
}

pub fn Compressor.add(edit self, bytes: [u8]) {
  // Within a piece of this size the sums fit in 48 bits, so they're only reduced at its end.
  for piece in bytes.chunks(1 << 20) {
    var start = 0
    while start < piece.size {
      end = end_of_run(piece, start)
      @add_run(piece[start], end - start)
      start = end
    }

    @sum_of_sums %= adler_modulus
    @byte_sum %= adler_modulus
  }
}

// Compares eight bytes at a time.
inline fn end_of_run(bytes: [u8], start: Int) -> Int {
  pattern = u64(bytes[start]) * 0x0101_0101_0101_0101
  var end = start + 1
  while end <= bytes.size - 8 {
    difference = bytes.load_le64(end) ^ pattern
    if difference != 0 { return end + difference.trailing_zeros() / 8 }
    end += 8
  }

  while end < bytes.size and bytes[end] == bytes[start] { end += 1 }
  end
}

inline fn Compressor.add_run(edit self, byte: u8, length: Int) {
  @sum_of_sums += length * @byte_sum + Int(byte) * (length * (length + 1) / 2)
  @byte_sum += length * byte

  @put(literal_codes[byte])
  var left = length - 1
  while left >= shortest_copy {
    copied = min(left, longest_copy)
    @put(copy_codes[copied - shortest_copy])
    left -= copied
  }

  for _ in 0..left { @put(literal_codes[byte]) }
}

// Hands over the part of the stream that's ready.
pub fn Compressor.drain(edit self) -> List<u8> { replace(edit @output, List<u8>()) }

// Returns the rest of the stream.
pub fn Compressor.finish(take self) -> List<u8> {
  @put(fixed_code(end_of_block))
  low_bits.pad(edit @output, edit @pending, edit @pending_bits)
  @output.put_be16(u16(@sum_of_sums))
  @output.put_be16(u16(@byte_sum))
  @output
}
