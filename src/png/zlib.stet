// The compression inside a PNG file (RFC 1950 and 1951). This file has what both directions share.
import cursor/low_bits

part deflate, inflate

const end_of_block = 256
const first_length_symbol = 257
const literal_symbols = 286
const distance_symbols = 30
const max_code_length = 15

// The order in which a block lists the lengths of the code that its other codes are written in.
const length_code_order: [u8; 19] = [
  16, 17, 18, 0, 8, 7, 9, 6, 10, 5, 11, 4, 12, 3, 13, 2, 14, 1, 15,
]

// A symbol for a match's length or distance stands for `base` plus the extra bits that follow it.
data Span { base: Int, extra_bits: Int }

fn length_span(index: Int) -> Span {
  if index < 8 { return Span { base: index + 3, extra_bits: 0 } }
  if index == 28 { return Span { base: 258, extra_bits: 0 } }
  extra_bits = index / 4 - 1
  Span { base: ((4 + index % 4) << extra_bits) + 3, extra_bits }
}

fn distance_span(index: Int) -> Span {
  if index < 4 { return Span { base: index + 1, extra_bits: 0 } }
  extra_bits = index / 2 - 1
  Span { base: ((2 + index % 2) << extra_bits) + 1, extra_bits }
}

const length_spans: List<Span> = List.filled_by(literal_symbols - first_length_symbol, length_span)
const distance_spans: List<Span> = List.filled_by(distance_symbols, distance_span)

// Returns each symbol's Huffman code with its first bit lowest, or none if the lengths ask for
// more codes than there are. A symbol whose length is 0 is unused.
fn codes_for(lengths: [u8]) -> List<u16>? {
  var codes = List.filled(lengths.size, u16(0)), next = 0
  for length in 1..=max_code_length {
    for symbol in 0..lengths.size {
      if lengths[symbol] != length { continue }
      if next >= 1 << length { return none }
      codes[symbol] = u16(next).reverse_bits() >> (16 - length)
      next += 1
    }

    next *= 2
  }

  codes
}

simd fn adler32(bytes: [u8]) -> u32 {
  modulus = 65_521

  var sum = 1, sum_of_sums = 0
  for chunk in bytes.chunks(4096) {
    // Neither total can overflow in a chunk of this size, and `+%` lets the loop be vectorized.
    var plain: u32 = 0, weighted: u32 = 0
    for at, byte in chunk {
      plain = plain +% u32(byte)
      weighted = weighted +% u32(byte) *% u32.wrap(chunk.size - at)
    }

    sum_of_sums = (sum_of_sums + sum * chunk.size + weighted) % modulus
    sum = (sum + plain) % modulus
  }

  u32((sum_of_sums << 16) | sum)
}
