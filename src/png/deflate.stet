// A quick compressor for filtered picture rows. It finds only runs of one byte, which is most of
// what a filter leaves to find, and writes a single block with a Huffman code made to fit.
part of zlib

const min_run = 4
const max_run = 258

pub fn deflate(bytes: [u8]) -> List<u8> {
  var counts = [0; literal_symbols]
  counts[end_of_block] = 1
  for_each_token(bytes, (symbol, _, _) => { counts[symbol] += 1 })
  lengths = code_lengths(counts)
  codes = codes_for(lengths) else panic("Huffman's method gives a valid code")

  var out = low_bits.Writer.append_to([0x78, 0x01])
  put_block_header(edit out, lengths)
  for_each_token(bytes, (symbol, tail, tail_bits) => {
    length = Int(lengths[symbol])
    out.put(Int(codes[symbol]) | (tail << length), length + tail_bits)
  })

  out.put(codes[end_of_block], lengths[end_of_block])

  var stream = out.finish()
  stream.put_be32(adler32(bytes))
  stream
}

// The index in `length_spans` of each length of run.
const span_of_run: List<Int> =
  List.filled_by(max_run + 1, run => length_spans.count(span => span.base <= run) - 1)

// Passes on each symbol, with the value and the width of the bits that follow its code.
inline fn for_each_token(bytes: [u8], emit: fn(Int, Int, Int)) {
  var at = 0
  while at < bytes.size {
    byte = bytes[at]
    emit(byte, 0, 0)
    at += 1
    while at + min_run <= bytes.size and bytes.load_le32(at) == u32(byte) * 0x0101_0101 {
      var run = min_run
      while run < max_run and at + run < bytes.size and bytes[at + run] == byte { run += 1 }

      // The extra zero bit is the code for a distance of 1.
      span = length_spans[span_of_run[run]]
      emit(first_length_symbol + span_of_run[run], run - span.base, span.extra_bits + 1)
      at += run
    }
  }
}

fn put_block_header(edit out: low_bits.Writer, lengths: [u8]) {
  out.put(0b101, 3)  // It's the last block, and has its own codes.
  out.put(lengths.size - first_length_symbol, 5)
  out.put(0, 5)  // There's one distance.
  out.put(length_code_order.size - 4, 4)

  // Each length from 0 to 15 gets a code of four bits, and the symbols for repeats get none.
  for symbol in length_code_order {
    out.put(if symbol < 16 { 4 } else { 0 }, 3)
  }

  for length in concat([lengths, [1]]) { out.put(length.reverse_bits() >> 4, 4) }
}

// Returns Huffman's code lengths. Counts are evened out until no code is too long.
fn code_lengths(counts: [Int]) -> List<u8> {
  var least = 1
  loop {
    var trees = List<(Int, List<Int>)>(), lengths = List.filled(counts.size, u8(0))
    for symbol, count in counts {
      if count > 0 { trees.push((max(count, least), [symbol])) }
    }

    while trees.size > 1 {
      trees.sort_by(tree => -tree.0)
      (lightest, next) = (trees.remove(trees.size - 1), trees.remove(trees.size - 1))
      symbols = lightest.1 + next.1
      for symbol in symbols { lengths[symbol] += 1 }
      trees.push((lightest.0 + next.0, symbols))
    }

    // A symbol that's alone still needs a bit.
    lengths[end_of_block] = max(lengths[end_of_block], 1)
    if lengths.all(length => length <= max_code_length) { return lengths }
    least *= 4
  }
}
