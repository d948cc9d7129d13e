part of zlib

pub type Corrupt {}

// The longest match is 258 bytes and takes at least two bits.
const max_expansion = 1032

// Returns what the stream holds, which has to be exactly `size` bytes.
pub fn inflate(stream: [u8], size: Size) -> List<u8> fails Corrupt {
  claim if succeeds { result.size == size }

  header = stream.be16(0) else fail Corrupt {}
  is_deflate = (header & 0x8f20) == 0x0800 and header % 31 == 0
  if not is_deflate or size / max_expansion > stream.size { fail Corrupt {} }

  var out = List.filled(size, u8(0)), filled = 0, input = low_bits.reader(stream[2..])
  {
    loop {
      decreases input.remaining()

      is_last = input.unsigned(1) == 1
      filled = match input.unsigned(2) {
        0 => copy_stored(edit input, edit out, filled)
        1 => expand(edit input, fixed_codes(), edit out, filled)
        2 => expand(edit input, read_codes(edit input), edit out, filled)
        else => fail Corrupt {}
      }

      if is_last { break }
    }

    _ = input.align()
    if filled != size or u32(input.unsigned(32)).swap_bytes() != adler32(out) { fail Corrupt {} }
  } catch _ {
    fail Corrupt {}
  }

  out
}

fn copy_stored(edit input: low_bits.Reader, edit out: [u8], start: Int) -> Int {
  _ = input.align()
  size = input.unsigned(16)
  if input.unsigned(16) != 0xffff - size or size > out.size - start { fail Corrupt {} }
  for edit byte in out[start..start + size] { byte = u8(input.unsigned(8)) }
  start + size
}

// A table that's indexed by the next bits of the input. An entry has a symbol above the four bits
// of its code's length, and is 0 where no code starts that way.
type Lookup { entries: List<u16> } where entries.size >= 1

spec fn Lookup.has_symbols_below(self, count: Int) -> Bool {
  every entry in @entries { entry < 16 * count or entry == 0 }
}

fn Lookup.new(lengths: [u8]) -> Lookup {
  require lengths.size <= 320, lengths.all(length => length <= max_code_length)
  claim if succeeds { result.has_symbols_below(lengths.size) }

  codes = codes_for(lengths) else fail Corrupt {}
  var entries = List.filled(1 << Int(lengths.max() else 0), u16(0))
  for symbol, length in lengths {
    if length == 0 { continue }
    for at in Int(codes[symbol])..entries.size by 1 << Int(length) {
      entries[at] = u16((symbol << 4) | Int(length))
    }
  }

  Lookup { entries }
}

inline fn Lookup.read(self, edit input: low_bits.Reader) -> Int {
  entry = Int(@entries[Int(input.peek() & u64(@entries.size - 1))])
  if entry == 0 { fail Corrupt {} }
  input.skip(entry & 15)
  entry >> 4
}

type BlockCodes { literals: Lookup, distances: Lookup }

fn fixed_codes() -> BlockCodes {
  literals = List.filled_by(288, symbol => match symbol {
    144..=255 => u8(9)
    256..=279 => u8(7)
    else => u8(8)
  })

  BlockCodes { literals: Lookup(literals), distances: Lookup([u8(5); 32]) }
}

fn read_codes(edit input: low_bits.Reader) -> BlockCodes {
  literal_count = input.unsigned(5) + first_length_symbol
  total = literal_count + input.unsigned(5) + 1

  var listed = [u8(0); 19]
  for symbol in length_code_order[..input.unsigned(4) + 4] {
    listed[symbol] = u8(input.unsigned(3))
  }

  length_code = Lookup(listed)

  var lengths = List<u8>()
  while lengths.size < total {
    invariant every length in lengths { length <= max_code_length }

    match length_code.read(edit input) {
      16 => {
        previous = lengths.last() else fail Corrupt {}
        lengths.grow_by(input.unsigned(2) + 3, previous)
      }
      17 => lengths.grow_by(input.unsigned(3) + 3, 0)
      18 => lengths.grow_by(input.unsigned(7) + 11, 0)
      length => lengths.push(u8(length))
    }
  }

  if lengths.size > total { fail Corrupt {} }
  BlockCodes {
    literals: Lookup(lengths[..literal_count]),
    distances: Lookup(lengths[literal_count..]),
  }
}

// Decodes one block into `out` from `start` on, and returns where it ends.
fn expand(edit input: low_bits.Reader, codes: BlockCodes, edit out: [u8], start: Int) -> Int {
  var at = start
  loop {
    symbol = codes.literals.read(edit input)
    if symbol < end_of_block {
      if at >= out.size { fail Corrupt {} }
      out[at] = u8(symbol)
      at += 1
    } else if symbol == end_of_block {
      return at
    } else {
      length = read_span(edit input, length_spans, symbol - first_length_symbol)
      distance = read_span(edit input, distance_spans, codes.distances.read(edit input))
      if distance > at or length > out.size - at { fail Corrupt {} }

      // A match may overlap itself. Each copy doubles the run that the next can copy from.
      from = at - distance
      end = at + length
      while at < end {
        count = min(at - from, end - at)
        out.copy_items(from, at, count)
        at += count
      }
    }
  }
}

inline fn read_span(edit input: low_bits.Reader, spans: [Span], index: Int) -> Int {
  span = spans.get(index) else fail Corrupt {}
  span.base + input.unsigned(span.extra_bits)
}
