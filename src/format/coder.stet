// An adaptive binary range coder.
//
// Each part of the format is described once, by a function that takes any Coder and passes it each
// value in turn. A Writer stores the value and returns it. A Reader ignores it, and returns the one
// that was stored. So the two directions can't drift apart.

// The chance that a bit is set, out of 65,536. It adapts quickly at first, since additions are
// short.
pub data Odds { chance: u16 = 1 << 15, seen: u8 = 0 }

const slowest_after = 62

inline fn Odds.learn(edit self, bit: Bool) {
  shift = (Int(@seen) + 1).bit_width()
  @chance = if bit { @chance + (~@chance >> shift) } else { @chance - (@chance >> shift) }
  @seen += u8(Int(@seen < slowest_after))
}

pub trait Coder {
  const is_writer: Bool
  bit(edit self, edit odds: Odds, bit: Bool) -> Bool

  // How many bytes have been written or read.
  size(self) -> Int

  // Whether a Reader has passed the end of its input.
  is_overrun(self) -> Bool
}

// The codes that agree with every bit so far, not counting the bytes that are settled.
data Interval { low: u32 = 0, high: u32 = 0xffff_ffff }

// Codes up to this one stand for a set bit.
inline fn Interval.split(self, odds: Odds) -> u32 {
  require @low <= @high
  claim if @low < @high { @low <= result < @high }

  @low + u32((u64(@high - @low) * u64(odds.chance)) >> 16)
}

inline fn Interval.narrow(edit self, split: u32, bit: Bool) {
  if bit { @high = split } else { @low = split + 1 }
}

inline fn Interval.has_settled_byte(self) -> Bool {
  claim if @low == @high { result }

  @low ^ @high < 1 << 24
}

inline fn Interval.take_byte(edit self) -> u8 {
  claim if old @low <= old @high and (old self).has_settled_byte() {
    @high - @low == 256 * (old @high - old @low) + 255
  }

  byte = u8(@low >> 24)
  @low = @low <<% 8
  @high = (@high <<% 8) | 0xff
  byte
}

pub type Writer { out: List<u8>, interval: Interval }

pub fn Writer.new(take header: List<u8>) -> Writer { Writer { out: header, interval: Interval {} } }

pub fn Writer.finish(take self) -> List<u8> {
  @out.put_be32(@interval.low)
  take @out
}

pub Writer is Coder {
  is_writer = true

  inline fn bit(edit self, edit odds: Odds, bit: Bool) -> Bool {
    @interval.narrow(@interval.split(odds), bit)
    odds.learn(bit)
    while @interval.has_settled_byte() { @out.push(@interval.take_byte()) }
    bit
  }

  fn size(self) -> Int { @out.size }
  fn is_overrun(self) -> Bool { false }
}

pub type Reader { input: [u8], position: Int, code: u32, interval: Interval }
  where 0 <= position <= input.size + 1 and interval.low < interval.high

pub fn Reader.new(input: [u8]) -> Reader {
  var reader = Reader { input, position: 0, code: 0, interval: Interval {} }
  for _ in 0..4 { reader.read_byte() }
  reader
}

// Reads zeros past the end, so that only `is_overrun` and `is_at_end` have to test for it.
inline fn Reader.read_byte(edit self) {
  @code = (@code <<% 8) | u32(@input.get(@position) else 0)
  @position = min(@position, @input.size) + 1
}

pub fn Reader.is_at_end(self) -> Bool { @position == @input.size }

pub Reader is Coder {
  is_writer = false

  inline fn bit(edit self, edit odds: Odds, _bit: Bool) -> Bool {
    split = @interval.split(odds)
    bit = @code <= split
    @interval.narrow(split, bit)
    odds.learn(bit)
    while @interval.has_settled_byte() {
      invariant @interval.low <= @interval.high
      decreases (1 << 32) - (@interval.high - @interval.low)

      _ = @interval.take_byte()
      @read_byte()
    }

    bit
  }

  fn size(self) -> Int { @position }
  fn is_overrun(self) -> Bool { @position > @input.size }
}

// The odds for a number from -511 to 511 that's usually small.
pub data NumberOdds {
  is_nonzero: Odds = Odds {},
  is_negative: Odds = Odds {},
  is_wider: [Odds; 8] = [Odds {}; 8],
  digits: [[Odds; 2]; 9] = [[Odds {}; 2]; 9],
}

// Codes whether it's zero, its sign, how many bits follow its leading one, and then those bits.
pub inline fn code_number<C: Coder>(edit coder: C, edit odds: NumberOdds, number: Int) -> Int {
  require -511 <= number <= 511
  claim -511 <= result <= 511

  if not coder.bit(edit odds.is_nonzero, number != 0) { return 0 }
  is_negative = coder.bit(edit odds.is_negative, number < 0)
  size = number.abs()

  var width = 0, magnitude = 1
  while width < 8 and coder.bit(edit odds.is_wider[width], size >> (width + 1) != 0) { width += 1 }
  for place in reverse 0..width {
    invariant 1 <= magnitude < 2 << (width - place)

    digit = coder.bit(edit odds.digits[width][Int(place == width - 1)], (size >> place) & 1 == 1)
    magnitude = 2 * magnitude + Int(digit)
  }

  if is_negative { -magnitude } else { magnitude }
}

// Codes a number below `count`, which is a power of two, with odds for every value of it.
pub fn code_symbol<C: Coder, count>(edit coder: C, edit odds: [Odds; count], symbol: Int) -> Int {
  require 0 <= symbol < count
  claim 0 <= result < count

  var node = 1
  for place in reverse 0..Int(count - 1).bit_width() {
    invariant count >> place <= node < 2 * (count >> place)

    node = 2 * node + Int(coder.bit(edit odds[node], (symbol >> place) & 1 == 1))
  }

  node - count
}
