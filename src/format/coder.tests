import random

type Value = number(Number) | symbol(u8) | run(Bool, u8)
type Number = Int where -511 <= it <= 511

// A Reader is given only zeros, so it can't pass by returning what it was given.
fn code_all<C: Coder>(edit coder: C, values: [Value]) -> List<Int> {
  var numbers = NumberOdds {}, symbols = [Odds {}; 256], bits = Odds {}, coded = List<Int>()
  known = Int(C.is_writer)
  for value in values {
    match value {
      :number(number) => coded.push(code_number(edit coder, edit numbers, known * number))
      :symbol(symbol) => coded.push(code_symbol(edit coder, edit symbols, known * symbol))
      :run(bit, count) => for _ in 0..Int(count) {
        coded.push(Int(coder.bit(edit bits, C.is_writer and bit)))
      }
    }
  }

  coded
}

fn expect_round_trip(values: [Value]) {
  expected = values.flat_map(value => match value {
    :number(number) => [Int(number)]
    :symbol(symbol) => [Int(symbol)]
    :run(bit, count) => List.filled(count, Int(bit))
  })

  var writer = Writer([])
  expect code_all(edit writer, values) == expected
  bytes = writer.finish()

  var reader = Reader(bytes)
  expect code_all(edit reader, values) == expected
  expect reader.is_at_end()
}

test "what's written is read back, to the last byte" (values: List<Value>) {
  expect_round_trip(values)
}

test "so is a long stream of every number" {
  var rng = random.new(1)
  expect_round_trip(List.filled_by(20_000, _ => Value.number(rng.below(1023) - 511)))
}

test "a bit that never changes costs almost nothing" {
  var writer = Writer([])
  _ = code_all(edit writer, List.filled(400, Value.run(each(false, true), 250)))
  expect writer.finish().size < 30
}

test "a reader notices the end of its input" {
  values = List.filled_by(50, i => Value.symbol(u8(5 * i)))
  var reader = Reader([1, 2, 3, 4, 5])
  expect not reader.is_overrun()
  _ = code_all(edit reader, values)
  expect reader.is_overrun()
}
