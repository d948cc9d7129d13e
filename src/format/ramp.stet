// A ramp gives one material's color, in one variant, at each of the material's shades.
import ./coder { Coder, NumberOdds, code_number }
import ./envelope { Refusal }

pub const max_shades = 256
pub const max_stops = 33

pub type ShadeCount = Int where 1 <= it <= max_shades
pub type Color = [u8; 3]

// The stops are evenly spaced from the darkest shade to the lightest, with straight lines between.
pub data Ramp { stops: List<Color> }

pub fn stop_count(shades: ShadeCount) -> Int { min(min(shades, shades / 3 + 2), max_stops) }

// A shade lies `fraction` 256ths of the way from one stop to the next.
pub data Place { stop: Int, next: Int, fraction: u8 }

pub fn place_of(shade: Int, shades: ShadeCount, stops: Int) -> Place {
  require 0 <= shade < shades, 1 <= stops <= max_stops
  claim 0 <= result.stop <= result.next < stops

  last = stops - 1
  position = 256 * shade * last / max(shades - 1, 1)
  Place { stop: position / 256, next: min(position / 256 + 1, last), fraction: u8(position % 256) }
}

// Returns the level that's `fraction` 256ths of the way from `a` to `b`.
pub inline fn between(a: u8, b: u8, fraction: u8) -> u8 {
  claim min(a, b) <= result <= max(a, b)

  u8((u16(a) * (256 - u16(fraction)) + u16(b) * u16(fraction) + 128) >> 8)
}

pub fn Ramp.color_at(self, shade: Int, shades: ShadeCount) -> Color {
  require 0 <= shade < shades, 1 <= @stops.size <= max_stops

  place = place_of(shade, shades, @stops.size)
  var color = @stops[place.stop]
  for c in 0..3 {
    color[c] = between(color[c], @stops[place.next][c], place.fraction)
  }

  color
}

// Codes a ramp for each material. A Reader passes no ramps. Each stop is guessed by continuing the
// line through the two before it.
pub fn code_ramps<C: Coder>(edit coder: C, materials: [ShadeCount], ramps: [Ramp]) -> List<Ramp> {
  claim if succeeds {
    result.size == materials.size and every ramp in result { 1 <= ramp.stops.size <= max_stops }
  }

  // By how many stops came before, and by the sign of the last channel's surprise.
  var odds = [[NumberOdds {}; 3]; 3], coded = List<Ramp>()
  for material, shades in materials {
    var stops = List<Color>()
    for at in 0..stop_count(shades) {
      var stop = [u8(0); 3], surprise = 0
      for c in 0..3 {
        guess = match at {
          0 => if c == 0 { 128 } else { Int(stop[c - 1]) }
          1 => Int(stops[0][c])
          else => (2 * Int(stops[at - 1][c]) - stops[at - 2][c]).clamp(0, 255)
        }

        actual = if C.is_writer { Int(ramps[material].stops[at][c]) } else { guess }
        surprise =
          code_number(edit coder, edit odds[min(at, 2)][surprise.sign() + 1], actual - guess)
        stop[c] = u8.of(guess + surprise) else fail Refusal.damaged
      }

      stops.push(stop)
    }

    coded.push(Ramp { stops })
  }

  coded
}
