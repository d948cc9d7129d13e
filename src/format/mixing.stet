// A pixel on a smooth edge is a mix of two materials. Storing that mix once, in the common part,
// saves every variant from patching every edge.

// Renderers and cameras mix light. Most picture editors mix the stored sRGB levels.
pub type Mixing = levels | light

const full_light = 16_383

fn light_of(level: Int) -> u16 {
  share = F64(level) / 255.0
  light = if share <= 0.04045 { share / 12.92 } else { ((share + 0.055) / 1.055).pow(2.4) }
  u16((light * F64(full_light) + 0.5).to_int_clamped(0, full_light))
}

const lights: List<u16> = List.filled_by(256, light_of)

// The level whose light is nearest, or the lighter of two that are as near.
const levels: List<u8> = List.filled_by(full_light + 1, light => {
  u8(255.partition_point(level => Int(lights[level]) + lights[level + 1] <= 2 * light))
})

// The second color's weight, out of 2^17, is the square of `share`. So it's at most about half, and
// it's finest near zero, where a trace of a light color shows most on a dark one.
pub inline fn Mixing.mix(self, main: u8, second: u8, share: u8) -> u8 {
  weight = u32(share) * u32(share)
  match self {
    :levels => u8(weighted(main, second, weight))
    :light => levels[weighted(lights[main], lights[second], weight)]
  }
}

inline fn weighted(main: u32, second: u32, weight: u32) -> u32 {
  require main <= full_light, second <= full_light, weight < 1 << 16

  (main * ((1 << 17) - weight) + second * weight + (1 << 16)) >> 17
}
