// What distance and doors do to a sound.
import ./world { hearing_range }

const millimeters_per_ms = 343.0  // the speed of sound
const decibels_to_halve_clarity = 12.0

// The lengths, in millimeters, at which a sound fades by another tenth of a decibel. This is a
// table and not a logarithm so that a longer route is provably never louder.
const fading_steps: List<Int> = List.filled_by(hearing_range * 10 + 1, step => fading_step(step))

fn fading_step(step: Int) -> Int {
  length = 1000.0 * F64(10).pow((F64(step) + 0.5) / 200.0)
  length.ceil().to_int() else panic("the last step is at about 1,000 km")
}

pub spec fn fading(length: Int) -> Int {
  opaque
  fading_steps.count(step => step <= length)
}

pub proof fn longer_is_never_louder(short: Int, long: Int) {
  about fading(short), fading(long)
  claim if short <= long { fading(short) <= fading(long) }
}

// No two points of a world are 400 km apart.
const is_audible_at_400_km: Bool = is_audible(attenuation(400_000_000, 0))

pub proof fn distance_alone_never_silences(length: Int) {
  require length <= 400_000_000
  claim fading(length) <= hearing_range * 10

  prove is_audible_at_400_km
}

const are_steps_sorted: Bool = fading_steps.is_sorted()

// How much quieter a sound is than at 1 m, in tenths of a decibel, after `length` millimeters and
// `door_loss` decibels of doors. It fades by 6 dB each time that the length doubles. Beyond the
// range of hearing, length makes no more difference.
pub fn attenuation(length: Size, door_loss: Size) -> Int {
  claim result == fading(length) + door_loss * 10

  prove are_steps_sorted
  count_reached(fading_steps, length) + door_loss * 10
}

fn count_reached(steps: [Int], length: Int) -> Size {
  proved require steps.is_sorted()
  claim result == steps.count(step => step <= length)

  steps.partition_point(step => step <= length)
}

// For each door loss, how many times longer a route would have to be to lose as much, in
// millionths. Each 20 dB is exactly ten times, so that routes which are equally loud still tie.
const length_factors: List<Size> = List.filled_by(hearing_range + 1, loss => length_factor(loss))

fn length_factor(loss: Int) -> Size {
  factor = 1_000_000.0 * F64(10).pow(F64(loss % 20) / 20.0)
  (factor.round().to_int() else panic("it's under ten million")) * Int(10).pow(loss / 20)
}

pub spec fn unrounded(length: Int, door_loss: Int) -> Int {
  opaque
  max(length, 1000) * length_factors[max(0, min(door_loss, hearing_range))]
}

pub proof fn longer_is_never_louder_unrounded(short: Int, long: Int, door_loss: Int) {
  about unrounded(short, door_loss), unrounded(long, door_loss)
  claim if short <= long { unrounded(short, door_loss) <= unrounded(long, door_loss) }
}

// The length, in nanometers, at which a sound with no doors in its way would be just as quiet. This
// tells apart audible routes whose attenuation rounds to the same tenth of a decibel.
pub fn equivalent_length(length: Size, door_loss: Size) -> i128 {
  claim result == unrounded(length, door_loss)

  i128(max(length, 1000)) * length_factors[min(door_loss, hearing_range)]
}

pub fn is_audible(attenuation: Int) -> Bool { attenuation <= hearing_range * 10 }

pub fn delay_ms(length: Size) -> F64 { F64(length) / millimeters_per_ms }

// From 0 for a clear sound to 1 for one with no treble left. Going around corners takes away up to
// half of the clarity, by how much longer the route is than a straight line, and doors take more.
pub fn muffling(length: Size, straight_length: Size, door_loss: Size) -> F64 {
  directness = if length == 0 { 1.0 } else { F64(straight_length) / F64(length) }
  1.0 - (0.5 + 0.5 * directness) * F64(0.5).pow(F64(door_loss) / decibels_to_halve_clarity)
}
