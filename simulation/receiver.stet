// A model of the analog receiver: the tags' signals and noise are added up, smoothed by a filter,
// and turned into edges by a comparator. Jitter, false pulses and collisions all follow from that.

import random
import ../driver/decoder { capture_micros, max_edges }
import ../tag { Identity, chip_micros, frame_chips, frame_micros }

// The model takes one step for each cycle of the carrier.
const cycle_micros = 8
const smoothing = 0.25
const hysteresis = 0.7

// Noise of this size comes out of the filter with a standard deviation of 1.
const noise_before_filter = 2.65

// A strength of 1 is as large as the filtered noise.
pub data Signal { sender: Identity, strength: F64 }

// Fills `edges` with one capture, and returns how many there were. Like the real buffer, it stops
// when it's full.
pub fn capture(signals: [Signal], edit rng: random.Rng, edit edges: [u16; max_edges]) -> Size {
  claim result <= max_edges

  var input = List.filled_by(capture_micros / cycle_micros, _ => noise_before_filter * rng.normal())
  for signal in signals {
    chips = signal.sender.frame()
    start = rng.below(frame_micros)
    for cycle, edit voltage in input {
      is_high = chips[(start + cycle * cycle_micros) / chip_micros % frame_chips]
      voltage += if is_high { signal.strength } else { -signal.strength }
    }
  }

  var count = 0, filtered = 0.0, is_high = rng.chance(0.5)
  for cycle, voltage in input {
    filtered += smoothing * (voltage - filtered)
    has_crossed = if is_high { filtered < -hysteresis } else { filtered > hysteresis }
    if has_crossed and count < max_edges {
      edges[count] = u16(cycle * cycle_micros)
      count += 1
      is_high = not is_high
    }
  }

  count
}
