// Recovers a tag's identity from the times at which the receiver's output flipped.
//
// A weak signal moves edges, drops pulses and adds false ones, so no single edge is trusted.
// Instead, all the edges vote on where the chips begin, the two frames in a capture are laid over
// each other, and each bit goes to whichever of its two chips was high for longer.

must not panic

import ../tag { Identity, chip_micros, frame_chips, frame_micros, payload_bits, sync_chips }

// A capture spans exactly two frames, so it can start anywhere in one.
pub const capture_micros = 2 * frame_micros

// A clean signal has up to 256 edges in a capture. The rest is room for noise.
pub const max_edges = 512

const phase_bins = 16
const bin_micros = chip_micros / phase_bins

// A cosine over one chip. An edge counts for the phases near it, and against those half a chip off.
const nearness: [Int; phase_bins] = [8, 7, 6, 3, 0, -3, -6, -7, -8, -7, -6, -3, 0, 3, 6, 7]

// How far into the capture the first chip boundary is, in microseconds.
type Phase = Int where 0 <= it < chip_micros
type Chip = Int where 0 <= it < frame_chips

// How long each chip was high, in microseconds, give or take one amount that's the same for all.
// The first frame is repeated, so that a frame can be read from any start without wrapping.
type Levels = [i32; 2 * frame_chips]

// `edges` are microseconds from the start of the capture. The receiver's polarity doesn't matter.
pub fn decode(edges: [u16]) -> Identity? {
  require edges.size <= max_edges

  // An identity always comes from a payload whose CRC was right.
  claim last Identity.from_payload returned checked and checked == result
  claim never allocates
  claim terminates

  levels = fold(edges, find_phase(edges))
  (start, is_inverted) = find_sync(levels)
  var payload: u64 = 0
  for bit in 0..payload_bits {
    at = start + sync_chips + 2 * bit
    payload = (payload <<% 1) | u64((levels[at] > levels[at + 1]) != is_inverted)
  }

  Identity.from_payload(payload)
}

// The tag's clock is the reader's own carrier, so the length of a chip is known. Only its phase
// has to be found.
fn find_phase(edges: [u16]) -> Phase {
  require edges.size <= max_edges

  var votes = [u16(0); phase_bins]
  for edge in edges { votes[edge % chip_micros / bin_micros] += 1 }

  var best: Phase = 0, best_score = Int.min_value()
  for bin in 0..phase_bins {
    var score = 0
    for offset in 0..phase_bins {
      score += nearness[offset] * votes[(bin + offset) % phase_bins]
    }

    if score > best_score {
      (best, best_score) = (bin * bin_micros + bin_micros / 2, score)
    }
  }

  best
}

// Adds up the time that the signal was high in each chip, over both frames. An edge changes the
// rest of its own chip, and all of every later one, so this only needs one pass and a running sum.
fn fold(edges: [u16], phase: Phase) -> Levels {
  require edges.size <= max_edges

  var changes = [i32(0); frame_chips + 1], direction: i32 = 1

  // If the signal is still high when the capture ends, one more edge brings it down there.
  for index in 0..edges.size.round_up(2) {
    time = if index < edges.size { Int(edges[index]) } else { capture_micros }
    in_frame = (time + frame_micros - phase) % frame_micros
    before_edge = i32(in_frame % chip_micros)
    changes[in_frame / chip_micros] += direction * (chip_micros - before_edge)
    changes[in_frame / chip_micros + 1] += direction * before_edge
    direction = -direction
  }

  var levels = [i32(0); 2 * frame_chips], level: i32 = 0
  for chip in 0..frame_chips {
    level += changes[chip]
    levels[chip] = level
    levels[chip + frame_chips] = level
  }

  levels
}

// Returns where the signal looks most like the sync mark, and whether that's upside down. Only
// this one place is tried, since each further try would be another chance to fool the CRC.
fn find_sync(levels: Levels) -> (Chip, Bool) {
  var runs = [0; frame_chips + sync_chips]
  for at in 0..runs.size {
    runs[at] = Int(levels[at]) + levels[at + 1] + levels[at + 2] + levels[at + 3]
  }

  var best: Chip = 0, best_score = 0
  for start in 0..frame_chips {
    score = runs[start] - runs[start + 4] - runs[start + 8] + runs[start + 12]
    if score.abs() > best_score.abs() { (best, best_score) = (start, score) }
  }

  (best, best_score < 0)
}
