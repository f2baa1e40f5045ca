import ../tests/cats { miso }

type FrameTime = Int where 0 <= it < frame_micros
type PayloadBit = Int where 0 <= it < payload_bits
type CaptureTime = u16 where it < capture_micros

// The edges of a perfect signal, if the capture begins this far into a frame.
fn clean_edges(sender: Identity, start: FrameTime) -> List<u16> { edges_of(sender.frame(), start) }

fn edges_of(chips: [Bool; frame_chips], start: FrameTime) -> List<u16> {
  var edges = List<u16>()
  for chip in 1..3 * frame_chips {
    time = chip * chip_micros - start
    is_edge = chips[chip % frame_chips] != chips[(chip - 1) % frame_chips]
    if is_edge and 0 < time < capture_micros { edges.push(u16(time)) }
  }

  edges
}

test "any tag is read, wherever the capture starts" (sender: Identity, start: FrameTime) {
  expect decode(clean_edges(sender, start)) == sender
}

test "identities with long runs are read at every phase and in both polarities" {
  sender = Identity { number: each(u32(0), 0xffff_ffff, 0xaaaa_aaaa, 0x5555_5555) }
  for start in 0..frame_micros by 127 {
    var edges = clean_edges(sender, start)
    expect decode(edges) == sender
    edges.insert(0, 0)
    expect decode(edges) == sender
  }
}

test "edges may be off by a fifth of a chip" (sender: Identity, start: FrameTime, seed: u8) {
  var edges = clean_edges(sender, start)
  for at, edit edge in edges {
    error = (at * 37 + seed) % 51 - 25
    edge = u16((edge + error).clamp(0, capture_micros - 1))
  }

  expect decode(edges) == sender
}

test "false pulses are outvoted" {
  var edges = clean_edges(miso, 5000)
  for time in 100..capture_micros - 20 by 331 { edges.extend([u16(time), u16(time + 20)]) }
  expect decode(edges.sorted()) == miso
}

test "a pulse that one frame lost is taken from the other" {
  var edges = clean_edges(miso, 5000)
  at = each(0..100)
  edges.remove_range(at, at + 2)
  expect decode(edges) == miso
}

test "a capture that's cut short is never read as another cat" (
  sender: Identity,
  start: FrameTime,
  end: CaptureTime,
) {
  found = decode(clean_edges(sender, start).filter(edge => edge < end))
  expect found is none or found == sender
}

// The misses are where the cut leaves the sync mark in one frame, and the data beside it in both.
test "a capture that's cut short in its second frame is still read 99 times in 100" {
  end = capture_micros - each(1000, 3000, 10_000, 16_000)
  var misses = 0
  for start in 0..16_000 by 16 {
    if decode(clean_edges(miso, start).filter(edge => edge < end)) != miso { misses += 1 }
  }

  expect misses <= 10
}

test "a clear signal with one to five wrong bits, in the identity or the CRC, is nobody" (
  sender: Identity,
  start: FrameTime,
  first: PayloadBit,
  others: List<PayloadBit>,
) {
  var chips = sender.frame()
  for bit in Set.of([first] + others.first_items(4)) {
    chips.swap(sync_chips + 2 * bit, sync_chips + 2 * bit + 1)
  }

  expect decode(edges_of(chips, start)) is none
}

test "a silent antenna reads as nobody" {
  expect decode([]) is none
  expect decode([7]) is none
}

test "edges in any order and at any time are safe to decode" (edges: List<u16>) {
  expect decode(edges.first_items(max_edges)) is none
}

test "a full buffer of one edge is safe to decode" {
  expect decode([each(u16(0), 127, 65_535); max_edges]) is none
}

// The plain version of `fold`, which looks at the signal once in every microsecond.
fn plain_fold(edges: [u16], phase: Phase) -> [Int; frame_chips] {
  var levels = [0; frame_chips], passed = 0
  for time in 0..capture_micros {
    while passed < edges.size and edges[passed] <= time { passed += 1 }
    levels[(time - phase).floor_div(chip_micros).floor_mod(frame_chips)] += passed % 2
  }

  levels
}

test "folding agrees with the plain version" (times: List<CaptureTime>, phase: Phase) {
  edges = times.first_items(max_edges).map(time => u16(time)).sorted()
  fast = fold(edges, phase)
  plain = plain_fold(edges, phase)
  for at in 0..fast.size {
    expect fast[at] - fast[0] == plain[at % frame_chips] - plain[0]
  }
}
