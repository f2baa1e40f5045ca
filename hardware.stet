// What the driver needs from a board. simulator.stet provides it, and so would a real feeder.

pub module

import ./driver/decoder

// The bank has six capacitors, each twice the size of the last, and one bit switches in each.
pub type Setting = Int where 0 <= it < 64

// The antenna's voltage, from a 10-bit converter. It's highest when the antenna is in tune.
pub type Level = Int where 0 <= it < 1024

pub const probe_time = 200us

// A read gives the tag time to power up, and then captures two frames.
pub const capture_time: Duration = decoder.capture_micros * 1us
pub const read_time: Duration = 2ms + capture_time
pub const max_edges = decoder.max_edges

pub port Antenna {
  // Switches the capacitors, which would ruin a read that was running, and returns at once. The
  // driver allows no time for this, so any settling has to fit in `probe_time`.
  tune(setting: Setting)

  // Turns the field on for `probe_time`, and returns once it's off again.
  probe() -> Level

  // Turns the field on, and returns at once. The board turns it off after `read_time`, so that a
  // stalled program can't leave it on. If the driver is replaced, the read is never collected.
  start_read()

  // Ends the read, and returns how many edges it put in `edges`. Each is a time at which the
  // receiver's output flipped, in microseconds from the start of the capture.
  finish_read(edit edges: [u16; max_edges]) -> Size
    guarded claim result <= max_edges
}

pub type Motion = stopped | opening | closing

// A switch at each end of the lid's travel gives its position.
pub type Position = shut | ajar | open

// The board works out `load_grams`, the force against the lid, from the motor's current.
pub data Feedback { position: Position, load_grams: u16 }

// A lid that moves freely has to stay under this load as it closes, and finish in this time.
pub const max_load_grams = 150
pub const max_travel_time = 2s

pub port Motor {
  // The motor keeps this up until it's told otherwise.
  drive(motion: Motion)
  sense() -> Feedback
}
