// An antenna whose levels may have any shape, for the bowls that the simulator doesn't have. Its
// probes take no time.

import random
import ../hardware { Antenna, Level, Setting, max_edges, probe_time, read_time }
import ../simulation/receiver { Signal }
import ../tag { Identity }

pub type Levels = [Level; 64]

// A wide peak at setting 20, with 9 less for each setting away from it.
pub fn gentle_hill(top_level: Level) -> Levels {
  var levels: Levels = [0; 64]
  for setting, edit level in levels { level = top_level - 9 * (setting - 20).abs() }
  levels
}

// A probe may be this far off, in either direction.
pub type Noise = Int where 0 <= it <= 2

// A `cat` takes a tenth off every level, and a read hears her if the level at its setting is 500 or
// more. `probes` and `reads` have the setting of each so far.
pub data FakeAntenna {
  levels: Levels = [0; 64],
  noise: Noise = 0,
  cat: Identity? = none,
  setting: Setting = 0,
  probes: List<Setting> = [],
  reads: List<Setting> = [],
  is_reading: Bool = false,
  rng: random.Rng = random.new(0),
}

pub fn FakeAntenna.time_on(self) -> Duration { @probes.size * probe_time + @reads.size * read_time }

fn FakeAntenna.level(self) -> Level {
  if @cat is none { @levels[@setting] } else { @levels[@setting] * 9 / 10 }
}

pub FakeAntenna is Antenna {
  fn tune(edit self, setting: Setting) {
    if @is_reading { panic("the antenna was tuned during a read") }
    @setting = setting
  }

  fn probe(edit self) -> Level {
    if @is_reading { panic("the antenna was probed during a read") }
    @probes.push(@setting)

    // The converter has no readings beyond its ends.
    (@level() + @rng.between(-@noise, @noise)).clamp(0, 1023)
  }

  fn start_read(edit self) {
    @is_reading = true
    @reads.push(@setting)
  }

  fn finish_read(edit self, edit edges: [u16; max_edges]) -> Size {
    if not @is_reading { panic("there was no read to collect") }
    @is_reading = false
    sender = @cat else return 0
    if @level() < 500 { return 0 }
    receiver.capture([Signal { sender, strength: 10.0 }], edit @rng, edit edges)
  }
}
