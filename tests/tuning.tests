// Bowls that the simulator doesn't have, on an antenna whose levels may have any shape.

import feeder { Feeder, Identity }
import random
import ../hardware { Antenna, Level, Motor, Setting, max_edges, probe_time, read_time }
import ../simulation/receiver { Signal }
import ../simulator { Board }

const miso = Identity { number: 0x0ca7_f00d }

type Levels = [Level; 64]

// The levels fall by 140 for each setting away from a peak, but never under 100.
fn peaks(tops: [(Setting, Level)]) -> Levels {
  var levels: Levels = [100; 64]
  for (top, top_level) in tops {
    for setting, edit level in levels {
      level = max(Int(level), top_level - 140 * (setting - top).abs())
    }
  }

  levels
}

// Miso takes a tenth off every level, and a read hears her if the level at its setting is 500 or
// more. `reads` has the setting of each.
type ShapedAntenna {
  levels: Levels,
  is_miso_there: Bool = false,
  setting: Setting = 0,
  reads: List<Setting> = [],
  is_reading: Bool = false,
  time_on: Duration = 0s,
  rng: random.Rng = random.new(0),
}

fn ShapedAntenna.level(self) -> Level {
  if @is_miso_there { @levels[@setting] * 9 / 10 } else { @levels[@setting] }
}

ShapedAntenna is Antenna {
  fn tune(edit self, setting: Setting) {
    if @is_reading { panic("the antenna was tuned during a read") }
    @setting = setting
  }

  fn probe(edit self) -> Level {
    if @is_reading { panic("the antenna was probed during a read") }
    @time_on += probe_time
    @level()
  }

  fn start_read(edit self) {
    @is_reading = true
    @time_on += read_time
    @reads.push(@setting)
  }

  fn finish_read(edit self, edit edges: [u16; max_edges]) -> Size {
    @is_reading = false
    if not @is_miso_there or @level() < 500 { return 0 }
    receiver.capture([Signal { sender: miso, strength: 10.0 }], edit @rng, edit edges)
  }
}

// The board is only there for its lid and its clock.
type Kitchen {
  antenna: ShapedAntenna,
  board: Board = Board.new(),
  driver: Feeder = Feeder.new([miso]),
}

fn Kitchen.new(levels: Levels) -> Kitchen { Kitchen { antenna: ShapedAntenna { levels } } }

// Returns the settings of the reads that began meanwhile.
fn Kitchen.run_until(edit self, end: Duration) -> List<Setting> {
  while @board.now < end {
    now = @board.now
    wake_time = with Antenna = edit @antenna, Motor = edit @board { @driver.step(now) }
    @board.wait_until(min(wake_time, end))
  }

  replace(edit @antenna.reads, [])
}

// Miso comes ten seconds from now, and stays for five.
fn Kitchen.expect_miso_fed_at(edit self, best_setting: Setting) {
  comes = @board.now + 10s
  var reads = @run_until(comes)
  expect @board.lid.position() == :shut

  @antenna.is_miso_there = true
  reads += @run_until(comes + 2s)
  expect @board.lid.position() != :shut
  reads += @run_until(comes + 5s)
  expect reads.all(setting => setting == best_setting) and @driver.bowl_report() is none
}

// At 100 s, the peak was halved, and a higher one appeared.
fn kitchen_with_second_peak() -> Kitchen {
  var kitchen = Kitchen.new(peaks([(20, 800)]))
  _ = kitchen.run_until(100s)
  kitchen.antenna.levels = peaks([(20, 400), (43, 800)])
  kitchen
}

test "Miso is fed at a narrow peak, whichever setting it's at" {
  top = each(0..64)
  var kitchen = Kitchen.new(peaks([(top, 800)]))
  _ = kitchen.run_until(60s)
  kitchen.expect_miso_fed_at(top)
}

test "she's fed at the higher of two peaks, though the antenna was tuned to the other" {
  var kitchen = kitchen_with_second_peak()
  _ = kitchen.run_until(160s)
  kitchen.expect_miso_fed_at(43)
}

test "if she never comes, the antenna is on for under 0.3% of that hour" {
  var kitchen = kitchen_with_second_peak()
  _ = kitchen.run_until(1h)
  expect kitchen.antenna.time_on < 1h * 3 / 1000
}
