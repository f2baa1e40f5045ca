// Bowls that the simulator doesn't have, on an antenna whose levels may have any shape.

import feeder { Feeder }
import ../hardware { Antenna, Level, Motor, Setting }
import ../simulator { Board }
import ./cats { miso }
import ./fake_antenna { FakeAntenna, Levels, Noise }

// The levels fall by 140 for each setting away from a peak, but never under 100.
fn peaks(tops: [(Setting, Level)]) -> Levels {
  var levels: Levels = [100; 64]
  for (top, top_level) in tops {
    for setting, edit level in levels {
      level = max(Int(level), top_level - 140 * (setting - top).abs())
    }
  }

  levels
}

// The board is only there for its lid and its clock. From `checks_from` on, the owner asks for one
// bowl check after another. While she `holds_lid_open`, every round reads. Each step comes
// `lateness` after the time that the driver asked for.
type Kitchen {
  antenna: FakeAntenna,
  board: Board = Board.new(),
  driver: Feeder = Feeder.new([miso]),
  checks_from: Duration? = none,
  holds_lid_open: Bool = false,
  lateness: Duration = 0s,
}

fn Kitchen.new(levels: Levels) -> Kitchen { Kitchen { antenna: FakeAntenna { levels } } }

// Returns the settings of the reads that began meanwhile.
fn Kitchen.run_until(edit self, end: Duration) -> List<Setting> {
  earlier_reads = @antenna.reads.size
  while @board.now < end {
    now = @board.now
    if @checks_from is some(start) and now >= start { @driver.check_bowl() }
    if @holds_lid_open {
      @driver.start_hold()
      @board.lid.force_to(100)
    }

    wake_time = with Antenna = edit @antenna, Motor = edit @board { @driver.step(now) }
    @board.wait_until(min(wake_time + @lateness, end))
  }

  copy @antenna.reads[earlier_reads..]
}

// Miso comes ten seconds from now, and stays for five.
fn Kitchen.expect_miso_fed_at(edit self, best_setting: Setting) {
  comes = @board.now + 10s
  var reads = @run_until(comes)
  expect @board.lid.position() == :shut

  @antenna.cat = miso
  reads += @run_until(comes + 2s)
  expect @board.lid.position() != :shut
  reads += @run_until(comes + 5s)
  expect reads.all(setting => setting == best_setting) and @driver.bowl_report() is none
}

// At 100 s, the peak was halved, and a higher one appeared.
fn kitchen_with_second_peak() -> Kitchen {
  var kitchen = Kitchen.new(peaks([(20, 800)]))
  _ = kitchen.run_until(100s)
  kitchen.antenna.levels = peaks([(20, 400), (43, 800)])
  kitchen
}

test "Miso is fed at a narrow peak, whichever setting it's at" {
  top = each(0..64)
  var kitchen = Kitchen.new(peaks([(top, 800)]))
  _ = kitchen.run_until(60s)
  kitchen.expect_miso_fed_at(top)
}

test "she's fed at the higher of two peaks, though the antenna was tuned to the other" {
  var kitchen = kitchen_with_second_peak()
  _ = kitchen.run_until(160s)
  kitchen.expect_miso_fed_at(43)
}

test "if she never comes, the antenna is on for under 0.3% of that hour" {
  var kitchen = kitchen_with_second_peak()
  _ = kitchen.run_until(1h)
  expect kitchen.antenna.time_on() < 1h * 3 / 1000
}

test "late steps still find the peak in a minute, so long as rounds are under 900 ms apart" {
  var kitchen = Kitchen.new(peaks([(20, 800)]))
  kitchen.lateness = each(100ms, 149ms, 249ms, 400ms, 600ms)
  changes = each(10s, 20s, 30s, 40s)
  _ = kitchen.run_until(changes)
  kitchen.antenna.levels = peaks([(20, 400), (43, 800)])
  _ = kitchen.run_until(changes + 1m)
  expect kitchen.antenna.setting == 43
}

test "a cat who came unnoticed is let in as soon as the peak is found" {
  var levels: Levels = [0; 64]
  levels[50] = 800
  var kitchen = Kitchen.new(levels)
  _ = kitchen.run_until(5s)
  kitchen.antenna.cat = miso

  // The survey gets there at 25.5 s, and a check sooner. No other read is due until 32 s.
  (checks_from, fed_by) = each<(Duration?, Duration)>((none, 26s), (10s, 12s))
  kitchen.checks_from = checks_from
  expect kitchen.run_until(fed_by).all(setting => setting == 50)
  expect kitchen.board.lid.position() != :shut
}

test "the levels of an earlier bowl don't hide a lower peak of this one" {
  var kitchen = Kitchen.new(peaks([(60, 1000)]))
  _ = kitchen.run_until(64s)
  kitchen.antenna.levels = [100; 64]
  kitchen.antenna.levels[9] = 600
  _ = kitchen.run_until(70s)
  expect kitchen.antenna.setting == 9
}

// Any levels at all, so long as the best are high enough to read on. There's a second peak that may
// be as high as the first, or very nearly.
data Shape { ground: Ground, top: Setting, top_level: Readable, second: Setting, drop: u8 }
type Ground = flat(Level) | jagged(Levels) | hill(Setting)
type Readable = Int where 600 <= it <= 1023

fn Shape.levels(self) -> Levels {
  var levels = match @ground {
    :flat(level) => [level; 64]
    :jagged(jagged) => jagged
    :hill(top) => peaks([(top, 550)])
  }

  levels[@second] = @top_level - @drop
  levels[@top] = @top_level
  levels
}

type Millis = Int where 0 <= it <= 60_000

test "a minute after any change of bowl, reads are on its best setting and Miso is noticed at once" (
  earlier: Shape,
  shape: Shape,
  changes_ms: Millis,
  comes_ms: Millis,
  checks_ms: Millis?,
  holds_lid_open: Bool,
  noise: Noise,
) {
  (changes, levels) = (changes_ms * 1ms, shape.levels())
  var kitchen = Kitchen {
    antenna: FakeAntenna { levels: earlier.levels(), noise },
    checks_from: checks_ms.map(ms => changes + ms * 1ms),
    holds_lid_open,
  }

  _ = kitchen.run_until(changes)
  kitchen.antenna.levels = levels
  _ = kitchen.run_until(changes + 1m)

  // Noise can mislead a comparison by twice its size, and a setting may take two to be chosen.
  comes = changes + 1m + comes_ms * 1ms
  good_enough = (try levels.max()) - 4 * noise
  expect kitchen.run_until(comes).all(setting => levels[setting] >= good_enough)

  kitchen.antenna.cat = miso
  _ = kitchen.run_until(comes + 600ms)
  expect kitchen.board.lid.position() != :shut and kitchen.driver.visits().size == 1
  expect (kitchen.driver.bowl_report() is none) or checks_ms is not none
}

test "whatever the bowl, an idle antenna is on for under 0.3% of the time" (
  shape: Shape,
  noise: Noise,
) {
  var kitchen = Kitchen { antenna: FakeAntenna { levels: shape.levels(), noise } }
  _ = kitchen.run_until(1m)
  before = kitchen.antenna.time_on()
  _ = kitchen.run_until(6m)
  expect kitchen.antenna.time_on() - before < 5m * 3 / 1000
}
