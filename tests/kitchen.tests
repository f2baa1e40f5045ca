// A driver on a simulated board, with the ways that the tests run it and watch its lid.
//
// Each of those takes the cats that are there meanwhile, and by default there are none. An `end` is
// by the kitchen's clock, which shows the time since start-up until it's set.

import feeder { Feeder }
import ../hardware { Antenna, Motion, Motor, Setting, read_time }
import ../simulator { Board, Cat, Obstacle, Percent }
import ./cats { bandit, miso }
import ./fake_antenna { FakeAntenna, Levels, Noise }

pub data Kitchen {
  driver: Feeder = Feeder.new([miso]),
  board: Board = Board.new(),

  // This takes the place of the board's antenna, and only notices the first of the cats.
  fake_antenna: FakeAntenna? = none,

  // From this time on, the owner asks for one bowl check after another.
  checks_from: Duration? = none,

  // The owner keeps the lid lifted, so every round reads.
  holds_lid_open: Bool = false,

  // Each step comes this long after the time that the driver asked for.
  lateness: Duration = 0s,

  // How far the kitchen's clock is ahead of the time since start-up.
  clock_ahead: Duration = 0s,
}

// How one of the driver's steps left the board. It `is_move` if it changed what the motor does.
pub data Step {
  time: Duration,
  wake_time: Duration,
  motion: Motion,
  is_move: Bool,
  percent_open: Int,
  has_started_read: Bool,
  setting: Setting,
}

// A kitchen with a made-up antenna.
pub fn Kitchen.with_levels(levels: Levels, noise: Noise = 0) -> Kitchen {
  Kitchen { fake_antenna: FakeAntenna { levels, noise } }
}

pub fn Kitchen.change_levels(edit self, levels: Levels) {
  edit antenna = @fake_antenna else panic("the board's own antenna takes a bowl")
  antenna.levels = levels
}

pub fn Kitchen.clock(self) -> Duration { @board.now + @clock_ahead }

// Sets the driver's clock too.
pub fn Kitchen.set_clock(edit self, time: Duration) {
  @clock_ahead = time - @board.now
  @driver.set_clock(time)
}

pub fn Kitchen.setting(self) -> Setting { @fake_antenna?.setting else @board.setting }

pub fn Kitchen.antenna_time(self) -> Duration { @fake_antenna?.time_on() else @board.antenna_time }

// Steps the driver once, and doesn't wait afterward.
pub fn Kitchen.step(edit self, cats: [Cat] = []) -> Step {
  (time, motion, antenna_time) = (@board.now, @board.lid.motion, @antenna_time())
  if @checks_from is some(start) and time >= start { @driver.check_bowl() }
  if @holds_lid_open {
    @driver.start_hold()
    @board.lid.force_to(100)
  }

  @board.cats = copy cats
  wake_time = if edit @fake_antenna is some(antenna) {
    antenna.cat = cats.first()?.tag
    with Antenna = edit antenna, Motor = edit @board { @driver.step(time) }
  } else {
    with Antenna, Motor = edit @board { @driver.step(time) }
  }

  Step {
    time,
    wake_time,
    motion: @board.lid.motion,
    is_move: @board.lid.motion != motion,
    percent_open: @board.lid.percent_open(),
    has_started_read: @antenna_time() - antenna_time >= read_time,
    setting: @setting(),
  }
}

// Runs until `end`, and lists the steps. They come when the driver asks, unless that's more than
// `longest_sleep` away.
pub fn Kitchen.steps_until(
  edit self,
  end: Duration,
  cats: [Cat] = [],
  longest_sleep: Duration = 1h,
) -> List<Step> {
  var steps = List<Step>()
  while @clock() < end {
    step = @step(cats)
    steps.push(step)
    next_step = min(step.wake_time + @lateness, step.time + longest_sleep)
    @board.wait_until(min(next_step, end - @clock_ahead))
  }

  steps
}

pub fn Kitchen.run_until(edit self, end: Duration, cats: [Cat] = []) { _ = @steps_until(end, cats) }

pub fn Kitchen.run(edit self, span: Duration, cats: [Cat] = []) {
  @run_until(@clock() + span, cats)
}

pub fn Kitchen.moves_until(edit self, end: Duration, cats: [Cat] = []) -> List<Step> {
  @steps_until(end, cats).filter(step => step.is_move)
}

pub fn Kitchen.reads_until(edit self, end: Duration, cats: [Cat] = []) -> List<Step> {
  @steps_until(end, cats).filter(step => step.has_started_read)
}

// Checks that the lid rests at this place throughout, even at steps that come early.
pub fn Kitchen.expect_lid_stays_until(
  edit self,
  percent_open: Int,
  end: Duration,
  cats: [Cat] = [],
) {
  expect @board.lid.percent_open() == percent_open
  steps = @steps_until(end, cats, longest_sleep: 50ms)
  expect not steps.is_empty()
  expect steps.all(step => step.percent_open == percent_open and step.motion == :stopped)
}

pub fn Kitchen.expect_lid_stays(edit self, percent_open: Int, span: Duration, cats: [Cat] = []) {
  @expect_lid_stays_until(percent_open, @clock() + span, cats)
}

pub fn Kitchen.expect_lid_shut_by(edit self, end: Duration, cats: [Cat] = []) {
  @run_until(end, cats)
  expect @board.lid.position() == :shut
}

// Checks that by `end`, the lid has closed onto something at this place and then opened fully.
pub fn Kitchen.expect_lid_backs_fully_off(edit self, percent_open: Int, end: Duration) {
  moves = @moves_until(end).map(move => (move.motion, move.percent_open))
  expect moves.size == 3 and moves[0].0 == :closing
  expect moves[1] == (:opening, percent_open) and moves[2] == (:stopped, 100)
}

// Lifts the lid, and leaves something under it there.
pub fn Kitchen.prop_lid(edit self, percent_open: Percent, load_grams: u16 = 400) {
  @board.lid.force_to(percent_open)
  @board.lid.under = Obstacle { percent_open, load_grams }
}

// Miso has been there for two seconds.
pub fn kitchen_with_open_lid() -> Kitchen {
  var kitchen = Kitchen {}
  kitchen.run(2s, [Cat { tag: miso }])
  expect kitchen.board.lid.position() == :open
  kitchen
}

// Bandit comes at 10 s, and has just got a claw under the lid at 30 s.
pub fn kitchen_with_claw(load_grams: u16 = 400) -> Kitchen {
  var kitchen = Kitchen {}
  kitchen.run(10s)
  kitchen.run(20s, [Cat { tag: bandit }])
  kitchen.prop_lid(1, load_grams)
  kitchen
}
