// A driver on a simulated board, with the ways that the tests run it and watch its lid.
//
// Each of those takes the cats that are there meanwhile, and by default there are none.

import feeder { Feeder }
import ../hardware { Antenna, Motion, Motor }
import ../simulator { Board, Cat, Obstacle, Percent }
import ./cats { bandit, miso }

pub data Kitchen { driver: Feeder = Feeder.new([miso]), board: Board = Board.new() }

// How one of the driver's steps left the board. It `is_move` if it changed what the motor does.
pub data Step { time: Duration, motion: Motion, is_move: Bool, percent_open: Int }

// Runs until `end`, and lists the steps. They come when the driver asks, unless that's more than
// `longest_sleep` away.
pub fn Kitchen.steps_until(
  edit self,
  end: Duration,
  cats: [Cat] = [],
  longest_sleep: Duration = 1h,
) -> List<Step> {
  @board.cats = copy cats
  var steps = List<Step>()
  while @board.now < end {
    (time, before) = (@board.now, @board.lid.motion)
    wake_time = with Antenna, Motor = edit @board { @driver.step(time) }
    steps.push(Step {
      time,
      motion: @board.lid.motion,
      is_move: @board.lid.motion != before,
      percent_open: @board.lid.percent_open(),
    })

    @board.wait_until(min(min(wake_time, time + longest_sleep), end))
  }

  steps
}

pub fn Kitchen.run_until(edit self, end: Duration, cats: [Cat] = []) { _ = @steps_until(end, cats) }

pub fn Kitchen.run(edit self, span: Duration, cats: [Cat] = []) {
  @run_until(@board.now + span, cats)
}

pub fn Kitchen.moves_until(edit self, end: Duration, cats: [Cat] = []) -> List<Step> {
  @steps_until(end, cats).filter(step => step.is_move)
}

// Checks that the lid rests at this place throughout, even at steps that come early.
pub fn Kitchen.expect_lid_stays_until(
  edit self,
  percent_open: Int,
  end: Duration,
  cats: [Cat] = [],
) {
  expect @board.lid.percent_open() == percent_open
  steps = @steps_until(end, cats, longest_sleep: 50ms)
  expect not steps.is_empty()
  expect steps.all(step => step.percent_open == percent_open and step.motion == :stopped)
}

pub fn Kitchen.expect_lid_stays(edit self, percent_open: Int, span: Duration, cats: [Cat] = []) {
  @expect_lid_stays_until(percent_open, @board.now + span, cats)
}

pub fn Kitchen.expect_lid_shut_by(edit self, end: Duration, cats: [Cat] = []) {
  @run_until(end, cats)
  expect @board.lid.position() == :shut
}

// Checks that by `end`, the lid has closed onto something at this place and then opened fully.
pub fn Kitchen.expect_lid_backs_fully_off(edit self, percent_open: Int, end: Duration) {
  moves = @moves_until(end).map(move => (move.motion, move.percent_open))
  expect moves.size == 3 and moves[0].0 == :closing
  expect moves[1] == (:opening, percent_open) and moves[2] == (:stopped, 100)
}

// Lifts the lid, and leaves something under it there.
pub fn Kitchen.prop_lid(edit self, percent_open: Percent, load_grams: u16 = 400) {
  @board.lid.force_to(percent_open)
  @board.lid.under = Obstacle { percent_open, load_grams }
}

// Miso has been there for two seconds.
pub fn kitchen_with_open_lid() -> Kitchen {
  var kitchen = Kitchen {}
  kitchen.run(2s, [Cat { tag: miso }])
  expect kitchen.board.lid.position() == :open
  kitchen
}

// Bandit comes at 10 s, and has just got a claw under the lid at 30 s.
pub fn kitchen_with_claw(load_grams: u16 = 400) -> Kitchen {
  var kitchen = Kitchen {}
  kitchen.run(10s)
  kitchen.run(20s, [Cat { tag: bandit }])
  kitchen.prop_lid(1, load_grams)
  kitchen
}
