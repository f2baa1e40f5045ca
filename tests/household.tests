// Puts the feeder through generated households, and judges it by what's really in the kitchen,
// and not by what the driver believes.

import feeder { Feeder, Identity }
import ../hardware { Antenna, Motion, Motor, Setting }
import ../simulator { Board, Bowl, Cat, Obstacle, Percent }

const miso = Identity { number: 0x0ca7_f00d }
const bandit = Identity { number: 0x0ca7_f00c }

table Spot | distance_mm: Size {
  away     | 3000
  watching | 220
  fading   | 155
  sniffing | 110
  eating   | 60
}

// The kitchen stays like this for up to five seconds.
data Scene {
  miso: Spot = :away,
  bandit: Spot = :away,
  best_setting: Setting = 20,
  head_under_lid: Percent? = none,
  paw_on_lid: Percent? = none,
  fiftieths: u8 = 255,
}

type Household {
  board: Board,
  driver: Feeder = Feeder.new([miso]),
  miso_last_near: Duration = -1h,
  miso_last_unclear: Duration = 0s,
}

fn Household.play(edit self, scene: Scene) {
  @board.bowl = Bowl { best_setting: scene.best_setting, best_level: 800 }
  @board.cats = [
    Cat { tag: miso, distance_mm: scene.miso.distance_mm },
    Cat { tag: bandit, distance_mm: scene.bandit.distance_mm },
  ]

  @board.lid.under = scene.head_under_lid.map(percent_open => Obstacle { percent_open })
  @board.lid.on_top = scene.paw_on_lid.map(percent_open => Obstacle { percent_open })

  end = @board.now + 20ms * scene.fiftieths
  while @board.now < end {
    now = @board.now
    before = @board.lid.motion
    wake_time = with Antenna, Motor = edit @board { @driver.step(now) }
    @judge(scene, before)
    @board.wait_until(min(wake_time, end))
  }
}

fn Household.judge(edit self, scene: Scene, before: Motion) {
  now = @board.now
  if scene.miso != :away { @miso_last_near = now }
  is_miso_clear = scene.miso == :eating and scene.bandit != :eating
  if not is_miso_clear { @miso_last_unclear = now }

  // A resting lid only opens with Miso there, and doesn't close while she's eating undisturbed.
  motion = @board.lid.motion
  if before == :stopped and motion == :opening { expect now - @miso_last_near <= 300ms }
  if before != :closing and motion == :closing { expect now - @miso_last_unclear <= 300ms }

  // The motor never presses on a head for long, nor strains against a paw.
  expect @board.lid.longest_pinch <= 13ms and @board.lid.longest_push <= 113ms
  expect @board.antenna_time <= (now + 250ms) / 6
}

test "no household hurts a cat, feeds the thief or wedges the feeder" (
  scenes: List<Scene>,
  seed: u8,
) {
  var home = Household { board: Board(seed) }
  for scene in scenes.first_items(12) { home.play(scene) }

  for _ in 0..2 { home.play(Scene {}) }
  expect home.board.lid.position() == :shut
  home.play(Scene { miso: :eating })
  expect home.board.lid.position() == :open
  expect home.driver.visits().all(visit => visit.cat == miso or visit.cat == bandit)
}
