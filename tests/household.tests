// Puts the feeder through generated households, and judges it by what's really in the kitchen,
// and not by what the driver believes.

import feeder { BowlReport, Feeder, Identity, Visit }
import ../hardware { Antenna, Motion, Motor, Setting, read_time }
import ../simulator { Board, Bowl, Cat, Obstacle, Percent }
import ./cats { bandit, miso, tofu }

table Spot | distance_mm: Size {
  away     | 3000
  watching | 220
  fading   | 155
  sniffing | 110
  eating   | 60
}

type Request = start_hold | end_hold

// The kitchen stays like this for up to five seconds. Miso and Tofu are both allowed, and take
// turns as the dieter. A scene may begin with a new driver, whatever the old one was doing,
// with the owner starting or ending a hold or asking for a bowl check, and with someone lifting the
// lid.
data Scene {
  has_new_driver: Bool = false,
  request: Request? = none,
  checks_bowl: Bool = false,
  dieter: Spot = :away,
  is_tofu: Bool = false,
  thief: Spot = :away,
  best_setting: Setting = 20,
  lid_lifted_to: Percent? = none,
  head_under_lid: Percent? = none,
  paw_on_lid: Percent? = none,
  fiftieths: u8 = 255,
}

fn Scene.dieter_tag(self) -> Identity {
  if @is_tofu { tofu } else { miso }
}

fn Scene.is_near(self, cat: Identity) -> Bool {
  (cat == @dieter_tag() and @dieter != :away) or (cat == bandit and @thief != :away)
}

// The cat that has the bowl to herself, whose tag every read should find.
fn Scene.sole_eater(self) -> Identity? {
  match (@dieter == :eating, @thief == :eating) {
    (true, false) => @dieter_tag()
    (false, true) => bandit
    else => none
  }
}

fn Scene.set_up(self, edit board: Board) {
  board.bowl = Bowl { best_setting: @best_setting, best_level: 800 }
  board.cats = [
    Cat { tag: @dieter_tag(), distance_mm: @dieter.distance_mm },
    Cat { tag: bandit, distance_mm: @thief.distance_mm },
  ]
}

// What a probe at this setting gives, on a board that no driver has touched.
fn Scene.level_at(self, setting: Setting) -> Int {
  var board = Board.new()
  @set_up(edit board)
  with Antenna = edit board {
    Antenna.tune(setting)
    Antenna.probe()
  }
}

// How things really stood at one of the driver's steps.
data Snapshot { time: Duration, scene: Scene, is_lid_shut: Bool, is_held: Bool }

type Household {
  board: Board,

  // If it slips, an obstacle holds the lid without a load that the driver could feel.
  is_clutch_slipping: Bool = false,
  driver: Feeder = Feeder.new([miso, tofu]),
  dieter_last_near: Duration = -1h,
  dieter_last_unclear: Duration = 0s,
  motion_began: Duration = 0s,
  paw_last_on_lid: Duration = -1h,
  hold_ends: Duration = 0s,

  // When the owner asked for a check that hasn't finished, and the report that she last saw.
  check_asked: Duration? = none,
  report: BowlReport? = none,

  // Whether this driver has had a step yet, and when the lid was pried from shut behind its back.
  is_driver_new: Bool = true,
  pried_at: Duration? = none,
  history: List<Snapshot> = [],
}

fn Household.play(edit self, scene: Scene) {
  if scene.has_new_driver {
    (@driver, @is_driver_new, @hold_ends) = (Feeder.new([miso, tofu]), true, 0s)
    (@check_asked, @report) = (none, none)
  }

  // No time passes before the next step, so a hold's two minutes start now.
  if scene.request == :start_hold {
    @driver.start_hold()
    @hold_ends = @board.now + 2m
  } else if scene.request == :end_hold {
    @driver.end_hold()
    @hold_ends = 0s
  }

  if scene.checks_bowl {
    @driver.check_bowl()
    @check_asked = @check_asked else @board.now
  }

  if scene.lid_lifted_to is some(percent_open) and percent_open > @board.lid.percent_open() {
    @board.lid.force_to(percent_open)
  }

  scene.set_up(edit @board)
  load_grams: u16 = if @is_clutch_slipping { 100 } else { 400 }
  @board.lid.under = scene.head_under_lid.map(percent_open => Obstacle { percent_open, load_grams })
  @board.lid.on_top = scene.paw_on_lid.map(percent_open => Obstacle { percent_open, load_grams })

  start = @board.now
  end = start + 20ms * scene.fiftieths
  var reads_started = 0
  while @board.now < end {
    (now, before, antenna_time) = (@board.now, @board.lid.motion, @board.antenna_time)
    wake_time = with Antenna, Motor = edit @board { @driver.step(now) }
    if @board.antenna_time - antenna_time >= read_time { reads_started += 1 }
    (is_lid_shut, is_held) = (@board.lid.position() == :shut, now < @hold_ends)
    @judge(scene, before, is_held)
    @history.push(Snapshot { time: now, scene, is_lid_shut, is_held })
    @judge_check(now)
    @is_driver_new = false
    @board.wait_until(min(wake_time, end))
  }

  // The last read may still be running, so it takes three to be sure of two.
  if reads_started >= 3 and scene.sole_eater() is some(cat) {
    expect @driver.visits().any(visit => visit.cat == cat and visit.last_seen >= start)
  }
}

fn Household.judge(edit self, scene: Scene, before: Motion, is_held: Bool) {
  now = @board.now
  if scene.dieter != :away { @dieter_last_near = now }
  if scene.sole_eater() != scene.dieter_tag() { @dieter_last_unclear = now }
  if scene.paw_on_lid is not none { @paw_last_on_lid = now }
  @note_prying(before)
  if before == :opening { @judge_opening() }

  // During a hold, it may be the owner's hand that's under a resting lid.
  motion = @board.lid.motion
  if is_held and before != :closing { expect motion != :closing }
  if is_held and motion == :stopped { @pried_at = none }

  // A resting lid only opens with a dieter there, and doesn't close while she's eating undisturbed.
  if before == :stopped and motion == :opening { expect now - @dieter_last_near <= 300ms }
  if before != :closing and motion == :closing { expect now - @dieter_last_unclear <= 300ms }

  // The motor never runs one way for over two seconds, plus a wait and the probes of two steps.
  if before != :stopped { expect now - @motion_began <= 2016ms }
  if motion != before { @motion_began = now }

  // If it can feel them, it never presses on a head for long, nor strains against a paw.
  if not @is_clutch_slipping {
    expect @board.lid.longest_pinch <= 13ms and @board.lid.longest_push <= 113ms
  }

  expect @board.antenna_time <= (now + 250ms) / 6
}

fn Household.note_prying(edit self, before: Motion) {
  if @is_driver_new or @board.lid.position() != :ajar {
    @pried_at = none
  } else if before == :stopped and @history.last() is some(previous) {
    if previous.is_lid_shut and not previous.is_held { @pried_at = @board.now }
  }
}

// Judges how far the motor has taken the lid, at a step that found it opening.
fn Household.judge_opening(self) {
  running_time = @board.now - @motion_began

  // It doesn't finish the job for a thief who has pried the lid, unless a dieter has come since.
  if @pried_at is some(time) and time - @dieter_last_near > 300ms { expect running_time <= 216ms }

  // Unless a paw or a restart stops it, it does let go of him, and all the way off anyone else.
  is_cut_short = @board.lid.motion != :opening and @board.lid.position() != :open
  if is_cut_short and not @is_driver_new and @motion_began - @paw_last_on_lid > 50ms {
    expect @pried_at is not none and running_time >= 197ms
  }
}

// The report only changes when a check that was asked for finishes, which takes under two seconds.
fn Household.judge_check(edit self, now: Duration) {
  if @check_asked is some(asked) { expect now - asked <= 2s }
  if @driver.bowl_report() == @report { return }

  asked = @check_asked else panic("the report changed, though no check was asked for")
  report = @driver.bowl_report() else panic("the report was lost")
  expect report.finished == now

  // Each level is, but for noise, what that setting really gave at some time during the check.
  var scenes = @history.filter(snapshot => snapshot.time >= asked).map(snapshot => snapshot.scene)
  scenes.dedup()
  for setting, level in report.levels {
    expect scenes.any(scene => (scene.level_at(setting) - level).abs() <= 4)
  }

  (@check_asked, @report) = (none, report)
}

// How things stood during the reads that began from `first` to `last`.
fn Household.during_reads(self, first: Duration, last: Duration) -> List<Snapshot> {
  @history.filter(snapshot => first <= snapshot.time <= last + 40ms)
}

fn Household.judge_visit(self, visit: Visit) {
  expect visit.is_allowed == (visit.cat != bandit)
  for time in [visit.arrived, visit.last_seen] {
    snapshots = @during_reads(time, time)
    expect snapshots.any(snapshot => snapshot.scene.is_near(visit.cat))
    if snapshots.all(snapshot => not snapshot.is_lid_shut) { expect visit.found_lid_open }
  }

  if @during_reads(visit.arrived, visit.last_seen).all(snapshot => snapshot.is_lid_shut) {
    expect not visit.found_lid_open
  }
}

// Plays the scenes, lets any hold run out, and then checks that the feeder still works for each
// cat.
fn Household.live_through(edit self, scenes: [Scene]) {
  for scene in scenes.first_items(12) { @play(scene) }
  while @board.now < @hold_ends { @play(Scene {}) }

  for (scene, is_fed) in [
    (Scene { dieter: :eating }, true),
    (Scene { thief: :eating }, false),
    (Scene { dieter: :eating, is_tofu: true }, true),
  ] {
    for _ in 0..2 { @play(Scene {}) }
    expect @board.lid.position() == :shut
    start = @board.now
    @play(scene)
    expect @board.lid.position() == if is_fed { :open } else { :shut }

    visit = @driver.visits().last() else panic("no visit was listed")
    expect visit.cat == scene.sole_eater() and visit.found_lid_open == is_fed
    expect start - 40ms <= visit.arrived <= start + 500ms
  }

  for visit in @driver.visits() { @judge_visit(visit) }
}

test "no household hurts a cat, feeds the thief, wedges the feeder or spoils the visits" (
  scenes: List<Scene>,
  seed: u8,
) {
  var home = Household { board: Board(seed) }
  home.live_through(scenes)
}

test "no household with a slipping clutch comes to harm, though the lid can only go by the time" (
  scenes: List<Scene>,
  seed: u8,
) {
  var home = Household { board: Board(seed), is_clutch_slipping: true }
  home.live_through(scenes)
}

test "no household comes to harm if the thief begins by prying the lid, and stays under it" (
  gap: Percent,
  is_clutch_slipping: Bool,
  scenes: List<Scene>,
  seed: u8,
) {
  var home = Household { board: Board(seed), is_clutch_slipping }
  home.play(Scene { thief: :eating })
  home.play(Scene { thief: :eating, lid_lifted_to: gap, head_under_lid: gap })
  home.live_through(scenes)
}
