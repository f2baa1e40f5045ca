// Mornings with meal times, on the simulator.

import feeder { Feeder, Identity, Meal, Plan, TimeLeft, Visit }
import ../simulator { Cat, Obstacle }
import ./cats { bandit, miso, tofu }
import ./kitchen { Kitchen }

// The time of day that's written as "07:01" or "07:01:30". These helpers take a Text, because a
// thorough run damages each Str, and would then simulate days on end for a time such as "70".
fn time(text: Text) -> Duration {
  var total = 0s, unit = 1h
  for part in text.split(':') {
    total += unit * (part.to_int() else panic("that's no time of day"))
    unit = unit / 60
  }

  total
}

fn meal(start: Text, end: Text, allowance: Duration = 60s) -> Meal {
  Meal { start: time(start), end: time(end), allowance }
}

fn breakfasts(first_allowance: Duration = 60s) -> Plan {
  :meals([meal("07:00", "07:10", first_allowance), meal("07:20", "07:30")])
}

fn one_breakfast() -> Plan { :meals([meal("07:00", "08:00", 180s)]) }

// Tofu may eat at any time, and Miso has this plan.
fn kitchen_at(clock: Text, take plan: Plan = breakfasts()) -> Kitchen {
  var kitchen = Kitchen {}
  kitchen.set_clock(time(clock))
  kitchen.restart(plan)
  kitchen
}

fn Kitchen.restart(edit self, take plan: Plan = breakfasts()) {
  @driver = Feeder.new([tofu])
  @driver.set_plan(miso, plan)
  @driver.set_clock(@clock())
}

fn Kitchen.most_open_until(edit self, end: Duration, cat: Identity) -> Int {
  steps = @steps_until(end, [Cat { tag: cat }], longest_sleep: 50ms)
  steps.map(step => step.percent_open).max() else panic("that time has passed")
}

// Whether the lid opens for a cat who's there between these times. It opens fully, or not at all.
fn Kitchen.lets_in(edit self, cat: Identity, start: Text, end: Text) -> Bool {
  @expect_lid_shut_by(time(start))
  most = @most_open_until(time(end), cat)
  expect most is 0 | 100
  most == 100
}

fn Kitchen.visit(self, at: Int) -> Visit { @driver.visits()[at] }
fn Kitchen.allowed(self) -> List<Bool> { @driver.visits().map(visit => visit.is_allowed) }

test "Miso waits for her meal, is let in when it starts, and has the rest of her allowance left" {
  var kitchen = kitchen_at("06:59")
  kitchen.expect_lid_stays_until(0, time("06:59:10"))
  kitchen.expect_lid_stays_until(0, time("07:00"), [Cat { tag: miso }])
  kitchen.run_until(time("07:00:04"), [Cat { tag: miso }])
  kitchen.expect_lid_stays_until(100, time("07:00:30"), [Cat { tag: miso }])
  kitchen.expect_lid_shut_by(time("07:00:35"))
  kitchen.expect_lid_stays_until(0, time("07:01"))

  eaten = kitchen.visit(0).eating_time
  expect kitchen.allowed() == [true] and 26s <= eaten <= 30s
  expect [miso, tofu, bandit].map(cat => kitchen.driver.time_left(cat))
    == [:time(60s - eaten), :no_limit, :nothing]
  kitchen.expect_lid_stays_until(0, time("07:15"))
  expect kitchen.driver.time_left(miso) == :nothing
}

test "Miso finishes the visit in which her allowance runs out, and then waits for her next meal" {
  var kitchen = kitchen_at("06:59")
  expect kitchen.lets_in(miso, "07:01", "07:01:40")
  expect kitchen.lets_in(miso, "07:03", "07:03:02")
  kitchen.expect_lid_stays_until(100, time("07:03:40"), [Cat { tag: miso }])
  kitchen.expect_lid_shut_by(time("07:03:45"))
  expect not kitchen.lets_in(miso, "07:05", "07:05:40")
  expect kitchen.lets_in(miso, "07:21", "07:21:40")

  expect kitchen.allowed() == [true, true, false, true]
  expect [0, 1, 3].all(at => 38s <= kitchen.visit(at).eating_time <= 40s)
  expect kitchen.visit(2).eating_time == 0s
}

test "Miso eats on past the end of her meal, and later the antenna rests while she sits there" {
  var kitchen = kitchen_at("06:59")
  expect kitchen.lets_in(miso, "07:09:50", "07:09:52")
  kitchen.expect_lid_stays_until(100, time("07:12"), [Cat { tag: miso }])
  kitchen.expect_lid_shut_by(time("07:12:05"))
  expect 128s <= kitchen.visit(0).eating_time <= 130s

  kitchen.expect_lid_stays_until(0, time("07:13"))
  antenna_time = kitchen.board.antenna_time
  kitchen.expect_lid_stays_until(0, time("07:19"), [Cat { tag: miso }])
  expect kitchen.board.antenna_time - antenna_time < 6m * 3 / 100
}

test "outside her meals Miso is treated like the thief, after Tofu and when she pries the lid" {
  var kitchen = kitchen_at("06:59")
  expect kitchen.lets_in(tofu, "06:59:10", "06:59:30")
  kitchen.expect_lid_shut_by(time("06:59:35"), [Cat { tag: miso }])
  kitchen.expect_lid_stays_until(0, time("06:59:40"), [Cat { tag: miso }])
  if each(false, true) {
    kitchen.board.lid.force_to(1)
    kitchen.board.lid.under = Obstacle { percent_open: 1, load_grams: 400 }
    most = kitchen.most_open_until(time("06:59:55"), miso)
    expect most <= 25 and kitchen.driver.last_blocked() is not none
  } else {
    kitchen.expect_lid_stays_until(0, time("06:59:55"), [Cat { tag: miso }])
    expect 2s <= kitchen.visit(1).eating_time <= 5s
  }

  expect kitchen.allowed() == [true, false] and kitchen.visit(1).found_lid_open
}

test "new plans keep the counts and the visits, and don't close the lid on a cat" {
  var kitchen = kitchen_at("06:59")
  expect kitchen.lets_in(miso, "07:01", "07:01:40")
  kitchen.run_until(time("07:02"))
  kitchen.driver.set_plan(miso, breakfasts(first_allowance: 30s))
  expect not kitchen.lets_in(miso, "07:03", "07:03:40")
  kitchen.run_until(time("07:04"))
  kitchen.driver.set_plan(miso, breakfasts(first_allowance: 120s))
  kitchen.run_until(time("07:04:01"))
  expect kitchen.driver.time_left(miso) is :time(left) and 80s <= left <= 82s
  expect kitchen.lets_in(miso, "07:05", "07:05:40")

  expect kitchen.lets_in(tofu, "07:06", "07:06:30")
  kitchen.driver.set_plan(tofu, :meals([]))
  kitchen.expect_lid_stays_until(100, time("07:07"), [Cat { tag: tofu }])
  expect not kitchen.lets_in(tofu, "07:08", "07:08:10")

  kitchen.run_until(time("07:09"))
  kitchen.driver.set_plan(bandit, :any_time)
  expect kitchen.lets_in(bandit, "07:10", "07:10:10")
  expect kitchen.driver.visits().map(visit => visit.cat) == [miso, miso, miso, tofu, tofu, bandit]
  expect kitchen.allowed() == [true, false, true, true, false, true]
}

test "a plan that's refused leaves the old one, and meals may touch" {
  var kitchen = kitchen_at("06:59")
  (first, second) = each(
    (meal("07:00", "08:00"), meal("07:59", "09:00")),
    (meal("23:00", "01:00"), meal("00:30", "02:00")),
    (meal("05:00", "05:00"), meal("12:00", "13:00")),
    (meal("12:00", "13:00"), meal("05:00", "05:00")),
  )

  expect kitchen.driver.set_plan(miso, :meals([first, second])) fails :overlap(_, _)
  expect kitchen.driver.set_plan(miso, :meals([meal("07:00", "08:00", 0s)])) fails :no_allowance(_)
  expect kitchen.driver.set_plan(miso, :meals([meal("07:00", "24:00")])) fails :outside_day(_)
  expect kitchen.driver.set_clock(24h) fails :outside_day(_)
  kitchen.run_until(time("07:01"))
  expect kitchen.driver.time_left(miso) == :time(60s)

  kitchen.driver.set_plan(miso, :meals([meal("08:00", "09:00"), meal("07:00", "08:00", 5s)]))
  kitchen.run_until(time("07:01:01"))
  expect kitchen.driver.time_left(miso) == :time(5s)
}

test "setting the clock only renews an allowance if it goes forward over the start of a meal" {
  (start, end, is_renewed) = each(("00:00", "00:00", true), ("23:00", "01:00", false))
  var kitchen = kitchen_at("23:50", :meals([meal(start, end, 30s)]))
  expect kitchen.lets_in(miso, "23:51", "23:51:40")
  kitchen.run_until(time("23:53"))
  kitchen.set_clock(time("23:52"))
  expect not kitchen.lets_in(miso, "23:54", "23:54:10")
  kitchen.run_until(time("23:59"))
  kitchen.set_clock(time("00:01"))
  expect kitchen.lets_in(miso, "00:02", "00:02:10") == is_renewed
}

test "a new driver lets Miso finish a meal that has ended, and keeps her out afterward" {
  var kitchen = kitchen_at("06:59")
  expect kitchen.lets_in(miso, "07:09:50", "07:11")
  kitchen.restart()
  kitchen.expect_lid_stays_until(100, time("07:12"), [Cat { tag: miso }])
  kitchen.expect_lid_shut_by(time("07:12:05"))
  expect not kitchen.lets_in(miso, "07:13", "07:13:10")
}

test "a new driver doesn't keep the lid open for a cat with no meals" {
  var kitchen = kitchen_at("06:59")
  expect kitchen.lets_in(miso, "07:09:50", "07:11")
  kitchen.restart(:meals([]))
  kitchen.expect_lid_shut_by(time("07:11:05"), [Cat { tag: each(miso, bandit) }])
}

test "a new driver that has sensed the lid shut doesn't keep it open for a cat who isn't due" {
  var kitchen = kitchen_at("06:59")
  kitchen.run_until(time("06:59:10"), [Cat { tag: miso }])
  kitchen.restart()
  kitchen.expect_lid_stays_until(0, time("06:59:11"), [Cat { tag: miso }])
  kitchen.board.lid.force_to(100)
  kitchen.expect_lid_shut_by(time("06:59:16"), [Cat { tag: miso }])
}

test "a restart renews Miso's allowance, and forgets the clock and the plans" {
  var kitchen = kitchen_at("06:59")
  expect kitchen.lets_in(miso, "07:01", "07:02:10")
  expect not kitchen.lets_in(miso, "07:03", "07:03:10")
  kitchen.restart()
  expect kitchen.lets_in(miso, "07:04", "07:04:10")

  kitchen.driver = Feeder.new([])
  kitchen.driver.set_plan(tofu, :meals([meal("00:05", "00:06")]))
  expect not kitchen.lets_in(miso, "07:04:20", "07:04:30")

  // The board started at 06:59, so its five minutes and a half are what this driver goes by.
  expect kitchen.driver.time_left(tofu) == :time(60s)
}

test "a visit that's dropped while Miso eats doesn't win her more time" {
  var kitchen = Kitchen { driver: Feeder.new([], max_visits: 1) }
  kitchen.set_clock(time("07:00"))
  kitchen.driver.set_plan(miso, breakfasts())
  kitchen.run_until(time("07:00:10"), [Cat { tag: miso }])
  kitchen.expect_lid_stays_until(100, time("07:00:12"), [Cat { tag: bandit }])
  kitchen.expect_lid_stays_until(100, time("07:00:20"), [Cat { tag: miso }])
  expect kitchen.driver.dropped_visits() == 2 and 7s <= kitchen.visit(0).eating_time <= 8s
  expect kitchen.driver.time_left(miso) is :time(left) and 40s <= left <= 42s
}

// It's 07:00:10, and something on top of the lid lets it open by only 2%.
fn kitchen_with_weight() -> Kitchen {
  var kitchen = kitchen_at("07:00", one_breakfast())
  kitchen.board.lid.on_top = Obstacle { percent_open: 2 }
  kitchen.expect_lid_stays_until(0, time("07:00:10"))
  kitchen
}

test "a jammed lid doesn't use up Miso's meal, and her visit doesn't say that she ate" {
  var kitchen = kitchen_with_weight()
  expect kitchen.most_open_until(time("07:04:10"), miso) == 2
  kitchen.run_until(time("07:04:20"))
  expect kitchen.allowed() == [true] and kitchen.visit(0).found_lid_open
  expect kitchen.visit(0).eating_time == 0s and kitchen.driver.time_left(miso) == :time(180s)

  kitchen.run_until(time("07:04:40"))
  kitchen.board.lid.on_top = none
  expect kitchen.lets_in(miso, "07:05:10", "07:05:12")
  kitchen.expect_lid_stays_until(100, time("07:06:10"), [Cat { tag: miso }])
  kitchen.run_until(time("07:06:20"))
  expect 58s <= kitchen.visit(1).eating_time <= 60s
}

test "eating time starts once a jammed lid has opened fully" {
  var kitchen = kitchen_with_weight()
  kitchen.run_until(time("07:01:40"), [Cat { tag: miso }])
  kitchen.board.lid.on_top = none
  kitchen.run_until(time("07:01:45"), [Cat { tag: miso }])
  kitchen.expect_lid_stays_until(100, time("07:02:40"), [Cat { tag: miso }])
  kitchen.run_until(time("07:02:50"))
  expect kitchen.allowed() == [true] and 54s <= kitchen.visit(0).eating_time <= 60s
}

test "a lid that jams when it's nearly open feeds Miso uncounted" {
  var kitchen = kitchen_at("07:00", one_breakfast())
  kitchen.board.lid.on_top = Obstacle { percent_open: 95, load_grams: 400 }
  kitchen.run_until(time("07:00:10"))
  kitchen.run_until(time("07:00:12"), [Cat { tag: miso }])

  // The motor goes on trying, so the lid isn't at rest.
  steps = kitchen.steps_until(time("07:04:10"), [Cat { tag: miso }])
  expect steps.all(step => step.percent_open == 95)
  kitchen.run_until(time("07:04:20"))
  expect kitchen.allowed() == [true] and kitchen.visit(0).eating_time < 1s
  expect kitchen.driver.time_left(miso) is :time(left) and left >= 179s
}

test "a nap within range uses up Miso's allowance, and she's kept out when she comes to eat" {
  var kitchen = kitchen_at("07:00", one_breakfast())
  napping = Cat { tag: miso, distance_mm: 140 }
  kitchen.run_until(time("07:00:10"))
  kitchen.run_until(time("07:00:15"), [napping])
  kitchen.expect_lid_stays_until(100, time("07:04:10"), [napping])
  kitchen.run_until(time("07:04:20"))
  expect kitchen.driver.time_left(miso) == :nothing
  expect not kitchen.lets_in(miso, "07:05:10", "07:06:10")
}

test "outside her meals, Miso eats at a lid that's held open, but can't keep it open" {
  var kitchen = kitchen_at("06:00", one_breakfast())
  kitchen.run_until(time("06:00:30"))
  kitchen.driver.start_hold()
  kitchen.run_until(time("06:00:35"))
  kitchen.board.lid.force_to(100)
  kitchen.expect_lid_stays_until(100, time("06:00:40"))
  kitchen.expect_lid_stays_until(100, time("06:02:29"), [Cat { tag: miso }])
  kitchen.run_until(time("06:02:32"), [Cat { tag: miso }])
  kitchen.expect_lid_stays_until(0, time("06:03"), [Cat { tag: miso }])
  kitchen.expect_lid_stays_until(0, time("06:03:20"))
  expect kitchen.allowed() == [false] and kitchen.visit(0).found_lid_open
  expect 109s <= kitchen.visit(0).eating_time <= 112s
}

test "setting the clock back into a meal that has just ended doesn't give it to Miso again" {
  var kitchen = kitchen_at("07:55", one_breakfast())
  expect kitchen.lets_in(miso, "07:55:10", "07:58:20")
  kitchen.run_until(time("08:00:01"))
  if each(false, true) { kitchen.driver.set_plan(miso, one_breakfast()) }
  kitchen.set_clock(time("07:59:55"))
  kitchen.run_until(time("07:59:56"))
  expect kitchen.driver.time_left(miso) == :nothing
  kitchen.expect_lid_stays_until(0, time("08:00:56"), [Cat { tag: miso }])
}

test "setting the clock back past the start of Miso's last meal gives her the one before again" {
  var kitchen = kitchen_at("07:55", :meals([meal("07:00", "08:00", 180s), meal("08:00", "09:00")]))
  expect kitchen.lets_in(miso, "07:55:10", "07:58:20")
  kitchen.run_until(time("07:59:50"))
  expect kitchen.driver.time_left(miso) == :nothing

  kitchen.run_until(time("08:00:01"))
  kitchen.set_clock(time("07:59:55"))
  kitchen.run_until(time("07:59:56"))
  expect kitchen.driver.time_left(miso) == :time(180s)
  kitchen.run_until(time("08:00:01"))
  expect kitchen.driver.time_left(miso) == :time(60s)
}

// It's 08:30, and Miso ate for a minute of her breakfast.
fn kitchen_after_breakfast() -> Kitchen {
  var kitchen = kitchen_at("07:55", one_breakfast())
  expect kitchen.lets_in(miso, "07:55:10", "07:56:10")
  kitchen.run_until(time("08:30"))
  kitchen
}

test "setting the clock back into Miso's last meal gives her what she had left of it" {
  var kitchen = kitchen_after_breakfast()
  kitchen.set_clock(time("07:30"))
  kitchen.run_until(time("07:30:01"))
  expect kitchen.driver.time_left(miso) is :time(left) and 120s <= left <= 122s
}

test "a clock that reaches a past meal's start again renews the allowance, and so does a new plan" {
  var set_back = kitchen_after_breakfast(), replanned = copy set_back
  set_back.set_clock(time("06:59"))
  set_back.run_until(time("07:00:01"))
  expect set_back.driver.time_left(miso) == :time(180s)

  replanned.driver.set_plan(miso, :meals([meal("08:15", "09:00", 180s)]))
  replanned.run_until(time("08:30:01"))
  expect replanned.driver.time_left(miso) == :time(180s)
}
