// Runs the feeder beside a slow, plain model of the rules on meals, through generated nights.
//
// Each night lasts a minute or two around midnight, so that meals start, end and run out often.
// Only one cat is there at a time, so every read finds her, and nothing gets under the lid.

import feeder { Feeder, Identity, Meal, Plan, TimeLeft, Visit }
import ../hardware { Antenna, Motor, probe_time, read_time }
import ../simulator { Board, Cat, Obstacle, Percent }
import ./cats

table Pet | tag: Identity {
  miso    | cats.miso
  tofu    | cats.tofu
}

// A time of day, in threes of seconds from just before midnight.
type Mark = Int where 0 <= it < 8
type Seconds = Int where 1 <= it <= 12

fn time_at(mark: Mark) -> Duration { (24 * 3600 - 9 + 3 * mark) % (24 * 3600) * 1s }

type Event =
  | stay(Pet?, Seconds)
  | glimpse(Pet)
  | one_meal(Pet, Mark, Mark, Seconds)
  | two_meals(Pet, Mark, Mark, Seconds)
  | any_time(Pet)
  | no_meals(Pet)
  | same_plan(Pet)
  | set_clock(Mark)
  | stall(Seconds)
  | lift_lid
  | weigh_lid_down(Percent)
  | free_lid
  | restart

data Sighting { at: Duration, is_lid_open: Bool, is_lid_jammed: Bool = false }

// All that the model knows of one cat. `misses` counts the reads in a row that have missed her.
// `last_on` is the last of her meals that was on under this plan, and her count then.
data Record {
  plan: Plan,
  next_plan: Plan? = none,
  count: Duration = 0s,
  last_on: (Meal, Duration)? = none,
  is_served: Bool = false,
  misses: Int = 0,
  last_read: Duration = -1h,
  last_sighting: Sighting = Sighting { at: -1h, is_lid_open: false },
}

fn Record.meals(self) -> List<Meal> {
  if @plan is :meals(meals) { meals } else { [] }
}

fn Record.meal_on(self, clock: Duration) -> Meal? {
  @meals().first_where(meal => {
    meal.start == meal.end or ahead(meal.start, clock) < ahead(meal.start, meal.end)
  })
}

fn Record.left(self, clock: Duration) -> TimeLeft {
  if @plan == :any_time { return :no_limit }
  if @meal_on(clock) is some(meal) and @count < meal.allowance {
    return :time(meal.allowance - @count)
  }

  :nothing
}

// Meals start on whole seconds, so this ticks through each one that the clock passes.
fn Record.pass(edit self, clock: Duration, span: Duration) {
  for second in clock / 1s + 1..=(clock + span) / 1s {
    time = second % (24 * 3600) * 1s
    if @meal_on(time) is none or @meals().any(meal => meal.start == time) { @count = 0s }
    @note_meal(time)
  }
}

fn Record.note_meal(edit self, clock: Duration) {
  if @meal_on(clock) is some(meal) { @last_on = (meal, @count) }
}

fn Record.take_plan(edit self) {
  plan = @next_plan.take() else return
  before = @meals().sorted_by(meal => meal.start)
  @plan = plan
  if @meals().sorted_by(meal => meal.start) != before { @last_on = none }
}

fn ahead(from: Duration, to: Duration) -> Duration {
  (to - from).micros().floor_mod((24h).micros()) * 1us
}

type Model {
  records: List<Record> = [Record { plan: :meals([]) }, Record { plan: :any_time }],
  last_step: Duration = 0s,
  clock: Duration = 0s,
  next_clock: Duration? = none,
  reads: Int = 0,
  is_lid_open: Bool = false,
  is_lid_jammed: Bool = false,
  last_blocked: Duration = -1h,
  has_sensed_shut: Bool = false,
  visits: List<Visit> = [],
}

fn Model.begin_step(edit self, now: Duration) {
  for edit record in @records { record.pass(@clock, now - @last_step) }
  (@clock, @last_step) = (ahead(0s, @clock + (now - @last_step)), now)

  clock = @next_clock.take() else @clock
  for edit record in @records {
    record.take_plan()
    if ahead(@clock, clock) < 12h {
      if record.meals().any(meal => 0s < ahead(@clock, meal.start) <= ahead(@clock, clock)) {
        (record.count, record.last_on) = (0s, none)
      }
    } else if record.last_on is some((meal, count)) and record.meal_on(clock) == meal {
      record.count = count
    }

    if record.meal_on(clock) is none { record.count = 0s }
    record.note_meal(clock)
  }

  @clock = clock
}

// Takes in a read that began `at`, and says whether it calls for the lid to open.
fn Model.collect(edit self, found: Pet?, at: Duration) -> Bool {
  var calls_for_opening = false
  @reads += 1
  for pet in Pet.all {
    if pet != found {
      edit record = @records[Int(pet)]
      record.misses += 1
      if record.misses == 12 { record.is_served = false }
      continue
    }

    before = copy @records[Int(pet)]
    if before.misses < 11 and at - before.last_read <= 3s { @sight(pet, at) }
    edit record = @records[Int(pet)]
    is_due = record.left(@clock) != :nothing
    if is_due or (not @has_sensed_shut and not record.meals().is_empty()) {
      record.is_served = true
    }

    calls_for_opening = is_due and before.misses < 11 and @last_step - before.last_read <= 3s
    (record.misses, record.last_read) = (0, at)
  }

  calls_for_opening
}

fn Model.sight(edit self, pet: Pet, at: Duration) {
  edit record = @records[Int(pet)]
  gap = at - record.last_sighting.at
  was_jammed = record.last_sighting.is_lid_jammed or @is_lid_jammed
  is_eating = gap <= 10s and record.last_sighting.is_lid_open and @is_lid_open and not was_jammed
  if is_eating and record.meal_on(@clock) is not none { record.count += gap }
  record.note_meal(@clock)
  record.last_sighting = Sighting { at, is_lid_open: @is_lid_open, is_lid_jammed: @is_lid_jammed }
  if gap > 10s {
    @visits.push(Visit {
      cat: pet.tag,
      is_allowed: false,
      arrived: at,
      last_seen: at,
      found_lid_open: false,
      eating_time: 0s,
    })
  }

  edit visit = @visits.last_where(visit => visit.cat == pet.tag) else panic("she has a visit")
  visit.last_seen = at
  if record.left(@clock) != :nothing { visit.is_allowed = true }
  if @is_lid_open { visit.found_lid_open = true }
  if is_eating { visit.eating_time += gap }
}

type Night {
  board: Board = Board.new(),
  driver: Feeder = Feeder.new([Pet.tofu.tag]),
  model: Model = Model {},

  // The read that's running: who was there, and when it began.
  read: (Pet?, Duration)? = none,
}

fn Night.play(edit self, event: Event) {
  match event {
    :stay(pet, seconds) => @run(pet, seconds * 1s)
    :glimpse(pet) => @run(pet, 250ms)
    :one_meal(pet, start, end, seconds) => @set_plan(pet, :meals([meal(start, end, seconds)]))
    :two_meals(pet, start, end, seconds) => {
      rest_of_day: List<Meal> = if start == end { [] } else { [meal(end, start, 2)] }
      @set_plan(pet, :meals([meal(start, end, seconds)] + rest_of_day))
    }
    :any_time(pet) => @set_plan(pet, :any_time)
    :no_meals(pet) => @set_plan(pet, :meals([]))
    :same_plan(pet) => @set_plan(pet, :meals(@model.records[Int(pet)].meals().reversed()))
    :set_clock(mark) => {
      @driver.set_clock(time_at(mark))
      @model.next_clock = time_at(mark)
    }
    :stall(seconds) => @board.wait_until(@board.now + seconds * 1s)
    :lift_lid => if @board.lid.motion == :stopped { @board.lid.force_to(50) }
    :weigh_lid_down(percent_open) => @board.lid.on_top = Obstacle { percent_open }
    :free_lid => @board.lid.on_top = none

    // Miso is given a meal that isn't on, in case she's at the open lid.
    :restart => {
      (@driver, @model, @read) = (Feeder.new([Pet.tofu.tag]), Model {}, none)
      @play(:one_meal(:miso, 0, 1, 2))
    }
  }

  expect @driver.visits() == @model.visits
  for pet in Pet.all {
    expect @driver.time_left(pet.tag) == @model.records[Int(pet)].left(@model.clock)
  }
}

fn meal(start: Mark, end: Mark, seconds: Seconds) -> Meal {
  Meal { start: time_at(start), end: time_at(end), allowance: seconds * 1s }
}

fn Night.set_plan(edit self, pet: Pet, plan: Plan) {
  @driver.set_plan(pet.tag, plan)
  @model.records[Int(pet)].next_plan = plan
}

fn Night.run(edit self, pet: Pet?, span: Duration) {
  @board.cats = if pet is some(cat) { [Cat { tag: cat.tag }] } else { [] }
  end = @board.now + span
  while @board.now < end { @board.wait_until(min(@step(pet), end)) }
}

fn Night.step(edit self, pet: Pet?) -> Duration {
  (now, before, antenna_time) = (@board.now, @board.lid.motion, @board.antenna_time)
  wake_time = with Antenna, Motor = edit @board { @driver.step(now) }
  (motion, position) = (@board.lid.motion, @board.lid.position())

  @model.begin_step(now)
  var should_open = false, should_close = false
  if @read is some((found, at)) and now >= at + 14 * probe_time + read_time {
    should_open = @model.collect(found, at)
    is_serving = @model.records.any(record => record.is_served)
    should_close = not is_serving and @model.reads >= 12 and now - at <= 3s
    @read = none
  }

  if @board.antenna_time - antenna_time >= read_time { @read = (pet, now) }
  @model.is_lid_open = position != :shut
  if position == :shut { @model.has_sensed_shut = true }

  // Apart from a new driver's first step, only a weight stops the lid short of open.
  if before == :opening and motion == :stopped and position != :open and @model.reads > 0 {
    expect @board.lid.longest_push > 0s
    (@model.is_lid_jammed, @model.last_blocked) = (true, now)
  }

  if position != :ajar { @model.is_lid_jammed = false }
  if now - @model.last_blocked < 3s { (should_open, should_close) = (false, false) }

  if before != :opening {
    expect (motion == :opening) == (should_open and (position != :open or before == :closing))
  }

  if before == :stopped {
    expect (motion == :closing) == (should_close and position != :shut)
  }

  wake_time
}

test "the lid, the visits and the time left are always as the model says" (
  first_meal: (Mark, Mark, Seconds),
  clock: Mark,
  weight: Percent?,
  events: List<(Event, Seconds?)>,
) {
  var night = Night {}
  night.play(:one_meal(:miso, first_meal.0, first_meal.1, first_meal.2))
  night.play(:set_clock(clock))
  if weight is some(percent_open) { night.play(:weigh_lid_down(percent_open)) }
  night.play(:stay(:miso, 3))

  // Miso often comes between the events, so that they have a count to act on.
  for (event, stay) in events.first_items(8) {
    night.play(event)
    if stay is some(seconds) { night.play(:stay(:miso, seconds)) }
  }

  night.play(:stay(:miso, 5))

  // By now her first meal is usually over, and this goes back into it.
  night.play(:set_clock(first_meal.0))
  night.play(:stay(:miso, 2))
}
