// Keeps the time of day and every cat's diet, and so knows who is due.

must only panic explicitly

import ../tag { Identity }
import ./clock { TimeOfDay, day, later, time_until }
import ./diet { Diet, TimeLeft }
import ./plan { Plan, Refusal, checked_time }

// The clock has no date, so a setting is taken to have moved it the shorter way round.
const half_day = day / 2

// `time` is as of the last step, and `next_time` is one that was set since then.
pub type Schedule {
  pub readonly diets: Map<Identity, Diet>,
  pub readonly time: TimeOfDay = 0s,
  pub readonly next_time: TimeOfDay? = none,
}

pub fn Schedule.new(allowed: [Identity]) -> Schedule {
  var diets = Map<Identity, Diet>()
  for cat in allowed { diets[cat] = Diet.any_time() }
  Schedule { diets }
}

pub fn Schedule.set_clock(edit self, time: Duration) fails Refusal {
  @next_time = checked_time(time)
}

pub fn Schedule.set_plan(edit self, cat: Identity, take plan: Plan) fails Refusal {
  plan.check()
  @diets.get_or_insert(cat, Diet.no_meals()).set_plan(plan)
}

// Lets the time since the last step pass, and only then makes the changes that were asked for.
pub fn Schedule.advance(edit self, span: Duration) {
  proved require span >= 0s

  reached = later(@time, span)
  time = @next_time.take() else reached
  jump = time_until(reached, time)
  skipped = if jump < half_day { jump } else { 0s }
  for _, edit diet in @diets {
    diet.follow_clock(@time, span, reached)
    diet.start_next_plan()
    diet.follow_clock(reached, skipped, time)
  }

  @time = time
}

pub fn Schedule.count(edit self, cat: Identity, eating_time: Duration) {
  if edit @diets.get(cat) is some(diet) { diet.count(@time, eating_time) }
}

pub fn Schedule.time_left(self, cat: Identity) -> TimeLeft {
  diet = @diets.get(cat) else return :nothing
  diet.time_left(@time)
}

pub fn Schedule.is_due(self, cat: Identity) -> Bool { @time_left(cat) != :nothing }

pub fn Schedule.has_meals(self, cat: Identity) -> Bool {
  @diets.get(cat) is some(diet) and not diet.plan.daily_meals().is_empty()
}
