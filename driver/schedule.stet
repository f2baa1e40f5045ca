// Keeps the time of day and every cat's diet, and so knows who is due.

must only panic explicitly

import ../tag { Identity }
import ./clock { Sweep, TimeOfDay, day, is_in_day, later, time_until }
import ./diet { Diet, TimeLeft }
import ./plan { Plan, Refusal, checked_time }

// The clock has no date, so a setting is taken to have moved it the shorter way round.
const half_day = day / 2

// `time` is as of the last step, and `next_time` is one that was set since then.
pub type Schedule {
  pub readonly diets: Map<Identity, Diet>,
  pub readonly time: TimeOfDay = 0s,
  pub readonly next_time: TimeOfDay? = none,
}
  // The meal that's on for a cat is her last, so it holds her count.
  claim every _, diet in @diets { diet.knows_meal_on(@time) }

pub fn Schedule.new(allowed: [Identity]) -> Schedule {
  claim result.is_new(allowed)

  var diets = Map<Identity, Diet>()
  for cat in allowed { diets[cat] = Diet.any_time() }
  Schedule { diets }
}

pub fn Schedule.set_clock(edit self, time: Duration) fails Refusal {
  claim succeeds == is_in_day(time)
  claim identical(@diets, old @diets) and @time == old @time
  claim @next_time == if succeeds { some(time) } else { old @next_time }

  @next_time = checked_time(time)
}

pub fn Schedule.set_plan(edit self, cat: Identity, take plan: Plan) fails Refusal {
  claim succeeds == (old plan).is_valid()
  claim if succeeds { @has_been_given(old self, cat, old plan) } else { identical(self, old self) }

  plan.check()
  @diets.get_or_insert(cat, Diet.no_meals()).set_plan(plan)
}

// Lets the time since the last step pass, and only then makes the changes that were asked for.
pub fn Schedule.advance(edit self, span: Duration) {
  proved require span >= 0s
  claim @follows(old self, span, none, 0s)

  running = Sweep { from: @time, span, to: later(@time, span) }
  @time = @next_time.take() else running.to
  jump = time_until(running.to, @time)
  setting = Sweep { from: running.to, span: if jump < half_day { jump } else { 0s }, to: @time }
  for _, edit diet in @diets {
    invariant every cat, before in old @diets {
      @diets.get(cat) is some(now)
        and if _rest.has(cat) {
          identical(now, before)
        } else {
          now.follows(before, running, setting, 0s)
        }
    }

    invariant every cat: Identity { @diets.has(cat) == (old @diets).has(cat) }

    diet.advance(running, setting)
  }
}

pub fn Schedule.count(edit self, cat: Identity, eating_time: Duration) {
  proved require eating_time >= 0s
  claim @has_counted(old self, cat, eating_time)

  if edit @diets.get(cat) is some(diet) { diet.count(@time, eating_time) }
}

pub fn Schedule.time_left(self, cat: Identity) -> TimeLeft {
  claim @diet_of(cat).has_left(@time, result)

  diet = @diets.get(cat) else return :nothing
  diet.time_left(@time)
}

pub fn Schedule.is_due(self, cat: Identity) -> Bool {
  claim result == @may_feed(cat)

  @time_left(cat) != :nothing
}

pub fn Schedule.has_meals(self, cat: Identity) -> Bool {
  @diets.get(cat) is some(diet) and not diet.plan.daily_meals().is_empty()
}

// The claims are written in these terms. Of the code above, they only share `later`, which has its
// own claim, and `Diet.no_meals`, which `is_new` pins down.

pub spec fn Schedule.diet_of(self, cat: Identity) -> Diet { @diets.get(cat) else Diet.no_meals() }

// Her plan is any time, or one of her meals is on and her count is under its allowance.
pub spec fn Schedule.may_feed(self, cat: Identity) -> Bool {
  opaque
  @diet_of(cat).is_due(@time)
}

// It's midnight, the `allowed` cats have any time, all others have no meals, and nothing is
// waiting.
pub spec fn Schedule.is_new(self, allowed: [Identity]) -> Bool {
  @time == 0s and @next_time is none and every cat: Identity {
    diet = @diet_of(cat)
    diet.next_plan is none
      and diet.last_meal is none
      and if allowed.has(cat) {
        diet.plan is :any_time
      } else {
        diet.plan is :meals(meals) and meals.is_empty()
      }
  }
}

// Whether this is `earlier` with a plan that waits for the next step, and no other change.
pub spec fn Schedule.has_been_given(self, earlier: Schedule, cat: Identity, plan: Plan) -> Bool {
  @time == earlier.time and @next_time == earlier.next_time and every other: Identity {
    (diet, before) = (@diet_of(other), earlier.diet_of(other))
    diet.plan == before.plan
      and diet.last_meal == before.last_meal
      and diet.next_plan == if other == cat { some(plan) } else { before.next_plan }
  }
}

// Whether this is `earlier` after a step that came `span` later, in which the `sighted` cat, if
// any, was found to have eaten for `eating_time`.
pub spec fn Schedule.follows(
  self,
  earlier: Schedule,
  span: Duration,
  sighted: Identity?,
  eating_time: Duration,
) -> Bool {
  opaque
  if span < 0s { return false }
  reached = later(earlier.time, span)
  jump = if @time >= reached { @time - reached } else { @time + 24h - reached }
  running = Sweep { from: earlier.time, span, to: reached }
  setting = Sweep { from: reached, span: if jump < 12h { jump } else { 0s }, to: @time }
  @time == (earlier.next_time else reached) and @next_time is none and every cat: Identity {
    added = if sighted == cat { eating_time } else { 0s }
    @diet_of(cat).follows(earlier.diet_of(cat), running, setting, added)
  }
}

// Whether this completes a step with a sighting, given that `advanced` had begun one. With no
// eating time, it's as if there had been none.
pub spec fn Schedule.has_counted(
  self,
  advanced: Schedule,
  cat: Identity,
  eating_time: Duration,
) -> Bool {
  every earlier: Schedule, span: Duration {
    if advanced.follows(earlier, span, none, 0s) {
      @follows(earlier, span, cat, eating_time)
        and (eating_time > 0s or @follows(earlier, span, none, 0s))
    }
  }
}
