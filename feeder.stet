// A driver for a cat feeder that opens for the right cat's tag.
//
// Provide the `Antenna` and `Motor` ports of hardware.stet, and call `Feeder.step` in a loop.

pub module

// The driver has no panics of its own, but a board may, as the simulator does.
must only panic explicitly

import ./driver/bowl_check { BowlCheck }
import ./driver/clock { is_in_day }
import ./driver/decoder
import ./driver/diet
import ./driver/eating { EatingTimer }
import ./driver/hold { Hold }
import ./driver/lid { Lid }
import ./driver/plan
import ./driver/presence { Demand, Presence, Standing }
import ./driver/reader { Read, Reader }
import ./driver/schedule { Schedule }
import ./driver/visits { Sighting, VisitLog }
import ./hardware { Antenna, Motor }
import ./tag

pub type Identity = tag.Identity
pub type Visit = visits.Visit
pub type Capacity = visits.Capacity
pub type Plan = plan.Plan
pub type Meal = plan.Meal
pub type Refusal = plan.Refusal
pub type TimeLeft = diet.TimeLeft
pub type BowlReport = bowl_check.BowlReport

pub type Feeder {
  reader: Reader,
  presence: Presence,
  lid: Lid,
  log: VisitLog,
  timer: EatingTimer,
  schedule: Schedule,
  bowl_check: BowlCheck,
  hold: Hold = :off,
  last_step: Duration = 0s,
}
  // The reads were made in order, and none of them in the future.
  claim @reader.last_read <= @last_step
  claim every slot in @presence.recent {
    if slot is some(read) { read.at <= @reader.last_read }
  }

  claim every _, seen in @timer.seen_eating { seen <= @reader.last_read }

  // No step leaves the motor opening a forced lid once 200 ms have passed since it reversed.
  claim if @lid.is_forced and @lid.motion == :opening { @last_step - @lid.since < 200ms }

  // The visits are in order of arrival.
  claim every at in 1..@log.visits.size { @log.visits[at - 1].arrived <= @log.visits[at].arrived }
  claim every visit in @log.visits { visit.arrived <= visit.last_seen <= @reader.last_read }

  // No method, even one that's added later, loses a visit without counting it.
  claim every pub method {
    @log.visits.size + @log.dropped >= old @log.visits.size + old @log.dropped
  }

  claim every pub method {
    @dropped_visits() > (old self).dropped_visits() or every earlier in (old self).visits() {
      any visit in @visits() {
        visit.cat == earlier.cat and visit.arrived == earlier.arrived
      }
    }
  }

  // Nor can one drop any of the latest 128 visits that found the lid open, in a list of 256.
  claim every pub method { @log.keeps_open_lid_visits_of(old @log) }

  // Nor can one make up a read, or forget that a read or the motor is running.
  claim every pub method {
    Reader.step called
      or (identical(@reader, old @reader)
        and identical(@lid, old @lid)
        and @presence.recent == old @presence.recent)
  }

  // Only a step can change a visit, a count, the plans in force or the time of day.
  claim every pub method except [step] {
    identical(@log, old @log)
      and identical(@timer, old @timer)
      and @schedule.time == old @schedule.time
      and every cat: Identity {
        (now, before) = (@schedule.diet_of(cat), (old @schedule).diet_of(cat))
        now.plan == before.plan and now.last_meal == before.last_meal
      }
  }

  // Only the owner's request can start a hold, or make one last longer.
  claim every pub method except [start_hold] {
    @hold == :off or @hold == old @hold or (old @hold == :asked and @hold == :since(@last_step))
  }

  // Only the owner's request can start a bowl check, and only a step can move one on.
  claim every pub method except [step, check_bowl] { identical(@bowl_check, old @bowl_check) }

// The rules are claimed of `step`, so nothing else may reach the hardware.
claim never uses Antenna except [Feeder.step]
claim never uses Motor except [Feeder.step]

// The `allowed` cats may eat at any time, and all others have no meals, until they're given plans.
// At most `max_visits` visits are kept. The new driver may take over a board from another
// at any time.
pub fn Feeder.new(take allowed: List<Identity>, max_visits: Capacity = 256) -> Feeder {
  claim result.schedule.is_new(old allowed) and result.last_step == 0s
  claim every slot in result.presence.recent { slot is none }
  claim identical(result.reader, Reader.new()) and identical(result.lid, Lid.new())
  claim identical(result.log, VisitLog.new(max_visits))
  claim result.hold == :off and result.timer.seen_eating.is_empty()
  claim result.bowl_check.status() == :idle and result.bowl_report() is none

  Feeder {
    reader: Reader.new(),
    presence: Presence.new(),
    lid: Lid.new(),
    log: VisitLog.new(max_visits),
    timer: EatingTimer.new(),
    schedule: Schedule.new(allowed),
    bowl_check: BowlCheck.new(),
  }
}

// Does whatever is due, and returns the time at which to call it again. `now` is the time since
// the board started, and can't go backward. An early call does no harm. A late one leaves a moving
// lid unwatched for that long. A step takes up to 3 ms, while it probes and tunes.
pub fn Feeder.step(edit self, now: Duration) -> Duration uses hardware.Antenna, hardware.Motor {
  require now >= @last_step

  // No step is taken back in time.
  claim old @last_step <= now and @last_step == now

  // The recent reads change only by taking in one new capture, as the decoder read it.
  claim Antenna.finish_read.calls.size <= 1
  claim Antenna.finish_read called or identical(@presence, old @presence)
  claim Antenna.finish_read never called
    or (@presence.recent[0] is some(read)
      and @presence.follows(
        old @presence,
        Read { at: read.at, cat: read.cat },
        @has_read_due_cat() or (not old @lid.has_been_shut and @has_read_cat_with_meals()),
      )
      and last decoder.decode returned cat
      and cat == read.cat
      and read.at == old @reader.last_read)

  // The lid opens only on a second read of a cat who's due, or to back away from something.
  claim Motor.drive(:opening) never called
    or (Antenna.finish_read called and @has_two_due_reads(now))
    or (old @lid).is_closing_on_something(now)

  // It never starts closing while a served cat is still detected.
  claim Motor.drive(:closing) never called
    or (Antenna.finish_read called and @presence.has_lost_every_served_cat(now))

  // Whatever has become of her plan or the clock, a cat who was being served isn't shut out.
  claim every cat: Identity {
    if (old @presence).serves(cat) and @presence.detects(cat) {
      @presence.serves(cat) and Motor.drive(:closing) never called
    }
  }

  // It reverses on resistance, which is looked for at every step, and every 10 ms as it moves.
  claim Motor.sense.calls.size == 1
  claim not (old @lid).is_closing_on_something(now) or Motor.drive(:opening) called
  claim if @lid.motion != :stopped { result <= now + 10ms }

  // Apart from a bowl check, the antenna is only used, and the reader only changed, by one step of
  // the reader. So its claims about tuning and rest hold from one call to the next. The same goes
  // for the motor and the lid.
  claim never uses Antenna except [Reader.step, BowlCheck.step]
  claim Reader.step.calls.size == 1
  claim before Reader.step(given, time) { identical(given, old @reader) and time == now }
  claim before Reader.step(_, _, _, check) { check == (old @bowl_check).status() }
  claim every Reader.step(stepped) returned _ { identical(stepped, @reader) }

  claim never uses Motor except [Lid.step]
  claim Lid.step.calls.size == 1
  claim before Lid.step(given, time) { identical(given, old @lid) and time == now }
  claim every Lid.step(stepped) returned _ { identical(stepped, @lid) }

  // A bowl check has one turn in each round but the first, in the step that ends the round's work.
  claim BowlCheck.step.calls.size <= 1
  claim BowlCheck.step called
    == (not old @reader.is_first_round
      and now >= (old @reader).due_time()
      and not @reader.is_reading)
  claim before BowlCheck.step(given, time) { identical(given, old @bowl_check) and time == now }
  claim every BowlCheck.step(stepped) returned _ { identical(stepped, @bowl_check) }
  claim BowlCheck.step called or identical(@bowl_check, old @bowl_check)

  // It never spoils a read, even an earlier driver's, nor leaves the antenna out of tune for the
  // next. It waits until the lid has been seen to, and doesn't make the longest step any longer.
  claim before BowlCheck.step(_) {
    not old @reader.is_first_round
      and Antenna.start_read never called
      and (not old @reader.is_reading or Antenna.finish_read called)
      and Lid.step returned _
  }

  claim every BowlCheck.step(_, _, home) returned _ { home == @reader.setting }
  claim Antenna.probe.calls.size <= 14

  // The lid is always asked to move when the reads call for it. Nothing else asks it to open, which
  // would stop it from being forced.
  claim Antenna.finish_read never called
    or ((not @has_two_due_reads(now) or Lid.step(demand: :open) called)
      and (not @presence.has_lost_every_served_cat(now) or Lid.step(demand: :close) called))
  claim Lid.step(demand: :open) never called
    or (Antenna.finish_read called and @has_two_due_reads(now))

  // A hold runs for two minutes from the step after it's asked for, and the lid is told just that.
  claim (@hold != :off) == (old @hold).covers(now)
  claim if old @hold == :asked { @hold == :since(now) }
  claim before Lid.step(_, _, _, is_held) { is_held == (old @hold).covers(now) }

  // So the lid doesn't start closing on the owner's hand, nor stay open once the hold is over.
  claim not (old @hold).covers(now) or Motor.drive(:closing) never called
  claim Lid.step(demand: :close) never called
    or Motor.drive(:closing) called
    or (old @hold).covers(now)
    or old @lid.motion != :stopped
    or @lid.position == :shut
    or (old @lid.last_blocked is some(time) and now - time < 3s)

  // Every round reads while the lid isn't shut or a served cat is detected, and only then is the
  // reader made to.
  claim before Reader.step(_, _, must_read) {
    must_read == (old @lid.position != :shut or (old @presence).has_a_served_read())
  }

  // The clock runs, the owner's changes take effect, and then any sighting is counted and listed.
  // Wherever these claims ask who is due, it's after all that.
  claim if @sighting_since(old self) is some(sighting) {
    @log.follows(old @log, sighting)
      and @timer.follows(old @timer, sighting.cat, sighting.at, (old @lid).lets_cats_eat())
      and @schedule.follows(old @schedule, now - old @last_step, sighting.cat, sighting.eating_time)
  } else {
    identical(@log, old @log)
      and identical(@timer, old @timer)
      and @schedule.follows(old @schedule, now - old @last_step, none, 0s)
  }

  // A jammed lid costs no cat any of her allowance, and no visit says that she ate at it.
  claim if old @lid.is_jammed {
    @schedule.follows(old @schedule, now - old @last_step, none, 0s)
  }

  claim if old @lid.is_jammed {
    every visit in @visits() {
      visit.eating_time == 0s or any earlier in (old self).visits() {
        earlier.cat == visit.cat
          and earlier.arrived == visit.arrived
          and earlier.eating_time == visit.eating_time
      }
    }
  }

  // The owner can see each cat that the lid was asked to open for, and when it last met resistance.
  claim Lid.step(demand: :open) never called
    or any visit in @visits() { visit.is_allowed and now - visit.last_seen <= 3s }

  claim if (old @lid).is_closing_on_something(now) or (old @lid).is_opening_on_something(now) {
    @last_blocked() == now
  } else {
    @last_blocked() == (old self).last_blocked()
  }

  // The owner is only told of a dropped visit when the list is full, and of one at a time.
  claim @dropped_visits() == (old self).dropped_visits()
    or (@dropped_visits() == (old self).dropped_visits() + 1 and @visits().size == @log.capacity)

  // The caller sleeps until something is due, and no longer.
  claim result
    == if @lid.motion == :stopped {
      @reader.due_time()
    } else {
      min(@reader.due_time(), now + 10ms)
    }

  @schedule.advance(now - @last_step)

  // A lid that isn't shut needs reads before it can close, even if it was pried open.
  must_read = @lid.position != :shut or @presence.hears_served_cat()
  had_antenna_work = @reader.has_work(now)
  var demand: Demand = :stay
  if @reader.step(now, must_read, @bowl_check.status()) is some(read) {
    // A read that's collected too late to move the lid still shows who was there when it ran.
    if @presence.confirmed_cat(read, read.at) is some(cat) { @record_sighting(cat) }
    demand = @presence.record(read, now, standing_of(read, @schedule, @lid))
  }

  @hold = @hold.at(now)
  @lid.step(now, demand, is_held: @hold != :off)

  // A bowl check only gets the antenna once the round is done with it, so the cats come first.
  if had_antenna_work and not @reader.is_reading { @bowl_check.step(now, home: @reader.setting) }

  @last_step = now
  wake_time = @reader.wake_time()
  min(wake_time, @lid.wake_time(now) else wake_time)
}

// The last read has identified this cat. Her eating time is counted before asking if she's due.
fn Feeder.record_sighting(edit self, cat: Identity) {
  (at, is_lid_open) = (@reader.last_read, @lid.position != :shut)
  eating_time = @timer.record(cat, at, can_eat: is_lid_open and not @lid.is_jammed)
  @schedule.count(cat, eating_time)
  @log.record(Sighting { cat, at, is_due: @schedule.is_due(cat), is_lid_open, eating_time })
}

fn standing_of(read: Read, schedule: Schedule, lid: Lid) -> Standing {
  cat = read.cat else return :not_due
  if schedule.is_due(cat) { return :due }

  // A new driver can't know whom an open lid was opened for.
  if not lid.has_been_shut and schedule.has_meals(cat) { :may_be_eating } else { :not_due }
}

// Sets the time of day that it will be at the next step, as the time since midnight, which has to
// be under 24 hours. Until it's set, start-up counts as midnight.
pub fn Feeder.set_clock(edit self, time: Duration) fails Refusal {
  claim succeeds == is_in_day(time)
  claim identical(self, Feeder { ..old self, schedule: @schedule })
  claim identical(@schedule.diets, old @schedule.diets)
  claim @schedule.next_time == if succeeds { some(time) } else { old @schedule.next_time }

  @schedule.set_clock(time)
}

// Replaces a cat's plan from the next step. What she has eaten still counts, so long as one of her
// meals is on. A plan that's refused changes nothing.
pub fn Feeder.set_plan(edit self, cat: Identity, take plan: Plan) fails Refusal {
  claim succeeds == (old plan).is_valid()
  claim identical(self, Feeder { ..old self, schedule: @schedule })
  claim if succeeds {
    @schedule.has_been_given(old @schedule, cat, old plan)
  } else {
    identical(self, old self)
  }

  @schedule.set_plan(cat, plan)
}

// How much eating time a cat had left at the last step.
pub fn Feeder.time_left(self, cat: Identity) -> TimeLeft {
  claim @schedule.diet_of(cat).has_left(@schedule.time, result)

  @schedule.time_left(cat)
}

// Keeps the lid from starting to close for two minutes from the next step, so that the bowl can be
// filled. It doesn't open the lid, which is lifted by hand. Asking again starts the time again.
pub fn Feeder.start_hold(edit self) {
  claim identical(self, Feeder { ..old self, hold: :asked })

  @hold = :asked
}

// Ends the hold early, if there is one. The lid then closes by the usual rule.
pub fn Feeder.end_hold(edit self) {
  claim identical(self, Feeder { ..old self, hold: :off })

  @hold = :off
}

// Asks for a probe at each of the antenna's 64 settings, which is done within two seconds of the
// next step. It measures whatever is there, animals included. If a check is already waiting or
// under way, this does nothing.
pub fn Feeder.check_bowl(edit self) {
  claim identical(self, Feeder { ..old self, bowl_check: @bowl_check })
  claim @bowl_check.next == (old @bowl_check.next else 0)
  claim @bowl_check.levels == old @bowl_check.levels and @bowl_report() == (old self).bowl_report()
  claim @bowl_check.has_just_finished == old @bowl_check.has_just_finished

  @bowl_check.ask()
}

// What the latest finished bowl check found, or none if this driver hasn't finished one.
pub fn Feeder.bowl_report(self) -> BowlReport? { @bowl_check.report }

// Every cat that was read twice within three seconds, allowed or not, in order of arrival. A visit
// that's still going on is included.
pub fn Feeder.visits(self) -> [Visit] { @log.visits }

// How many visits have been dropped to make room.
pub fn Feeder.dropped_visits(self) -> Size { @log.dropped }

// When the lid last met resistance, so that the owner can be told of one that keeps jamming.
pub fn Feeder.last_blocked(self) -> Duration? { @lid.last_blocked }

// The sighting that a step from `earlier` made, if it collected a read that identified a cat.
spec fn Feeder.sighting_since(self, earlier: Feeder) -> Sighting? {
  at = earlier.reader.last_read
  if Antenna.finish_read called and @presence.identified_cat() is some(cat) {
    Sighting {
      cat,
      at,
      is_due: @schedule.may_feed(cat),
      is_lid_open: earlier.lid.position != :shut,
      eating_time: earlier.timer.time_eaten(cat, at, earlier.lid.lets_cats_eat()),
    }
  } else {
    none
  }
}

// The newest read found a cat who's due.
spec fn Feeder.has_read_due_cat(self) -> Bool {
  @presence.recent[0] is some(read) and read.cat is some(cat) and @schedule.may_feed(cat)
}

// And one from the last three seconds found her too, whether or not she was due then.
spec fn Feeder.has_two_due_reads(self, now: Duration) -> Bool {
  @has_read_due_cat() and @presence.has_two_reads(now)
}

spec fn Feeder.has_read_cat_with_meals(self) -> Bool {
  @presence.recent[0] is some(read)
    and read.cat is some(cat)
    and @schedule.diets.get(cat) is some(diet)
    and diet.plan is :meals(meals)
    and meals.size > 0
}
