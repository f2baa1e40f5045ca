// A driver for a cat feeder that opens for the right cat's tag.
//
// Provide the `Antenna` and `Motor` ports of hardware.stet, and call `Feeder.step` in a loop.

pub module

// The driver has no panics of its own, but a board may, as the simulator does.
must only panic explicitly

import ./driver/bowl_check { BowlCheck }
import ./driver/clock { is_in_day }
import ./driver/decoder
import ./driver/diet
import ./driver/eating { EatingTimer }
import ./driver/hold { Hold }
import ./driver/lid { Lid }
import ./driver/plan
import ./driver/presence { Demand, Presence, Standing }
import ./driver/reader { Read, Reader }
import ./driver/schedule { Schedule }
import ./driver/visits { Sighting, VisitLog }
import ./hardware { Antenna, Motor }
import ./tag

pub type Identity = tag.Identity
pub type Visit = visits.Visit
pub type Capacity = visits.Capacity
pub type Plan = plan.Plan
pub type Meal = plan.Meal
pub type Refusal = plan.Refusal
pub type TimeLeft = diet.TimeLeft
pub type BowlReport = bowl_check.BowlReport

pub type Feeder {
  reader: Reader,
  presence: Presence,
  lid: Lid,
  log: VisitLog,
  timer: EatingTimer,
  schedule: Schedule,
  bowl_check: BowlCheck,
  hold: Hold = :off,
  last_step: Duration = 0s,
}
  // The reads were made in order, and none of them in the future.
  claim @reader.last_read <= @last_step
  claim every slot in @presence.recent {
    if slot is some(read) { read.at <= @reader.last_read }
  }

  claim every _, seen in @timer.seen_eating { seen <= @reader.last_read }

  // No step leaves the motor opening a forced lid once 200 ms have passed since it reversed.
  claim if @lid.is_forced and @lid.motion == :opening { @last_step - @lid.since < 200ms }

  // The visits are in order of arrival.
  claim every at in 1..@log.visits.size { @log.visits[at - 1].arrived <= @log.visits[at].arrived }
  claim every visit in @log.visits { visit.arrived <= visit.last_seen <= @reader.last_read }

  // No method, even one that's added later, loses a visit without counting it.
  claim every pub method {
    @log.visits.size + @log.dropped >= old @log.visits.size + old @log.dropped
  }

  claim every pub method {
    @dropped_visits() > (old self).dropped_visits() or every earlier in (old self).visits() {
      any visit in @visits() {
        visit.cat == earlier.cat and visit.arrived == earlier.arrived
      }
    }
  }

  // Nor can one drop any of the latest 128 visits that found the lid open, in a list of 256.
  claim every pub method { @log.keeps_open_lid_visits_of(old @log) }

  // Nor can one make up a read, or forget that a read or the motor is running.
  claim every pub method {
    Reader.step called
      or (identical(@reader, old @reader)
        and identical(@lid, old @lid)
        and @presence.recent == old @presence.recent)
  }

  // Only a step can change a visit, a count, the plans in force or the time of day.
  claim every pub method except [step] {
    identical(@log, old @log)
      and identical(@timer, old @timer)
      and @schedule.time == old @schedule.time
      and every cat: Identity {
        (now, before) = (@schedule.diet_of(cat), (old @schedule).diet_of(cat))
        now.plan == before.plan and now.last_meal == before.last_meal
      }
  }

  // Only the owner's request can start a hold, or make one last longer.
  claim every pub method except [start_hold] {
    @hold == :off or @hold == old @hold or (old @hold == :asked and @hold == :since(@last_step))
  }

  // Only the owner's request can start a bowl check, and only a step can move one on.
  claim every pub method except [step, check_bowl] { identical(@bowl_check, old @bowl_check) }

// The rules are claimed of `step`, so nothing else may reach the hardware.
claim never uses Antenna except [Feeder.step]
claim never uses Motor except [Feeder.step]

// The `allowed` cats may eat at any time, and all others have no meals, until they're given plans.
// At most `max_visits` visits are kept. The new driver may take over a board from another
// at any time.
pub fn Feeder.new(take allowed: List<Identity>, max_visits: Capacity = 256) -> Feeder {
  claim result.schedule.is_new(old allowed) and result.last_step == 0s
  claim every slot in result.presence.recent { slot is none }
  claim identical(result.reader, Reader.new()) and identical(result.lid, Lid.new())
  claim identical(result.log, VisitLog.new(max_visits))
  claim result.hold == :off and result.timer.seen_eating.is_empty()
  claim result.bowl_check.status() == :idle and result.bowl_report() is none

  Feeder {
    reader: Reader.new(),
    presence: Presence.new(),
    lid: Lid.new(),
    log: VisitLog.new(max_visits),
    timer: EatingTimer.new(),
    schedule: Schedule.new(allowed),
    bowl_check: BowlCheck.new(),
  }
}

// Does whatever is due, and returns the time at which to call it again. `now` is the time since
// the board started, and can't go backward. An early call does no harm. A late one leaves a moving
// lid unwatched for that long. A step takes up to 3 ms, while it probes and tunes.
pub fn Feeder.step(edit self, now: Duration) -> Duration uses hardware.Antenna, hardware.Motor {
  require now >= @last_step

  spec is_held = (old @hold).covers(now)
  spec span = now - old @last_step

  // The owner's rules come first. Who is due is always asked after the clock has run, the owner's
  // changes have taken effect, and any eating time has been counted.

  // The lid opens only on a second read of a cat who's due, or to back away from something.
  claim Motor.drive(:opening) never called
    or @calls_for_opening(now)
    or (old @lid).is_closing_on_something(now)

  // It never starts closing on the owner's hand, nor while a served cat is still detected, whatever
  // has become of her plan or the clock.
  claim Motor.drive(:closing) never called or (@calls_for_closing(now) and not is_held)
  claim @goes_on_serving(old self)

  // It reverses on resistance, which is looked for at every step, and every 10 ms as it moves.
  claim Motor.sense.calls.size == 1
  claim not (old @lid).is_closing_on_something(now) or Motor.drive(:opening) called
  claim result == @next_work_time(now)

  // It's asked to move whenever the reads call for it, and doesn't stay open once a hold is over.
  // Nothing else asks it to open, which would stop it from being forced.
  claim Lid.step(demand: :open) called == @calls_for_opening(now)
  claim not @calls_for_closing(now) or Lid.step(demand: :close) called
  claim Lid.step(demand: :close) never called
    or Motor.drive(:closing) called
    or is_held
    or @lid.position == :shut
    or not (old @lid).is_ready(now)

  // A jammed lid costs no cat any of her allowance, and no visit says that she ate at it.
  claim if old @lid.is_jammed {
    @schedule.follows(old @schedule, span, none, 0s) and @lists_no_more_eating_than(old self)
  }

  // The owner can see each cat that the lid was asked to open for, and when it last met resistance.
  // She's only told of a dropped visit when the list is full, and of one at a time.
  claim Lid.step(demand: :open) never called
    or any visit in @visits() { visit.is_allowed and now - visit.last_seen <= 3s }
  claim @last_blocked()
    == if (old @lid).has_met_resistance(now) { some(now) } else { (old self).last_blocked() }
  claim @dropped_visits() == (old self).dropped_visits()
    or (@dropped_visits() == (old self).dropped_visits() + 1 and @visits().size == @log.capacity)

  // Next is just what a step remembers: the time, the hold, any read, and any sighting.
  claim old @last_step <= now and @last_step == now
  claim (@hold != :off) == is_held and (old @hold != :asked or @hold == :since(now))
  claim @has_recorded_any_read(old self)
  claim @has_recorded_any_sighting(old self, span)

  // The rest say that only the reader, the lid and the bowl check reach the hardware, and that each
  // carries on from its last step. So their own claims hold from one call to the next.
  claim never uses Antenna except [Reader.step, BowlCheck.step]
  claim never uses Motor except [Lid.step]
  claim Antenna.probe.calls.size <= 14
  claim @has_stepped_each_part(old self, now)

  // The reader is made to read just while the lid isn't shut or a served cat is detected.
  claim before Reader.step(given, time, must_read, check) {
    identical(given, old @reader)
      and time == now
      and must_read == (old @lid.position != :shut or (old @presence).has_a_served_read())
      and check == (old @bowl_check).status()
  }

  claim before Lid.step(given, time, _, given_is_held) {
    identical(given, old @lid) and time == now and given_is_held == is_held
  }

  // A bowl check never spoils a read, even an earlier driver's, and waits for the lid's turn.
  claim before BowlCheck.step(given, time) {
    identical(given, old @bowl_check)
      and time == now
      and not old @reader.is_first_round
      and Antenna.start_read never called
      and (not old @reader.is_reading or Antenna.finish_read called)
      and Lid.step returned _
  }

  @schedule.advance(now - @last_step)

  // A lid that isn't shut needs reads before it can close, even if it was pried open.
  must_read = @lid.position != :shut or @presence.hears_served_cat()
  had_antenna_work = @reader.has_work(now)
  var demand: Demand = :stay
  if @reader.step(now, must_read, @bowl_check.status()) is some(read) {
    // A read that's collected too late to move the lid still shows who was there when it ran.
    if @presence.confirmed_cat(read, read.at) is some(cat) { @record_sighting(cat) }
    demand = @presence.record(read, now, standing_of(read, @schedule, @lid))
  }

  // With this, the proofs about the motor needn't look back into the reads.
  prove (demand == :open) == @calls_for_opening(now)
    and (demand == :close) == @calls_for_closing(now)

  @hold = @hold.at(now)
  @lid.step(now, demand, is_held: @hold != :off)

  // A bowl check only gets the antenna once the round is done with it, so the cats come first.
  if had_antenna_work and not @reader.is_reading { @bowl_check.step(now, home: @reader.setting) }

  @last_step = now
  wake_time = @reader.wake_time()
  min(wake_time, @lid.wake_time(now) else wake_time)
}

// The last read has identified this cat. Her eating time is counted before asking if she's due.
fn Feeder.record_sighting(edit self, cat: Identity) {
  claim identical(self, Feeder { ..old self, timer: @timer, schedule: @schedule, log: @log })
  claim @has_timed_and_listed(@sighting_of(cat, old self), old self)
  claim @schedule.has_counted(old @schedule, cat, @sighting_of(cat, old self).eating_time)
  claim if old @lid.is_jammed {
    @sighting_of(cat, old self).eating_time == 0s and @lists_no_more_eating_than(old self)
  }

  (at, is_lid_open) = (@reader.last_read, @lid.position != :shut)
  eating_time = @timer.record(cat, at, can_eat: is_lid_open and not @lid.is_jammed)
  @schedule.count(cat, eating_time)
  @log.record(Sighting { cat, at, is_due: @schedule.is_due(cat), is_lid_open, eating_time })
}

fn standing_of(read: Read, schedule: Schedule, lid: Lid) -> Standing {
  cat = read.cat else return :not_due
  if schedule.is_due(cat) { return :due }

  // A new driver can't know whom an open lid was opened for.
  if not lid.has_been_shut and schedule.has_meals(cat) { :may_be_eating } else { :not_due }
}

// Sets the time of day that it will be at the next step, as the time since midnight, which has to
// be under 24 hours. Until it's set, start-up counts as midnight.
pub fn Feeder.set_clock(edit self, time: Duration) fails Refusal {
  claim succeeds == is_in_day(time)
  claim identical(self, Feeder { ..old self, schedule: @schedule })
  claim identical(@schedule.diets, old @schedule.diets)
  claim @schedule.next_time == if succeeds { some(time) } else { old @schedule.next_time }

  @schedule.set_clock(time)
}

// Replaces a cat's plan from the next step. What she has eaten still counts, so long as one of her
// meals is on. A plan that's refused changes nothing.
pub fn Feeder.set_plan(edit self, cat: Identity, take plan: Plan) fails Refusal {
  claim succeeds == (old plan).is_valid()
  claim identical(self, Feeder { ..old self, schedule: @schedule })
  claim if succeeds {
    @schedule.has_been_given(old @schedule, cat, old plan)
  } else {
    identical(self, old self)
  }

  @schedule.set_plan(cat, plan)
}

// How much eating time a cat had left at the last step.
pub fn Feeder.time_left(self, cat: Identity) -> TimeLeft {
  claim @schedule.diet_of(cat).has_left(@schedule.time, result)

  @schedule.time_left(cat)
}

// Keeps the lid from starting to close for two minutes from the next step, so that the bowl can be
// filled. It doesn't open the lid, which is lifted by hand. Asking again starts the time again.
pub fn Feeder.start_hold(edit self) {
  claim identical(self, Feeder { ..old self, hold: :asked })

  @hold = :asked
}

// Ends the hold early, if there is one. The lid then closes by the usual rule.
pub fn Feeder.end_hold(edit self) {
  claim identical(self, Feeder { ..old self, hold: :off })

  @hold = :off
}

// Asks for a probe at each of the antenna's 64 settings, which is done within two seconds of the
// next step. It measures whatever is there, animals included. If a check is already waiting or
// under way, this does nothing.
pub fn Feeder.check_bowl(edit self) {
  claim identical(self, Feeder { ..old self, bowl_check: @bowl_check })
  claim @bowl_check.next == (old @bowl_check.next else 0)
  claim @bowl_check.levels == old @bowl_check.levels and @bowl_report() == (old self).bowl_report()
  claim @bowl_check.has_just_finished == old @bowl_check.has_just_finished

  @bowl_check.ask()
}

// What the latest finished bowl check found, or none if this driver hasn't finished one.
pub fn Feeder.bowl_report(self) -> BowlReport? { @bowl_check.report }

// Every cat that was read twice within three seconds, allowed or not, in order of arrival. A visit
// that's still going on is included.
pub fn Feeder.visits(self) -> [Visit] { @log.visits }

// How many visits have been dropped to make room.
pub fn Feeder.dropped_visits(self) -> Size { @log.dropped }

// When the lid last met resistance, so that the owner can be told of one that keeps jamming.
pub fn Feeder.last_blocked(self) -> Duration? { @lid.last_blocked }

// The claims of `step` are written in these terms. Each is about one step, which began with
// `earlier`.

// It collected a read of a cat who's due, and one from the last three seconds found her too,
// whether or not she was due then.
spec fn Feeder.calls_for_opening(self, now: Duration) -> Bool {
  Antenna.finish_read called and @has_read_due_cat() and @presence.has_two_reads(now)
}

// It collected a read, and that's at least the twelfth in a row to find no served cat.
spec fn Feeder.calls_for_closing(self, now: Duration) -> Bool {
  Antenna.finish_read called and @presence.has_lost_every_served_cat(now)
}

// A served cat who's still detected is still served, and the lid didn't start closing on her.
spec fn Feeder.goes_on_serving(self, earlier: Feeder) -> Bool {
  every cat: Identity {
    if earlier.presence.serves(cat) and @presence.detects(cat) {
      @presence.serves(cat) and Motor.drive(:closing) never called
    }
  }
}

// When the reader is next due, or in 10 ms if that's sooner and the lid is moving.
spec fn Feeder.next_work_time(self, now: Duration) -> Duration {
  if @lid.motion == :stopped { @reader.due_time() } else { min(@reader.due_time(), now + 10ms) }
}

spec fn Feeder.lists_no_more_eating_than(self, earlier: Feeder) -> Bool {
  every visit in @visits() {
    visit.eating_time == 0s or any before in earlier.visits() {
      before.cat == visit.cat
        and before.arrived == visit.arrived
        and before.eating_time == visit.eating_time
    }
  }
}

// The recent reads changed only by taking in one new capture, as the decoder read it.
spec fn Feeder.has_recorded_any_read(self, earlier: Feeder) -> Bool {
  starts_serving =
    @has_read_due_cat() or (not earlier.lid.has_been_shut and @has_read_cat_with_meals())
  is_recorded = @presence.recent[0] is some(read)
    and @presence.follows(earlier.presence, Read { at: read.at, cat: read.cat }, starts_serving)
    and last decoder.decode returned cat
    and cat == read.cat
    and read.at == earlier.reader.last_read

  (Antenna.finish_read never called or is_recorded)
    and (Antenna.finish_read called or identical(@presence, earlier.presence))
}

// The schedule moved on by `span`, and any sighting was timed, counted and listed. Nothing else
// changed those.
spec fn Feeder.has_recorded_any_sighting(self, earlier: Feeder, span: Duration) -> Bool {
  if Antenna.finish_read called and @presence.identified_cat() is some(cat) {
    sighting = @sighting_of(cat, earlier)
    @has_timed_and_listed(sighting, earlier)
      and @schedule.follows(earlier.schedule, span, sighting.cat, sighting.eating_time)
  } else {
    identical(@log, earlier.log)
      and identical(@timer, earlier.timer)
      and @schedule.follows(earlier.schedule, span, none, 0s)
  }
}

// The reader and the lid each had one turn, and are as that left them. So did the bowl check, if
// this step ended the work of a round other than the first, and it left the antenna in tune.
spec fn Feeder.has_stepped_each_part(self, earlier: Feeder, now: Duration) -> Bool {
  ends_round = not earlier.reader.is_first_round
    and now >= earlier.reader.due_time()
    and not @reader.is_reading
  Reader.step.calls.size == 1
    and (every Reader.step(stepped) returned _ { identical(stepped, @reader) })
    and Lid.step.calls.size == 1
    and (every Lid.step(stepped) returned _ { identical(stepped, @lid) })
    and BowlCheck.step.calls.size <= 1
    and BowlCheck.step called == ends_round
    and (BowlCheck.step called or identical(@bowl_check, earlier.bowl_check))
    and every BowlCheck.step(stepped, _, home) returned _ {
      identical(stepped, @bowl_check) and home == @reader.setting
    }
}

spec fn Feeder.has_timed_and_listed(self, sighting: Sighting, earlier: Feeder) -> Bool {
  @log.follows(earlier.log, sighting)
    and @timer.follows(earlier.timer, sighting.cat, sighting.at, earlier.lid.lets_cats_eat())
}

// The sighting that the step made, if its read identified this cat.
spec fn Feeder.sighting_of(self, cat: Identity, earlier: Feeder) -> Sighting {
  at = earlier.reader.last_read
  Sighting {
    cat,
    at,
    is_due: @schedule.may_feed(cat),
    is_lid_open: earlier.lid.position != :shut,
    eating_time: earlier.timer.time_eaten(cat, at, earlier.lid.lets_cats_eat()),
  }
}

// The newest read found a cat who's due.
spec fn Feeder.has_read_due_cat(self) -> Bool {
  @presence.recent[0] is some(read) and read.cat is some(cat) and @schedule.may_feed(cat)
}

spec fn Feeder.has_read_cat_with_meals(self) -> Bool {
  @presence.recent[0] is some(read)
    and read.cat is some(cat)
    and @schedule.diets.get(cat) is some(diet)
    and diet.plan is :meals(meals)
    and meals.size > 0
}
