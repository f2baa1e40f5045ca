// Decides when the antenna is on. Only a bowl check uses it otherwise, once a round's work is done.
//
// The work goes in rounds. Each begins with a brief probe, and may add one for the survey. While
// nothing moves, that's all. If there's a reason to read, the round goes on to retune, and only
// then starts one read.

must only panic explicitly

import ../hardware { Antenna, Level, Setting, max_edges, probe_time, read_time }
import ../tag { Identity }
import ./bowl_check { CheckStatus }
import ./decoder
import ./probe_budget
import ./survey { Survey }
import ./tuner { Measurement, is_one_hill, was_measured_on }

pub const round_time = 250ms

// The probes come before the read, and the caller's clock doesn't show the time that they took.
const time_to_finish: Duration = probe_budget.per_step * probe_time + read_time

// A probe that differs from the baseline by more than this isn't just noise.
const probe_noise = 5
const reads_after_movement = 8

// A probe can't see an animal that keeps still, so there's a periodic read in any case. Those come
// more often for a while after a tag was heard, to find out how long its visit lasts.
const idle_read_interval = 30s
const visit_read_interval = 2s
const visit_read_span = 10s

// `at` is when the read's round began, and `cat` is none unless the read was valid.
pub data Read { at: Duration, cat: Identity? }

pub type Reader {
  pub readonly is_first_round: Bool = true,
  pub readonly is_reading: Bool = false,
  pub readonly next_round: Duration = 0s,
  pub readonly last_read: Duration = 0s,
  pub readonly setting: Setting = 0,

  // The level after the last tuning. It doesn't follow later probes, or a cat could creep up.
  baseline: Level = 0,
  reads_owed: Size = 0,
  last_heard: Duration? = none,
  survey: Survey = Survey.new(),
}

pub fn Reader.new() -> Reader {
  claim not result.is_reading and result.next_round == 0s and result.last_read == 0s
  claim result.is_first_round and result.reads_owed == 8

  // A cat may be there already, and there's no baseline to show it.
  Reader { reads_owed: reads_after_movement }
}

// When `step` next has something to do.
pub fn Reader.wake_time(self) -> Duration {
  if @is_reading { @last_read + time_to_finish } else { @next_round }
}

// Whether a step at this time uses the antenna, for a round or to collect its read.
pub fn Reader.has_work(self, now: Duration) -> Bool { not @is_first_round and now >= @wake_time() }

// Does whatever is due, and returns the read that it finished, if any. With `must_read`, a round
// reads even if nothing has moved.
pub fn Reader.step(edit self, now: Duration, must_read: Bool, check: CheckStatus) -> Read? {
  // Tuning never runs during a read, and nor does a probe or a second read.
  claim before Antenna.tune(_) { not old @is_reading and Antenna.start_read never called }
  claim before Antenna.probe() { not old @is_reading and Antenna.start_read never called }
  claim before Antenna.start_read() { not old @is_reading and Antenna.start_read never called }
  claim @is_reading
    == (Antenna.start_read called or (old @is_reading and Antenna.finish_read never called))

  // Rounds are at least 250 ms apart, and each has at most 14 probes and one read.
  claim before Antenna.probe() { now >= old @next_round }
  claim before Antenna.start_read() { now >= old @next_round }
  claim Antenna.probe.calls.size <= 14
  claim @next_round
    == if not old @is_reading and now >= old @next_round { now + 250ms } else { old @next_round }

  // So with the times in hardware.stet, the field is on for at most 38 ms in each of them.
  claim probe_time * Antenna.probe.calls.size + read_time * Antenna.start_read.calls.size <= 38ms

  // The first round leaves the antenna alone, so all that holds after an earlier driver too.
  claim before Antenna.tune(_) { now >= old @next_round and not old @is_first_round }
  claim before Antenna.start_read() { not old @is_first_round }
  claim @is_first_round == (old @is_first_round and (old @is_reading or now < old @next_round))

  // Any other round that's due probes. It goes on to read if it's asked to, if something has moved
  // in this round or lately, if the survey has found a better setting, or if a periodic read is
  // due.
  claim Antenna.probe called
    == (not old @is_first_round and not old @is_reading and now >= old @next_round)
  claim Antenna.probe never called
    or Antenna.start_read called
    or (not must_read
      and not has_moved_from(old @baseline)
      and not has_found_better()
      and old @reads_owed == 0
      and not (old self).has_waited_for_periodic_read(now))

  // It reads for no other reason. A movement is good for eight reads, and is measured from the
  // level that the last tuning found, so the antenna goes back to rest and a cat can't creep up.
  claim Antenna.start_read never called
    or must_read
    or has_moved_from(old @baseline)
    or has_found_better()
    or old @reads_owed > 0
    or (old self).has_waited_for_periodic_read(now)

  claim @reads_owed
    == if has_moved_from(old @baseline) {
      7
    } else {
      max(old @reads_owed - Antenna.start_read.calls.size, 0)
    }

  claim Antenna.start_read called or @baseline == old @baseline
  claim every tuner.retune(_) returned peak { @baseline == peak.level }

  // Each round begins with a probe on the setting that the last tuning found, and then gives the
  // survey its turn. Nothing else changes the survey.
  claim before Reader.probe_home(given) {
    given.setting == old @setting and Antenna.probe never called
  }

  claim Reader.probe_home called == Antenna.probe called
  claim Survey.step.calls.size == Reader.probe_home.calls.size
  claim before Survey.step(given, time, given_check) {
    identical(given, old @survey) and time == now and identical(given_check, check)
  }

  claim every Survey.step(stepped) returned _ { identical(stepped, @survey) }
  claim Survey.step called or identical(@survey, old @survey)

  // A round that doesn't read has at most those two probes, or just the first during a bowl check,
  // and leaves the antenna on that setting.
  claim Antenna.start_read called
    or (Antenna.probe.calls.size <= if check is :idle { 2 } else { 1 } and @setting == old @setting)
  claim Antenna.tune never called or (last Antenna.tune(setting) returned _ and setting == @setting)
  claim every tuner.retune(_) returned peak { @setting == peak.setting }

  // With no noise, a read never gives up a setting for a lower one. It's on a highest one if the
  // survey is up to date, unless it's following up a find.
  claim every curve: [Level; 64], other: Setting {
    if @is_reading and not old @is_reading and was_measured_on(curve) {
      curve[@setting] >= curve[old @setting]
        and (curve[@setting] >= curve[other] or @survey.levels != curve or has_found_better())
        and (@setting == other or not is_one_hill(curve, other))
    }
  }

  // A read runs on the setting that tuning has just found, and is collected once it's had its time.
  claim before Antenna.start_read() {
    last tuner.retune returned peak
      and last Antenna.tune(setting) returned _
      and setting == peak.setting
  }

  claim Antenna.finish_read called == (old @is_reading and now >= (old self).due_time())

  // Each result is a capture of its own, and is what the decoder made of it.
  claim before Antenna.finish_read(_) { old @is_reading and Antenna.finish_read never called }
  claim (result is not none) == Antenna.finish_read called
  claim before decoder.decode(given) {
    any Antenna.finish_read(edges) returned count { count <= max_edges and given == edges[..count] }
  }

  claim if result is some(read) { last decoder.decode returned cat and cat == read.cat }
  claim if result is some(read) { read.at == old @last_read }
  claim @last_read == if Antenna.start_read called { now } else { old @last_read }
  claim @last_heard
    == if result is some(read) and read.cat is not none { some(read.at) } else { old @last_heard }

  if now < @wake_time() { return none }
  if @is_reading { return @finish_read() }
  @run_round(now, must_read, check)
  none
}

fn Reader.run_round(edit self, now: Duration, must_read: Bool, check: CheckStatus) {
  @next_round = now + round_time

  // The driver that this one replaces may have only just started a read.
  if @is_first_round {
    @is_first_round = false
    return
  }

  home = @probe_home()
  if (home.level - @baseline).abs() > probe_noise { @reads_owed = reads_after_movement }

  // A better setting is worth a read at once, since a cat may have come unnoticed on this one.
  better = @find_better_setting(now, check, home)
  if must_read or @reads_owed > 0 or better is not none or @is_periodic_read_due(now) {
    // The survey's best may date from another bowl, so it mustn't hide what has just been found.
    @tune_and_read(now, home, rival: better else @survey.best().setting)
  }
}

// Gives the survey its turn, and returns a setting that it has just found to be clearly better.
fn Reader.find_better_setting(
  edit self,
  now: Duration,
  check: CheckStatus,
  home: Measurement,
) -> Setting? {
  found = try @survey.step(now, check, home: home.setting)
  if found.level - home.level > probe_noise { found.setting } else { none }
}

fn Reader.tune_and_read(edit self, now: Duration, home: Measurement, rival: Setting) {
  peak = tuner.retune(home, rival)
  (@setting, @baseline) = (peak.setting, peak.level)
  if @reads_owed > 0 { @reads_owed -= 1 }
  @last_read = now
  @is_reading = true
  Antenna.start_read()
}

// It tunes first, since an earlier driver may have left the antenna on another setting.
fn Reader.probe_home(self) -> Measurement {
  claim result.setting == @setting
  claim last tuner.measure(tuned) returned level and tuned == @setting and level == result.level

  Measurement { setting: @setting, level: tuner.measure(@setting) }
}

fn Reader.is_periodic_read_due(self, now: Duration) -> Bool {
  is_visited = @last_heard is some(heard) and now - heard <= visit_read_span
  now - @last_read >= if is_visited { visit_read_interval } else { idle_read_interval }
}

fn Reader.finish_read(edit self) -> Read {
  var edges = [u16(0); max_edges]
  count = Antenna.finish_read(edit edges)
  @is_reading = false
  cat = decoder.decode(edges[..count])
  if cat is not none { @last_heard = @last_read }
  Read { at: @last_read, cat }
}

// When the running read has had its time, even after 14 probes, or else when the next round begins.
pub spec fn Reader.due_time(self) -> Duration {
  if @is_reading { @last_read + (14 * probe_time + read_time) } else { @next_round }
}

// Whether the round's first probe was more than 5 away from this level.
spec fn has_moved_from(baseline: Level) -> Bool {
  last Reader.probe_home returned home and (home.level - baseline).abs() > 5
}

// Whether the survey has just taken in a level that's more than 5 above that probe's.
spec fn has_found_better() -> Bool {
  last Reader.probe_home returned home
    and last Survey.step returned news
    and news is some(found)
    and found.level - home.level > 5
}

// Whether the last read was 30 seconds ago, or 2 seconds if a tag was heard in the last 10.
spec fn Reader.has_waited_for_periodic_read(self, now: Duration) -> Bool {
  now - @last_read >= 30s
    or (now - @last_read >= 2s and @last_heard is some(heard) and now - heard <= 10s)
}
