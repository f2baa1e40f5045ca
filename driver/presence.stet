// Works out from the latest reads whether an allowed cat has come, or has gone.

must only panic explicitly

import ../tag { Identity }
import ./reader { Read }

// A cat has gone once this many reads in a row have missed her, which takes three seconds. It's a
// count and not a time, so that a stalled program doesn't take its own silence for her absence.
const reads_kept = 12

// An older read says nothing about who is here now.
const read_lifetime = 3s

// What the reads ask of the lid.
pub type Demand = open | close | stay

// `recent` has the newest read first. It only holds none until enough reads have been made.
pub type Presence { pub readonly allowed: List<Identity>, pub readonly recent: [Read?; reads_kept] }

pub fn Presence.new(take allowed: List<Identity>) -> Presence {
  claim result.allowed == old allowed
  claim every slot in result.recent { slot is none }

  Presence { allowed, recent: [none; reads_kept] }
}

// Adds a read that has just finished.
pub fn Presence.record(edit self, read: Read, now: Duration) -> Demand {
  claim @follows(old self, read)
  claim (result == :open) == @has_two_allowed_reads(now)
  claim (result == :close) == @has_lost_every_allowed_cat(now)

  for at in reverse 1..reads_kept { @recent[at] = @recent[at - 1] }
  @recent[0] = read

  if @confirmed_cat(now) is some(cat) and @allowed.has(cat) { return :open }
  has_enough_reads = @recent.all(slot => slot is not none)
  if has_enough_reads and is_fresh(read, now) and not @hears_allowed_cat() { :close } else { :stay }
}

// The cat in the newest read, allowed or not, if an earlier read agrees. Reads of nobody or of
// another cat may come between the two, as they do when a tag is weak or two cats jostle.
pub fn Presence.confirmed_cat(self, now: Duration) -> Identity? {
  claim if @recent[0] is some(newest) and newest.at == now { result == @identified_cat() }

  cat = try (try @recent[0]).cat
  for at in 1..reads_kept {
    if @recent[at] is some(read) and read.cat == cat and is_fresh(read, now) { return cat }
  }

  none
}

// Whether any recent read found an allowed cat. One is enough to keep the lid from closing.
pub fn Presence.hears_allowed_cat(self) -> Bool {
  @recent.any(slot => slot is some(read) and read.cat is some(cat) and @allowed.has(cat))
}

fn is_fresh(read: Read, now: Duration) -> Bool { now - read.at <= read_lifetime }

// The claims are written in these terms, which share no code or constants with the above.

// Whether this is `earlier` with one more read.
pub spec fn Presence.follows(self, earlier: Presence, read: Read) -> Bool {
  @allowed == earlier.allowed
    and @recent[0] == read
    and every at in 1..12 { @recent[at] == earlier.recent[at - 1] }
}

// One of the last twelve reads found an allowed identity.
pub spec fn Presence.has_an_allowed_read(self) -> Bool {
  any at in 0..12 {
    @recent[at] is some(read) and read.cat is some(cat) and @allowed.has(cat)
  }
}

// The cat in the newest read, allowed or not, if one up to three seconds before it found her too.
pub spec fn Presence.identified_cat(self) -> Identity? {
  second = @recent[0] else return none
  was_read_before = any at in 1..12 {
    @recent[at] is some(first) and first.cat == second.cat and second.at - first.at <= 3s
  }

  if was_read_before { second.cat } else { none }
}

// The newest read and one from the last three seconds both found the same allowed identity.
pub spec fn Presence.has_two_allowed_reads(self, now: Duration) -> Bool {
  @recent[0] is some(second) and second.cat is some(cat) and @allowed.has(cat) and any at in 1..12 {
    @recent[at] is some(first) and first.cat == cat and now - first.at <= 3s
  }
}

// Twelve reads in a row, the last of them in the last three seconds, found no allowed identity.
pub spec fn Presence.has_lost_every_allowed_cat(self, now: Duration) -> Bool {
  @recent[0] is some(newest) and now - newest.at <= 3s and every at in 0..12 {
    @recent[at] is some(read) and not (read.cat is some(cat) and @allowed.has(cat))
  }
}
