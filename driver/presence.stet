// Works out from the latest reads whether a cat who's due has come, and who is still being served.

must only panic explicitly

import ../tag { Identity }
import ./reader { Read }

// A cat has gone once this many reads in a row have missed her, which takes three seconds. It's a
// count and not a time, so that a stalled program doesn't take its own silence for her absence.
const reads_kept = 12

// An older read says nothing about who is here now.
const read_lifetime = 3s

// What the reads ask of the lid.
pub type Demand = open | close | stay

// How the cat in a read stands. One who `may_be_eating` is served, but can't open the lid.
pub type Standing = due | may_be_eating | not_due

// A read, and whether it found a cat who was served. Nothing that happens later changes that.
pub data RecentRead { at: Duration, cat: Identity?, is_served: Bool }

// `recent` has the newest read first. It only holds none until enough reads have been made.
pub type Presence { pub readonly recent: [RecentRead?; reads_kept] }
  claim every at in 0..12 {
    if @recent[at] is some(read) and read.is_served { read.cat is not none }
  }

  // Once a cat is served, she stays so for as long as the reads keep finding her.
  claim every older in 1..12 {
    every newer in 0..older {
      if @recent[older] is some(first) and @recent[newer] is some(second) {
        second.is_served or not first.is_served or second.cat != first.cat
      }
    }
  }

pub fn Presence.new() -> Presence {
  claim every slot in result.recent { slot is none }

  Presence { recent: [none; reads_kept] }
}

// Adds a read that has just finished. A read of nobody is `not_due`.
pub fn Presence.record(edit self, read: Read, now: Duration, standing: Standing) -> Demand {
  claim @follows(old self, read, standing != :not_due)
  claim @identified_cat() == (old self).confirmed_cat(read, read.at)
  claim (result == :open) == (standing == :due and @has_two_reads(now))
  claim (result == :close) == @has_lost_every_served_cat(now)

  is_confirmed = @confirmed_cat(read, now) is not none
  is_served = read.cat is some(cat) and (standing != :not_due or @is_serving(cat))
  for at in reverse 1..reads_kept { @recent[at] = @recent[at - 1] }
  @recent[0] = RecentRead { at: read.at, cat: read.cat, is_served }

  if is_confirmed and standing == :due { return :open }
  has_enough_reads = @recent.all(slot => slot is not none)
  if has_enough_reads and is_fresh(read.at, now) and not @hears_served_cat() {
    :close
  } else {
    :stay
  }
}

// The cat in a read that's about to be recorded, due or not, if an earlier read agrees. Reads of
// nobody or of another cat may come between the two, as they do when a tag is weak or two cats
// jostle.
pub fn Presence.confirmed_cat(self, read: Read, now: Duration) -> Identity? {
  cat = try read.cat

  // The new read is one of the twelve, so the oldest no longer counts.
  for at in 0..reads_kept - 1 {
    if @recent[at] is some(first) and first.cat == cat and is_fresh(first.at, now) { return cat }
  }

  none
}

// Whether any recent read found a served cat. One is enough to keep the lid from closing.
pub fn Presence.hears_served_cat(self) -> Bool {
  @recent.any(slot => slot is some(read) and read.is_served)
}

fn Presence.is_serving(self, cat: Identity) -> Bool {
  @recent.any(slot => slot is some(read) and read.cat == cat and read.is_served)
}

fn is_fresh(read_at: Duration, now: Duration) -> Bool { now - read_at <= read_lifetime }

// The claims are written in these terms, which share no code or constants with the above.

// Whether this is `earlier` with one more read. Its cat is served if she was already, or if this
// read `starts_serving` her.
pub spec fn Presence.follows(self, earlier: Presence, read: Read, starts_serving: Bool) -> Bool {
  opaque
  is_served = read.cat is some(cat) and (starts_serving or earlier.serves(cat))
  @recent[0] == RecentRead { at: read.at, cat: read.cat, is_served }
    and every at in 1..12 { @recent[at] == earlier.recent[at - 1] }
}

// One of the last twelve reads found this cat while she was served.
pub spec fn Presence.serves(self, cat: Identity) -> Bool {
  any at in 0..12 {
    @recent[at] is some(read) and read.cat == cat and read.is_served
  }
}

// One of the last twelve reads found this cat, served or not.
pub spec fn Presence.detects(self, cat: Identity) -> Bool {
  any at in 0..12 { @recent[at] is some(read) and read.cat == cat }
}

// One of the last twelve reads found a served cat.
pub spec fn Presence.has_a_served_read(self) -> Bool {
  any at in 0..12 { @recent[at] is some(read) and read.is_served }
}

// The cat in the newest read, due or not, if one up to three seconds before it found her too.
pub spec fn Presence.identified_cat(self) -> Identity? {
  opaque
  second = @recent[0] else return none
  was_read_before = any at in 1..12 {
    @recent[at] is some(first) and first.cat == second.cat and second.at - first.at <= 3s
  }

  if was_read_before { second.cat } else { none }
}

// The newest read and one from the last three seconds both found the same identity.
pub spec fn Presence.has_two_reads(self, now: Duration) -> Bool {
  opaque
  @recent[0] is some(second) and second.cat is some(cat) and any at in 1..12 {
    @recent[at] is some(first) and first.cat == cat and now - first.at <= 3s
  }
}

// Twelve reads in a row, the last of them in the last three seconds, found no served cat.
pub spec fn Presence.has_lost_every_served_cat(self, now: Duration) -> Bool {
  opaque
  @recent[0] is some(newest)
    and now - newest.at <= 3s
    and every at in 0..12 { @recent[at] is some(read) and not read.is_served }
}
