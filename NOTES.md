# Notes

## Open questions about the spec
- **A forced lid that's sensed shut while it lets go,** as a bouncing switch might make it. It still
  stops 200 ms after it reversed. But having been sensed shut, it's no longer forced, so if the claw
  is there at the next try, it backs away fully. Should it stay forced until it rests shut?
- **A lid that's lifted just as a hold ends.** Between the hold's last step and the next one, the
  driver can't tell whether the lift came before the end or after it. A hand may be under the lid,
  so it's taken to have been lifted during the hold, and isn't forced.

## Rules that must always hold
1. The lid opens only after two valid reads of exactly the same allowed identity, or to back away
   from something that it was closing on.
2. The lid never starts closing while an allowed cat is still detected.
3. A closing lid reverses as soon as its motor meets resistance, whether it was forced or not.
4. Tuning never runs during a read, even one that an earlier driver started.
5. The antenna is off most of the time, whatever the cats do.
6. An allowed cat gets her food, even from a metal bowl, and the lid shuts after she leaves,
   once any hold is over.
7. Every cat that is identified is in the list of visits, and no visit is dropped silently.
8. While the lid is forced, no step leaves the motor opening it once 200 ms have passed since it
   reversed.
9. A hold never opens the lid, and never keeps it from closing for more than two minutes after the
   step that follows the latest request.

## Other rules
- Reads of nobody, or of another cat, may come between the two reads that open the lid.
- One valid read of any allowed cat keeps an open lid from closing. It takes two to reopen a lid that
  has started closing.
- A signal that can't be read doesn't hold the lid open, since closing is better than feeding the
  thief. If another tag drowns an allowed cat's out for twelve reads, she counts as gone.
- An opening lid that meets resistance stops, and doesn't reverse.
- After resistance, the lid waits three seconds from when it met it, and then tries again, without
  limit. In the first 100 ms of opening, load is ignored, so that it can pull free.
- The lid is *forced* from when it's sensed off shut, having been sensed shut at the step before,
  with its motor stopped in between. It stops being forced when it's sensed shut or fully open, or
  when two reads of an allowed cat call for it to open.
- A forced lid that reverses, by load or by lateness, stops at the first step that's 200 ms or more
  later. If two reads of an allowed cat come by then, it goes on to open fully.
- Any other closing lid backs away fully, since a head may be under it. That includes a lid that a
  new driver hasn't yet sensed shut. A crumb under the lid after a meal is treated like a head.
- A hold lasts for two minutes from the next step. Asking again starts the two minutes again. Ending
  it when there's none does nothing. A new driver has none.
- During a hold the lid doesn't start closing. A lid that's already moving goes on as it would have.
  An allowed cat opens it as usual, and reads and visits go on as usual.
- A lid that's at rest during a hold stops being forced, and lifting it during a hold doesn't make
  it so.
- Once a hold is over, the lid closes by the usual rule, and reads made during the hold count.
- A new driver stops the motor at its first step, wherever the lid is, even if it was backing away.
  It leaves the antenna alone for 250 ms, and needs twelve reads of its own before it closes the lid.
- A lid that's pried open is closed by the usual rule, and reads from before that count.
- Even if no probe notices anything, there's a read every 30 seconds, or every 2 seconds if a tag
  was heard in the last 10.
- A cat is identified by two valid reads within three seconds. One that's read only once isn't listed.
- A cat that isn't seen for over ten seconds starts a new visit. An animal with no tag isn't listed.
- A read that's collected over three seconds late doesn't move the lid, but still counts for a visit.
- A full list drops its oldest visit even if that's still going on, and the cat then starts a new one.
- Visits are kept in memory, and are timed from start-up.
