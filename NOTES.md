# Notes

## Open questions about the spec
- **Resistance while the lid is opening.** Reversing would start closing the lid on a cat that is
  still detected, which the spec forbids. So the lid stops, and tries again after a pause. It goes
  back down only once the cat has gone.
- **A forced lid that's sensed shut while it lets go,** as a bouncing switch might make it. It still
  stops 200 ms after it reversed. But having been sensed shut, it's no longer forced, so if the claw
  is there at the next try, it backs away fully. Should it stay forced until it rests shut?
- **Both cats at the bowl.** The spec doesn't let the lid close on the allowed cat, so it stays open
  while she is detected, whoever else is there. If the other tag drowns hers out for three seconds,
  she counts as gone, and the lid starts closing and relies on reversing. That goes for two allowed
  cats too: if they're equally near the antenna, neither is read, and the lid shuts until one moves.
  In the simulator, a thief only has to be as near as she is, and within 2 mm of that he isn't listed
  either. Should a signal that's there but unreadable hold the lid open? That would spare her in a
  tie, but two thieves could then hold it open too.
- **Filling the bowl.** A lid that's opened by hand starts closing within about half a second, and
  no call holds it open. The spec has none, and one would open the lid without two reads.
- **When a cat counts as identified.** Rule 7 is taken to need two valid reads within three seconds,
  as the lid does. So a cat that runs past, and is read only once, isn't listed.

## Rules that must always hold
1. The lid opens only after two valid reads of exactly the same allowed identity, or to back away
   from something that it was closing on.
2. The lid never starts closing while an allowed cat is still detected.
3. A closing lid reverses as soon as its motor meets resistance, whether it was forced or not.
4. Tuning never runs during a read, even one that an earlier driver started.
5. The antenna is off most of the time, whatever the cats do.
6. An allowed cat gets her food, even from a metal bowl, and the lid shuts after she leaves.
7. Every cat that is identified is in the list of visits, and no visit is dropped silently.
8. While the lid is forced, no step leaves the motor opening it once 200 ms have passed since it
   reversed.

## Other rules
- Reads of nobody, or of another cat, may come between the two reads that open the lid.
- One valid read of any allowed cat keeps an open lid from closing. It takes two to reopen a lid that
  has started closing.
- After resistance, the lid waits three seconds from when it met it, and then tries again, without
  limit. In the first 100 ms of opening, load is ignored, so that it can pull free.
- The lid is *forced* from when it's sensed off shut, having been sensed shut at the step before,
  with its motor stopped in between. It stops being forced when it's sensed shut or fully open, or
  when two reads of an allowed cat call for it to open.
- A forced lid that reverses, by load or by lateness, stops at the first step that's 200 ms or more
  later. If two reads of an allowed cat come by then, it goes on to open fully.
- Any other closing lid backs away fully, since a head may be under it. That includes a lid that a
  new driver hasn't yet sensed shut.
- A new driver stops the motor at its first step, wherever the lid is, even if it was backing away.
  It leaves the antenna alone for 250 ms, and needs twelve reads of its own before it closes the lid.
- A lid that's pried open is closed by the usual rule, and reads from before that count.
- Even if no probe notices anything, there's a read every 30 seconds, or every 2 seconds if a tag
  was heard in the last 10.
- A cat that isn't seen for over ten seconds starts a new visit. An animal with no tag isn't listed.
- A read that's collected over three seconds late doesn't move the lid, but still counts for a visit.
- A full list drops its oldest visit even if that's still going on, and the cat then starts a new one.
- Visits are kept in memory, and are timed from start-up.
