# Notes

## Rules that must always hold
1. The lid only starts opening after two valid reads of exactly the same identity, for a cat who's
   due when the second is collected, or to back away from something that it was closing on.
2. The lid never starts closing while a served cat is still detected, whatever happens to her plan
   or the clock.
3. A closing lid reverses as soon as its motor meets resistance, whether it was forced or not.
4. Tuning never runs during a read, even one that an earlier driver started.
5. The antenna is off most of the time, whatever the cats do. Idle, it's on for under 0.3% of it.
6. A cat who's due gets her food at whichever setting the bowl is best, and the lid shuts after she
   leaves, once any hold is over.
7. Every cat that is identified is in the list of visits, and no visit is dropped silently.
8. While the lid is forced, no step leaves the motor opening it once 200 ms have passed since it
   reversed.
9. A hold never opens the lid, and never keeps it from closing for more than two minutes after the
   step that follows the latest request.
10. Giving a plan or setting the clock never loses or alters a visit.
11. Each level in a bowl report was measured at its own setting, during that one check.
12. Checking the bowl never keeps a due cat from her food, and never opens the lid.
13. A sighting at a jammed lid adds no eating time, to any count or any visit.
14. Setting the clock back into a cat's last meal doesn't renew its allowance.
15. In a list of 256, the latest 128 visits that found the lid open are never dropped.

## Other rules
### The clock and the plans
- Until the clock is set, start-up counts as midnight. A time of day is from 00:00 until just before
  24:00, so a meal that lasts until midnight ends at 00:00.
- A plan is *any time*, or a list of daily meals, and replaces the cat's last. The cats allowed in a
  new driver have *any time*, and all others have no meals.
- A meal is on from its start until just before its end, and may cross midnight. If the two are
  equal, it lasts all day.
- Meals that overlap, an allowance of zero or less, or a time outside the day are refused with the
  reason, and nothing changes. Meals may touch.
- Changes take effect together at the next step, at which the clock shows the time that it was set
  to. The time up to that step passes under the old plans and the old clock. If the clock or a cat's
  plan is given twice between steps, only the later one counts.
- A new driver knows nothing of earlier plans, counts or clock settings.

### Eating time
- The time between two successive sightings of a cat is *eating time* if they're at most ten seconds
  apart and both found the lid open, even partly, whoever it opened for. It's counted when the later
  one is collected, before deciding whether she's due, and even if her visit was dropped.
- The lid is *jammed* from when it meets resistance while opening, until it's sensed fully open or
  shut. So one that's held shut isn't jammed, and nor is one that a new driver finds ajar.
- There's no eating time between two sightings if either found the lid jammed. Such a sighting still
  found the lid open, and being jammed makes no difference to the motor.
- Her count goes back to zero when the clock reaches the start of one of her meals, and is zero
  while none is on. Setting the clock forward by under twelve hours counts as reaching the times
  between, and the new time itself. Any other setting is backward, and reaches nothing.
- If the clock is set back into the last of her meals that was on, her count is what it was when that
  meal was last on, unless her plan has changed since, even if it has changed back. Giving her the
  same meals again, in any order, isn't a change.
- Only the last meal's count is kept, and a meal becomes the last as soon as the clock reaches its
  start, even if a stall or a setting goes right past it.
- A meal can start more than once a day. A clock that's set back to before its start, as at the end
  of summer time, reaches that start again, which renews the allowance.
- A new plan keeps her count only if one of its meals is on, and *any time* has no meals. So a cat
  who's given *any time* or no meals for a step, and then her old plan, has her allowance again.
- Nothing else resets the count. It goes on past her allowance.
- A cat is *due* if her plan is *any time*, or if one of her meals is on and her count is under its
  allowance. For a read or a sighting, that's decided at the step that collects it.
- What a cat has left is as of the last step: no limit, some time, or nothing.

### The lid
- A cat who's read while she's due is *served* until twelve reads in a row have missed her, even if
  her meal ends, her allowance runs out or her plan changes.
- Until a new driver first senses the lid shut, any cat with meals is served when she's read.
- Only a served cat keeps the lid from starting to close, or makes every round read. A cat who's
  neither due nor served is treated like the thief.
- *Two reads of a due cat* are two of the same cat, who's due when the second is collected.
- Reads of nobody, or of another cat, may come between the two reads that open the lid.
- One valid read of any due cat keeps an open lid from closing. It takes two to reopen a lid that
  has started closing, and being served isn't enough for that.
- A signal that can't be read doesn't hold the lid open, since closing is better than feeding the
  thief. If another tag drowns a served cat's out for twelve reads, she counts as gone.
- An opening lid that meets resistance stops, and doesn't reverse.
- After resistance, the lid waits three seconds from when it met it, and then tries again, without
  limit. In the first 100 ms of opening, load is ignored, so that it can pull free.
- The lid is *forced* from when it's sensed off shut, having been sensed shut at the step before,
  with its motor stopped in between. It stops being forced when it's sensed shut or fully open, or
  when two reads of a due cat call for it to open.
- A forced lid that reverses, by load or by lateness, stops at the first step that's 200 ms or more
  later. If two reads of a due cat come by then, it goes on to open fully.
- A forced lid that's sensed shut while it lets go still stops on time. But it's no longer forced,
  so if the claw is there at the next try, it backs away fully.
- Any other closing lid backs away fully, since a head may be under it. That includes a lid that a
  new driver hasn't yet sensed shut. A crumb under the lid after a meal is treated like a head.
- A hold lasts for two minutes from the next step. Asking again starts the two minutes again. Ending
  it when there's none does nothing. A new driver has none.
- During a hold the lid doesn't start closing. A lid that's already moving goes on as it would have.
  A due cat opens it as usual, and reads and visits go on as usual.
- A lid that's at rest during a hold stops being forced, and lifting it during a hold doesn't make
  it so. A lid that's lifted between a hold's last step and the next one counts as lifted during it.
- Once a hold is over, the lid closes by the usual rule, and reads made during the hold count.
- A new driver stops the motor at its first step, wherever the lid is, even if it was backing away.
  It leaves the antenna alone for 250 ms, and needs twelve reads of its own before it closes the lid.
- A lid that's pried open is closed by the usual rule, and reads from before that count.

### Tuning
- Whatever the shape of the levels, once they've been steady for a minute, every read runs on a
  setting with the highest level, as nearly as noise allows. The probes then notice a cat as quickly
  as with any other bowl. That needs steps that keep the rounds under 900 ms apart.
- The owner needn't ask for that, and it never changes the bowl report.
- Finding a setting that's more than 5 above the one in use causes one read at once. A smaller gain
  waits for the next read.

### Reads and visits
- Even if no probe notices anything, there's a read every 30 seconds, or every 2 seconds if a tag
  was heard in the last 10.
- A cat is identified by two valid reads within three seconds. One that's read only once isn't listed.
- A cat that isn't seen for over ten seconds starts a new visit. An animal with no tag isn't listed.
- A visit says that its cat is allowed if she was due at any of its sightings.
- Every visit, even a thief's, gives the eating time between its own sightings.
- A read that's collected over three seconds late doesn't move the lid, but still counts for a visit.
- When a new visit needs room, and at least half of the visits in the full list never found the lid
  open, the oldest of those is dropped. Otherwise the oldest of all is. That goes even for a visit
  that's still going on, and its cat then starts a new one.
- Visits are kept in memory, and are timed from start-up, whatever the clock says.

### Bowl checks
- A *bowl check* probes once at each of the 64 settings, on top of the antenna's usual work, and
  measures whatever is there. It takes about a second, and goes on if the bowl changes meanwhile.
- It's finished within two seconds of the step after it's asked for, if steps come when the driver
  asks for them. That holds during a meal, and for a new driver. After a stall it carries on.
- Asking while a check is waiting or under way does nothing more.
- The report is of the latest finished check, and there's none before that. Its best setting has the
  highest level, and is the lowest of any that tie.
- A check's finishing time is that of the step which made its last probe, since start-up.
- A check isn't taken for movement. Once it's finished, its levels help the tuning.
- A new driver has no report, and no check waiting or under way.
