# Notes

README.md explains the terms, and has the rules that an owner needs.

## Rules that must always hold
1. The lid only starts opening after two valid reads of exactly the same identity, for a cat who's
   due when the second is collected, or to back away from something that it was closing on. So a
   hold or a bowl check never opens it.
2. The lid never starts closing while a served cat is still detected, whatever happens to her plan
   or the clock.
3. A closing lid reverses as soon as its motor meets resistance, whether it was forced or not.
4. While the lid is forced, no step leaves the motor opening it once 200 ms have passed since it
   reversed.
5. Tuning never runs during a read, even one that an earlier driver started.
6. The antenna is off most of the time, whatever the cats do. Idle, it's on for under 0.3% of it.
7. A cat who's due gets her food, at whichever setting the bowl is best, even during a bowl check.
8. The lid shuts after she leaves, once any hold is over. No hold lasts for more than two minutes
   after the step that follows the latest request.
9. Every cat that is sighted is in the list of visits, and no visit is dropped silently. The latest
   that found the lid open are never dropped, up to half of `max_visits`, rounded down.
10. Giving a plan or setting the clock never loses or alters a visit.
11. Each level in a bowl report was measured at its own setting, during that one check.
12. A sighting at a jammed lid adds no eating time, to any count or any visit.
13. Setting the clock back into a cat's last meal doesn't renew its allowance.

## Other rules
### Plans, the clock and counts
- Changes take effect together at the next step, at which the clock shows the time that it was set
  to. The time up to that step passes under the old plans and the old clock. If the clock or a cat's
  plan is given twice between steps, only the later one counts.
- A setting of the clock that counts as backward starts no meal, even if it lands on a start.
- A meal becomes a cat's last as soon as the clock reaches its start, even if a stall or a setting
  goes right past it. Its count is forgotten if her plan changes, even if that then changes back.
  The same meals, in any order, are the same plan.
- Only the rules here and in README.md reset a count. It goes on past her allowance.
- A read is collected by a later step than the one that starts it, once it has had its time. That
  step counts her eating time, even if her visit was dropped, and only then decides whether she's
  due.
- A lid that's held shut isn't jammed, and nor is one that a new driver finds ajar.

### The lid
- Reads of nobody, or of another cat, may come between the two that open the lid or make a sighting,
  so long as both are among the last twelve.
- One valid read of a due cat keeps an open lid from closing. It takes two to reopen a lid that has
  started closing, and being served isn't enough for that.
- A read that's collected over three seconds late doesn't move the lid, but still counts for a
  visit. To open the lid, the first of the two reads must be at most three seconds old as well.
- Reads from before the lid was pried, or during a hold, count toward the twelve that close it.
- An opening lid that meets resistance stops, and doesn't reverse. In the first 100 ms of opening,
  load is ignored, so that it can pull free.
- After resistance, the lid waits three seconds from when it met it, and then tries again, without
  limit.
- The lid is forced if one step left it shut and at rest, with no hold, and the next finds it ajar.
  So one that's lifted just after a hold's last step isn't. It stops being forced when it's sensed
  shut or fully open, when two reads of a due cat call for it to open, or when it rests in a hold.
- A forced lid that reverses stops at the first step that's 200 ms or more later, even if it's
  knocked shut meanwhile. If two reads of a due cat come by then, it goes on to open fully.
- Until a new driver first senses the lid shut, any cat with meals is served when she's read.
- A new driver stops the motor at its first step, wherever the lid is, even if it was backing away.
  It needs twelve reads of its own before it closes the lid.

### The antenna
- A step has at most 14 probes. So does a round, and a bowl check adds up to 13 more, after the
  round's own work and the lid's. A round has at most one read, and two probes if it doesn't read.
- A new driver leaves the antenna alone in its first round, and then reads in the next eight.
- Every round reads while the lid isn't shut, or a served cat is in the last twelve reads.
- *Movement* is when a round's first probe is more than 5 away from the level that tuning last
  found. That round and the next seven read, even if it would have read anyway. A bowl check isn't
  movement.
- Even if no probe notices anything, there's a *periodic read* every 30 seconds, or every 2 seconds
  if a tag was heard in the last 10. A cat who waits for her meal has the antenna on for under 3% of
  the time.
- The *survey* keeps a recent level for each setting, without being asked. It probes the next one in
  turn if 400 ms have passed, which covers them all in 32 seconds. It waits for a bowl check, and
  then takes over its levels, but never changes the report.
- If the survey finds a level that's more than 5 above the one in use, that round reads. A smaller
  gain waits for the next read. A round only reads for the reasons in this list.
- Tuning starts from the survey's best setting, if a fresh probe shows that it's higher than the one
  in use. Apart from noise, it never gives up a setting for a lower one.
- Once any bowl's levels have been steady for a minute, every read runs on a highest setting, as
  nearly as noise allows, and the probes notice a cat as quickly as with any other bowl.

### Visits and bowl checks
- A cat that isn't sighted for over ten seconds starts a new visit. An animal with no tag isn't
  listed.
- Every visit, even a thief's, has just the eating time between its own sightings. A lid that's only
  ajar counts as open.
- A visit can be dropped while it's still going on, and its cat then starts a new one.
- A bowl check takes five rounds, not counting a new driver's first. It carries on after a stall or
  a change of bowl, and its finishing time is that of the step which made its last probe.
