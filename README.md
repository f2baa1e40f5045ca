# feeder
A driver for a cat feeder that opens for the right cat, at her meal times. It probes for an approaching animal, retunes its antenna around metal bowls, decodes a weak tag from edge timings, works the lid, keeps a list of visits, and can check how well a bowl suits the antenna. It comes with a simulated feeder to run on.

## Using it
Add the package to a program with `stet add DIR home/feeder`, where DIR is this folder.

```stet
import home/feeder { Feeder, Identity, Meal }
import home/feeder/simulator { Board, Cat, steel_bowl }

fn main() {
  miso = Identity { number: 0x0ca7_f00d }
  var driver = Feeder.new([]), board = Board.new()
  driver.set_clock(7h + 15m)
  driver.set_plan(miso, :meals([Meal { start: 7h, end: 8h, allowance: 3m }]))

  board.bowl = steel_bowl
  board.cats = [Cat { tag: miso }]
  board.run(edit driver, 5s)

  Console.print("The lid is {board.lid.position()}.")
  for visit in driver.visits() { Console.print("{visit.cat} ate for {visit.eating_time}.") }
}
```

For a board of your own, provide the `Antenna` and `Motor` ports in hardware.stet. Then call `step` with the time since start-up, sleep until the time that it returns, and repeat, as `Board.run` does. The lid is only watched during a step, so a real board needs a watchdog that stops the motor if the program dies. A new `Feeder` can take over the board at any time. It starts with no visits, no hold, and no bowl check or report, and knows nothing of earlier plans, counts or clock settings.

| Call | What it does |
|-|-|
| `Feeder.new(allowed, max_visits = 256)` | Makes a driver in which the allowed identities may eat at any time, and all others have no meals. |
| `step(now)` | Does what's due, and returns when to call it again. It panics if `now` goes backward. |
| `set_clock(time)` | Sets the time of day from the next step, as the time since midnight. Until then, start-up counts as midnight. |
| `set_plan(cat, plan)` | Replaces a cat's plan from the next step, with `:any_time` or `:meals([…])`. |
| `time_left(cat)` | Says how much eating time she had left at the last step: `:no_limit`, `:time(left)` or `:nothing`. |
| `start_hold()` | Keeps the lid from starting to close for two minutes from the next step, so that you can lift it by hand and fill the bowl. Asking again starts the two minutes again. |
| `end_hold()` | Ends the hold early, if there is one. |
| `check_bowl()` | Asks for a probe at each of the 64 capacitor settings, on top of the antenna's usual work. That's finished within two seconds of the next step, if steps come when the driver asks for them. Asking before it has finished does nothing more. |
| `bowl_report()` | Gives the `BowlReport` of the latest finished check, or none: its `levels` by setting, its `best_setting`, and when it `finished` (since start-up). The best setting has the highest level, and is the lowest of any that tie. |
| `visits()` | Lists each cat that was read twice within three seconds, allowed or not: when she came and was last seen (since start-up, and not by the clock), whether she was due, whether the lid was open, and her eating time. |
| `dropped_visits()` | Counts the visits that were dropped to stay within `max_visits`. If at least half of a full list never found the lid open, the oldest of those goes, and otherwise the oldest of all. |
| `last_blocked()` | Says when the lid last met resistance. |

A `Meal` comes every day. It's on from its `start` until just before its `end`, may cross midnight, and lasts all day if the two are equal. `set_plan` and `set_clock` fail with a `Refusal`, and change nothing, if meals overlap (`:overlap`), an allowance is zero or less (`:no_allowance`), or a time is outside the day (`:outside_day`). Midnight is `0s`, and never `24h`.

- *Eating time* is the time between two successive sightings of a cat, if they're at most ten seconds apart and both found the lid open and not jammed. Her count of it goes back to zero when one of her meals starts, and is zero while none is on. If the clock is set back into the last of her meals that was on, her count is what it was when that meal was last on, unless her plan has changed since. Giving her the same meals again, in any order, isn't a change.
- The lid is *jammed* from when it meets resistance while opening, until it's sensed fully open or shut.
- A cat is *due* if she has any time, or if one of her meals is on and her count is under its allowance. The lid opens for a cat who's due.
- A cat who's read while she's due is *served* until twelve reads in a row have missed her. The lid stays open for a cat who's served. Any other cat is treated like a thief.

`stet run demo/main.stet` runs a day in a kitchen with two cats. Miso has an hour for each meal, from 07:00, 12:00 and 18:00, and three minutes of eating at breakfast:

    06:40:01 to 06:40:44  Bandit  0ca7f00c  kept out
    06:58:01 to 07:04:00  Miso    0ca7f00d  fed for 239 s
    07:30:01 to 07:31:00  Miso    0ca7f00d  kept out
    12:30:01 to 12:33:00  Miso    0ca7f00d  fed for 179 s
    14:00:01 to 15:30:00  Bandit  0ca7f00c  kept out
    16:00:01 to 16:02:00  Miso    0ca7f00d  kept out
    18:15:01 to 18:20:00  Miso    0ca7f00d  fed for 299 s
    18:20:02 to 18:20:07  Bandit  0ca7f00c  found the lid open for 5 s
    The lid last met resistance at 18:20:04.
    At 11:59:01, the plastic bowl's best was level 900 at setting 20.
    At 12:00:01, the steel bowl's best was level 701 at setting 43.
    The antenna was on for 0.49% of the day.

## What an owner should know
- **A cat who never steps away can eat past her allowance,** and past the end of her meal, for as long as she likes. The lid never starts closing on a cat who's served, so the allowance only keeps her from coming back. Her visit shows how long she ate.
- **A restart renews her allowance,** since the counts are only in memory. Give a new driver the plans and the time before its first step. If it finds the lid open, any cat with meals can keep it so until she leaves, even outside her meals.
- **So can the clock, or a plan with no meal on.** If you set the clock back to before a meal's start, the meal starts again when the clock gets there. Only her last meal's count is kept, so going back into an earlier meal can feed her again too. Setting it forward by under twelve hours starts any meal that it passes, and any other setting counts as backward. A new plan only keeps her count if one of its meals is on, so a spell of `:any_time` clears it.
- **Eating time is time at an open lid.** The feeder can't tell whether she's eating, so it counts even if the lid is only ajar, or was opened for someone else.
- **A lid that jams when it's nearly open feeds her uncounted.** The feeder can't tell how far a jammed lid has opened, so none of that time is eating time. Her visit still says that she found the lid open, and `last_blocked()` shows the jam.
- **A nap nearby uses her allowance.** If she lies within range while she's due, the lid opens and the time counts. Four minutes at 140 mm use up a three-minute meal, and she's kept out when she comes back to eat.
- **A thief beside Miso isn't listed.** If she's a little nearer than he is, her tag drowns his out. The lid stays open for her, and the visits show no sign of him.
- **A thief can work the lid open.** A lid that's pried from shut is *forced*. If it closes on a claw, it backs away for 200 ms, which is about a fifth of its travel on the simulator, and tries again after a pause. A thief who follows the lid up gains that much at each try, and has it fully open on the fifth, within 15 seconds. Any other lid backs away fully, since a head may be under it. That includes one that was pried fully open, or before a restart.
- **Two cats that are equally near can shut each other out,** even if both are due. Their tags drown each other out, and a signal that can't be read doesn't hold the lid open. So it closes, even in the middle of a meal, and stays shut until one of them moves.
- **A crumb under the lid after a meal is treated like a head.** The lid keeps backing away fully and trying again, which leaves the food uncovered most of the time. To notice it, have your program watch `last_blocked()`, which stays within the last few seconds until the crumb is cleared.
- **A hold doesn't know whose hand it is.** Once the lid is lifted, or has opened for a cat, it stays open for anyone until the hold is over. A lid that's pried during a hold isn't forced. So call `end_hold()` when you're done. A lid that's already closing when you ask goes on closing.
- **Late steps or slow probes can keep her from her food.** Sleep just until the time that `step` returns. A program that sleeps for a second after each step lists her, but never opens the lid. Probes that take longer than hardware.stet says cut each read short, and if they take 1.5 ms more, she isn't read at all.
- **Noisy probes drain the batteries,** with no warning, since noise looks like movement. An idle antenna is on for 0.25% of the time with noise of up to ±2, but for about 3% with ±4 and 9% with ±5.
- **An odd bowl can take a minute to tune to.** After a restart or a change of bowl, she may have to wait that long if its peak is very narrow, or it has two. It can take longer if late steps put the driver's rounds over 900 ms apart.
- **Bowls are best compared with nobody near.** A check measures whatever is there, animals included, and on the simulator a cat at the bowl takes about a tenth off the best level. It's spread over about a second, so leave the bowl alone until the report's `finished` time changes. The higher a bowl's best level, the further off a tag can be read. Each level is one probe, so a difference of a few is only noise.

## How it works
Four times a second, a 200 µs probe measures the antenna's voltage. If that has changed, the driver climbs through the 64 capacitor settings to the new peak, and then reads for 35 ms. A read holds two frames of the tag's signal, which tag.stet describes: a sync mark, a 32-bit identity and a 24-bit CRC. The decoder lays the two frames over each other, so that jitter and false pulses are outvoted, and takes about a microsecond on a desktop processor. The heap only holds the visits, the plans, and the cats that were lately at an open lid. Each step looks through all the meals, which takes about 6 µs for one every minute of the day. The step that takes in a new plan compares it with the old, which takes about 2 ms for that many.

A climb can miss a narrow peak, or stay on the lower of two. So every other round adds one probe for a *survey*, which goes through all the settings in 32 seconds and keeps the latest level of each. A climb starts from the survey's best setting, if a fresh probe shows that it's higher than the one in use. So within a minute, the antenna is tuned to the best setting of any bowl.

A bowl check goes in five batches of up to 13 probes, one in each round. A batch comes once the round's own work is done and the lid has been seen to, and ends by tuning back. So while steps come on time, no read has to wait for it, and the next probe doesn't look like movement. The survey waits while a check is under way, and then takes over its levels.

## What's proved
These hold whatever the board answers, and however early or late the steps come. They all have the same limits:
- They're about what the driver tells the board. It's assumed that the board keeps to the times in hardware.stet, and that its sensors tell the truth.
- Only `step` can reach the hardware. So if a step comes late, the motor runs until then, even against a cat.
- Times are by the `now` that each step is given. A step that's held up partway can cut its read short.
- They're about the cats that the reads find. A read finds one tag at most, so a cat can be at the bowl and be missed, as when a nearer tag drowns hers out. She then neither holds the lid open nor gets into the visits.

The antenna works in *rounds*, up to four a second. A round may start one *read*, which a later step *collects*. A read is *valid* if it passes the tag's checksum (a CRC). It's a *sighting* of its cat if one of the eleven reads before it found her too, at most three seconds earlier.

**The lid**
- It starts opening only after *two reads of a due cat*, or to back away from something that it was closing on. Those are two separate valid reads of one identity within three seconds, and she's due when the second is collected.
- Each read is decoded from just the edges that the board gave. That the decoder finds the bits that the tag sent is only tested.
- It starts closing only when the last twelve reads have all found no served cat, whatever has happened to the plans or the clock.
- A cat is served from a read that's collected while she's due, until twelve reads in a row have missed her. So is a cat with meals who's read before a new driver has sensed the lid shut. No other cat is.
- A closing lid, forced or not, reverses in the same step that senses over 150 g against it before it's shut. It also reverses if it's still not shut after two seconds, or on two reads of a due cat.
- A lid is forced if one step left it shut and at rest, with no hold, and the next finds it ajar. It stays forced until it's sensed shut or fully open, there are two reads of a due cat, or it rests during a hold.
- A lid is jammed from the step that finds it ajar and meeting resistance while it opens, until one senses it fully open or shut.
- A forced lid that reverses is stopped by the first step that's 200 ms or more later, unless two reads of a due cat come first.
- An opening lid stops in the same step that senses over 150 g after its first 100 ms, or finds that it's still not open after two seconds. So no step leaves the motor running one way for over two seconds. `last_blocked()` gives the latest such resistance, in either direction.
- Otherwise a moving lid goes on until it's sensed at the end, and stops there. While it moves, the driver asks for a step every 10 ms.
- A resting lid does open on two reads of a due cat. It does close once twelve reads in a row have found no served cat, if the last is at most three seconds old and there's no hold. It does neither within three seconds of meeting resistance.
- A hold begins at the step after `start_hold()`, and covers each step that's under two minutes after that one, unless `end_hold()` comes first. Nothing else starts or prolongs one, and a new driver has none. The lid doesn't start closing during a hold, and a hold never opens it.
- A new driver's first step tells the motor what to do, whatever it was doing before.

**The meals**
- A plan is accepted just when its times are within the day, its allowances are over zero, and none of its meals starts while another is on. So no two are ever on at once. The clock is accepted just when its time is within the day. A refusal changes nothing. That it gives the right reason is only tested.
- A new driver starts from midnight, with any time for the allowed cats, no meals for the rest, and no counts. A plan or a time that's accepted takes effect at the next step, and otherwise the plans stay as they are and the clock keeps pace with `now`.
- At each step, a cat's count goes back to zero if the clock has reached the start of one of her meals, by running or by being set forward by under twelve hours, or if none is on. But if the clock is set back into the last of her meals that was on, her count is what it was at that meal's last step, so long as her meals have stayed the same and the clock has reached none of their starts since. Then, if one is on, a sighting of her adds its eating time. Nothing else changes a count, and it's never negative.
- A sighting's eating time is the time since the cat's last one, if that's at most ten seconds and both found the lid open, even partly, and not jammed. Otherwise it's zero. So a sighting at a jammed lid adds nothing to any count or any visit. Dropping a visit doesn't affect it.
- `time_left` gives no limit for any time, and otherwise what the count leaves of the allowance of the meal that's on, or nothing.

**The antenna**
- No tuning or probing runs between the start of a read and its finish. A read starts on the setting that tuning has just found, and isn't finished before it has had its time.
- The antenna is used in rounds that start at least 250 ms apart, with at most 14 probes and one read in each. With the times in hardware.stet, that's at most 38 ms a round, or 15.2%. A bowl check adds at most 13 probes to a round, which makes it 41 ms, or 16.4%. No step has more than 14 probes.
- A new driver leaves the antenna alone in its first round, so a read that an earlier one started has time to end.
- `step` asks to be called when the next round or the end of a read is due, and then does that work.
- After a new driver's first round, the next eight read. So does any later round when the lid isn't shut, when a served cat is in the last twelve reads, or when the last read was 30 seconds ago (2 seconds, if a tag was heard in the last 10).
- Any other round reads only after movement, or for a find. *Movement* is when a round's first probe is more than 5 away from the level that tuning last reported, and that round and the next seven read. A *find* is when the survey takes in a level that's more than 5 above that probe's, and that round reads. A round that doesn't read has at most two probes of its own.
- In each round but the first, the survey takes the levels of a bowl check that has finished since it last took any. Otherwise it probes the next setting in turn, if that was at least 400 ms ago and no check is waiting or under way. Nothing else changes its levels.
- If the probes have no noise, tuning never gives up a setting for a lower one. If the survey is up to date too, a read runs on a setting with the highest level, whatever the shape of the levels, unless its round has a find. That this comes about within a minute is only tested.
- If the level rises at every setting up to one peak and falls at every setting after it, and the probes have no noise, every read runs exactly on that peak, whatever the survey holds.

**The visits**
- Each sighting extends its cat's latest visit, if she was seen in the last ten seconds, and otherwise starts one. Nothing else adds to the list.
- The visits are in order of arrival. Each says whether its cat was due at any of its sightings, and whether any of them found the lid open, even partly. It adds up the eating time of each sighting after its first.
- Only a step changes the list, so giving a plan or setting the clock never loses or alters a visit.
- A visit only leaves the list when a new one needs its room, and then `dropped_visits()` counts it. It's the oldest that never found the lid open, if at least half of the full list didn't, and otherwise the oldest of all.
- So the latest visits that found the lid open are never dropped, up to half of `max_visits`, rounded down. That's 128 in a list of 256.

**The bowl check**
- Only `check_bowl()` starts one, and that does nothing while one is waiting or under way. A new driver has no check and no report.
- It probes once at each setting, and is finished in five rounds, not counting a new driver's first. That this takes under two seconds is only tested.
- Each level in a report is what a probe gave just after tuning to its setting, during that one check. The best setting has the highest level, and is the lowest of any that tie.
- The driver's report only changes at the step that finishes a check, and has that step's time. That `bowl_report()` hands it over unchanged is only tested.
- A batch of its probes never runs during a read, and comes after the step has seen to the lid. It leaves the antenna on the setting that tuning last found. Its levels don't count as movement.
- All that's proved above holds during a check too. So a check never opens the lid, and takes away no read that those rules call for, nor any opening that the reads call for.

**The rest**
- The CRC is the remainder of a long division, and it guards every identity equally well against wrong bits. How well is only tested.
- No index or sum in the driver can panic, unless 2^56 visits have been dropped.

## What's checked at run time
`step` panics if `now` goes backward, or if the board reports more edges than the buffer holds.

## What's only tested
- That the decoder recovers the bits that a tag sent, from clean, jittered, weak, colliding and shortened signals, the layout of a frame, and that a read is long enough for two frames.
- That it takes six wrong bits to turn one identity into another. The test tries every change of up to five bits to one identity, and the proof about the CRC carries that to the rest.
- That the probes notice an animal, and that tuning copes with noise, the flat tails of a real resonance and a steel bowl.
- That a minute after any change of bowl, each read is on a highest setting and a cat is noticed at once. Generated shapes check that, with bowl checks, an open lid and noise of up to ±2, which may cost up to 8 levels.
- That all this adds up: an allowed cat is fed, the lid shuts after her, and the visits say who really came. Generated households check that against where the cats and the lid really are, with two allowed cats, a thief, obstacles, prying, holds, bowl checks, a slipping clutch and restarts. Those cats may eat at any time.
- That the rules on meals add up over many steps. Generated nights, with new plans, clock settings, weights on the lid, stalls and restarts, check the lid, the visits and the time left against a plain model. They have one cat at a time, nothing under the lid, and no holds.
- That a bowl check is finished within two seconds, that an idle feeder stays idle after one, and that checks, even one after another, leave the times of the steps, the reads, the lid's moves and the visits just as they'd have been. That's with the simulator's bowls. With an odd one, a check can change when its peak is found.
- How far 200 ms takes the lid, and so how much a thief gains at each try.
- That noise isn't taken for movement, so that an idle antenna is on for about 0.25% of the time, and for under 3% while a cat waits for her meal.

All of this ran on the simulator or on made-up antennas, and none on real hardware.
