# feeder
This package drives a cat feeder that opens only for the right cat, at her meal times, so that a housemate can't steal her special diet. It recognizes each cat by the tag that she wears, works the lid, and keeps a list of visits for the owner. It comes with a simulated feeder, and hasn't yet run on a real one.

## Feeding the right cat
A `Feeder` is the *driver*, and the hardware that it runs on is the *board*. Each tag sends a number, which is its cat's `Identity`. You give each cat a *plan*, which is either any time or a list of daily meals. A meal has a start, an end and an *allowance*, which is how long she may eat for in it.

Add the package to a program with `stet add DIR home/feeder`, where DIR is this folder. This program gives Miso three minutes of breakfast between 07:00 and 08:00, and sends first her housemate and then her to the bowl.

```stet
import home/feeder { Feeder, Identity, Meal }
import home/feeder/simulator { Board, Cat }

fn main() {
  miso = Identity { number: 0x0ca7_f00d }
  bandit = Identity { number: 0x0ca7_f00c }

  var driver = Feeder.new([]), board = Board.new()
  driver.set_clock(7h + 15m)
  driver.set_plan(miso, :meals([Meal { start: 7h, end: 8h, allowance: 3m }]))

  for (name, tag) in [("Bandit", bandit), ("Miso", miso)] {
    board.cats = [Cat { tag }]
    board.run(edit driver, 30s)
    Console.print("With {name} there, the lid is {board.lid.position()}.")
  }

  for visit in driver.visits() { Console.print("{visit.cat} ate for {visit.eating_time}.") }
}
```

It prints:

```text
With Bandit there, the lid is shut.
With Miso there, the lid is open.
0ca7f00c ate for 0s.
0ca7f00d ate for 29.25s.
```

`stet run demo/main.stet` runs a whole day with the same two cats.

For a board of your own, provide the `Antenna` and `Motor` ports in hardware.stet. Then call `step` with the time since start-up, sleep until the time that it returns, and repeat, as `Board.run` does. A new driver can take over the board at any time, which is a *restart*. It starts with no visits, and knows nothing of what the last driver was told or found out.

## How it decides
The antenna is off most of the time. Up to four times a second, in a *round*, the driver turns it on for a brief *probe*, which measures its *level* (its voltage). An animal or a metal bowl changes the level. The driver then *tunes* the antenna, by looking for the one of its 64 capacitor *settings* that has the highest level, and listens for a tag, which is a *read*. A read is *valid* if it passes the tag's checksum, and it's a *sighting* of its cat if another found her in the three seconds before.

- The lid meets *resistance* if it feels over 150 g, or is still moving after two seconds. It's *jammed* from when that happens while it's opening, until it's sensed fully open or shut.
- *Eating time* is the time between two successive sightings of a cat, if they're at most ten seconds apart and both found the lid open and not jammed. Her *count* of it goes back to zero when one of her meals starts, and is zero while none is on.
- A cat is *due* if her plan is any time, or if one of her meals is on and her count is under its allowance. The lid opens for a cat who's due.
- A cat who's read while she's due is *served* until twelve reads in a row have missed her, which takes about three seconds. The lid stays open for a cat who's served. Any other cat is treated like a thief.

NOTES.md has the finer rules.

## The calls
| Call | What it does |
|-|-|
| `Feeder.new(allowed, max_visits = 256)` | Makes a driver in which the allowed identities may eat at any time, and all others have no meals. |
| `step(now)` | Does what's due, and returns when to call it again. |
| `set_clock(time)` | Sets the time of day from the next step, as the time since midnight. Until then, start-up counts as midnight. |
| `set_plan(cat, plan)` | Replaces a cat's plan from the next step, with `:any_time` or `:meals([…])`. |
| `time_left(cat)` | Says how much eating time she had left at the last step: `:no_limit`, `:time(left)` or `:nothing`. |
| `start_hold()` | Starts a *hold*, which keeps the lid from starting to close for two minutes from the next step, so that you can lift it by hand and fill the bowl. Asking again starts the two minutes again. |
| `end_hold()` | Ends the hold early, if there is one. |
| `check_bowl()` | Asks for a *bowl check*, which probes once at each setting, on top of the antenna's usual work. That's finished within two seconds of the next step, if steps come when the driver asks for them. Asking before it has finished does nothing more. |
| `bowl_report()` | Gives the `BowlReport` of the latest finished check, or none: its `levels` by setting, its `best_setting`, and when it `finished` (since start-up). The best setting has the highest level, and is the lowest of any that tie. |
| `visits()` | Lists the visits of every cat that was sighted, due or not, in order of arrival. Each says when she came and was last seen (since start-up, and not by the clock), whether she was ever due (`is_allowed`), whether she ever found the lid open, and her eating time. |
| `dropped_visits()` | Counts the visits that were dropped to stay within `max_visits`. If at least half of a full list never found the lid open, the oldest of those goes, and otherwise the oldest of all. |
| `last_blocked()` | Says when the lid last met resistance. |

A `Meal` is on from its `start` until just before its `end`. It may cross midnight or touch another meal, and lasts all day if the two times are equal. `set_plan` and `set_clock` fail with a `Refusal`, and change nothing, if meals overlap (`:overlap`), an allowance is zero or less (`:no_allowance`), or a time is outside the day (`:outside_day`). Midnight is `0s`, and never `24h`.

## What an owner should know
### What can hurt a cat, or keep her from her food
- **The lid is only watched during a step.** If your program stalls or dies, the motor runs on, even against a cat. So a real board needs a watchdog that stops it. Even with steps on time, something too soft to feel is pressed for up to two seconds.
- **Late steps or slow probes can keep her from her food.** Sleep just until the time that `step` returns. A program that sleeps for a second after each step lists her, but never opens the lid. Probes that take longer than hardware.stet says cut each read short, and if they take 1.5 ms more, she isn't read at all.
- **Two cats that are equally near can shut each other out,** even if both are due. Their tags drown each other out, and a signal that can't be read doesn't hold the lid open. So it closes, even in the middle of a meal, and stays shut until one of them moves.
- **A nap nearby uses her allowance.** If she lies within range while she's due, the lid opens and the time counts. Four minutes at 140 mm use up a three-minute meal, and she's kept out when she comes back to eat.
- **Any time at an open lid is eating time.** The feeder can't tell whether she's eating, so it counts even if the lid is only ajar, or was opened for someone else.
- **Setting the clock forward by twelve hours or more can cost her a meal.** That counts as setting it backward, so if you go from one meal into another, what she ate of the first counts against the second.
- **Noisy probes drain the batteries,** with no warning, since noise looks like an animal moving. An idle antenna is on for 0.25% of the time with noise of up to ±2, but for about 3% with ±4 and 9% with ±5.
- **An odd bowl can take a minute to tune to.** After a restart or a change of bowl, she may have to wait that long if only a very few settings suit it, or two distant ones do. It can take longer if late steps put the rounds over 900 ms apart.

### What can let her eat too much
- **A cat who never steps away can eat past her allowance,** and past the end of her meal, for as long as she likes. The lid never starts closing on a cat who's served, so the allowance only keeps her from coming back. Her visit shows how long she ate.
- **A restart renews her allowance,** since the counts are only in memory. Give a new driver the plans and the time before its first step. If it finds the lid open, any cat with meals can keep it so until she leaves, even outside her meals.
- **Setting the clock can renew it too.** Setting it forward by under twelve hours starts any meal whose start it reaches. If you set it back to before a meal's start, the meal starts again when the clock gets there. Going back into her last meal restores its count, but only that one count is kept, so going back into an earlier meal can feed her again. With meals of 07:00 to 08:00 and 08:00 to 09:00, going back from 08:00:01 to 07:59:55 does that.
- **A new plan only keeps her count if one of its meals is on.** So a spell of `:any_time`, or of no meals, clears it.
- **A lid that jams when it's nearly open feeds her uncounted.** The feeder can't tell how far a jammed lid has opened, so none of that time is eating time. Her visit still says that she found the lid open, and `last_blocked()` shows the jam.

### What can feed a thief
- **A thief beside her isn't listed.** If she's a little nearer than he is, her tag drowns his out. The lid stays open for her, and the visits show no sign of him.
- **A thief can work the lid open.** A lid that's pried from shut is *forced*. If it closes on a claw, it backs away for 200 ms, which is about a fifth of its travel on the simulator, and tries again after a pause. A thief who follows the lid up gains that much at each try, and has it fully open on the fifth, within 15 seconds. Any other lid backs away fully, since a head may be under it. That includes one that was pried fully open, or before a restart.
- **A crumb under the lid after a meal is treated like a head.** The lid keeps backing away fully and trying again, which leaves the food uncovered most of the time. To notice it, have your program watch `last_blocked()`, which stays within the last few seconds until the crumb is cleared.
- **A hold doesn't know whose hand it is.** Once the lid is lifted, or has opened for a cat, it stays open for anyone until the hold is over. A lid that's pried during a hold isn't forced. So call `end_hold()` when you're done. Mind your own hand too, since a lid that's already closing when you ask goes on closing, and a restart ends the hold.

### Comparing bowls
**Bowls are best compared with nobody near.** A check measures whatever is there, animals included, and on the simulator a cat at the bowl takes about a tenth off the best level. It's spread over about a second, so leave the bowl alone until the report's `finished` time changes. The higher a bowl's best level, the further off a tag can be read. Each level is one probe, so a difference of a few is only noise.

## What's proved, and what's only tested
What's proved holds whatever the board answers, and however early or late the steps come. The exact statements are the `claim` lines in the code, starting with those of `Feeder.step`, and `stet prove --list-claims` lists them. These are the promises in SPEC.md:

- **The lid opens only for the right cat.** It's proved that the lid starts opening only after two valid reads of exactly the same identity within three seconds, for a cat who's due, or else to back away from something that it was closing on. That a read recovers what a weak or jittery tag sent is only tested, and so is that it takes six wrong bits to turn one identity into another.
- **It never starts closing on her.** It's proved that the lid starts closing only when the last twelve reads have found no served cat, whatever has happened to the plans or the clock.
- **It reverses on resistance.** It's proved that a closing lid reverses in the same step that senses resistance, and that the driver asks for a step every 10 ms while the lid moves.
- **Tuning never runs during a read.** That's proved, and so is that a new driver first waits for any read of the last one's to end.
- **The antenna is tuned around metal bowls.** It's proved that every read runs on the best setting, if the probes have no noise and the level rises steadily to one peak and then falls. That tuning copes with noise, and finds the best setting of any other bowl within a minute, is only tested.
- **The antenna is off most of the time.** It's proved to be on for at most 41 ms in a round, and rounds are at least 250 ms apart. That it's on for about 0.25% of the time when idle is only tested, and so is that the probes notice an animal.
- **The owner gets a list of visits.** It's proved that every sighting goes into the list, and that a visit only leaves it to make room, and is then counted. In a list of 256, the latest 128 visits that found the lid open are never dropped.

The rules for eating time, counts, and who is due or served are proved too, one step at a time. So are which plans and times are refused, that a hold keeps the lid from starting to close for just two minutes, and that a forced lid stops backing away at the first step after 200 ms. It's also proved that a bowl report has the levels that its own check measured, and that no index or sum in the driver can panic, unless 2^56 visits have been dropped.

The proofs all have the same limits:
- They're about what the driver tells the board. It's assumed that the board keeps to the times in hardware.stet, and that its sensors tell the truth.
- Only `step` can reach the hardware. So if a step comes late, the motor runs until then, even against a cat.
- Times are by the `now` that each step is given. A step that's held up partway can cut its read short.
- They're about the cats that the reads find. A read finds one tag at most, so a cat can be at the bowl and be missed, as when a nearer tag drowns hers out. She then neither holds the lid open nor gets into the visits.

Two things are checked as the program runs: `step` panics if `now` goes backward, or if the board reports more of a signal than a read's buffer holds.

These are only tested too, on the simulator or on a made-up antenna:
- It all adds up, so that a due cat is fed, the lid shuts after her, and the visits say who really came. Generated households check that with a thief, obstacles, prying, holds, bowl checks and restarts, for cats who may eat at any time.
- The rules on meals add up over many steps. Generated nights check them against a plain model, with one cat at a time, nothing under the lid, and no holds.
- A bowl check takes under two seconds, and `bowl_report()` hands over its report unchanged. With the simulator's bowls, a check changes no read, move of the lid or visit.
- A refusal gives the right reason, and a forced lid backs away by about a fifth.
