# feeder
A driver for a cat feeder that opens for the right cat. It probes for an approaching animal, retunes its antenna around metal bowls, decodes a weak tag from edge timings, works the lid, and keeps a list of visits. It comes with a simulated feeder to run on.

## Using it
Add the package to a program with `stet add DIR home/feeder`, where DIR is this folder.

```stet
import home/feeder { Feeder, Identity }
import home/feeder/simulator { Board, Cat, steel_bowl }

fn main() {
  miso = Identity { number: 0x0ca7_f00d }
  var driver = Feeder.new([miso]), board = Board.new()
  board.bowl = steel_bowl
  board.cats = [Cat { tag: miso }]
  board.run(edit driver, 5s)

  Console.print("The lid is {board.lid.position()}.")
  for visit in driver.visits() { Console.print("{visit.cat} came at {visit.arrived}.") }
}
```

For a board of your own, provide the `Antenna` and `Motor` ports in hardware.stet. Then call `step` with the time since start-up, sleep until the time that it returns, and repeat, as `Board.run` does. The lid is only watched during a step, so a real board needs a watchdog that stops the motor if the program dies. To change the allowed cats, make a new `Feeder`, which can take over the board at any time. It starts with no visits, and no hold.

| Call | What it does |
|-|-|
| `Feeder.new(allowed, max_visits = 256)` | Makes a driver that opens for the allowed identities. |
| `step(now)` | Does what's due, and returns when to call it again. It panics if `now` goes backward. |
| `start_hold()` | Keeps the lid from starting to close for two minutes from the next step, so that you can lift it by hand and fill the bowl. Asking again starts the two minutes again. |
| `end_hold()` | Ends the hold early, if there is one. |
| `visits()` | Lists each cat that was read twice within three seconds, allowed or not: when she came, when she was last seen, and whether the lid was open. |
| `dropped_visits()` | Counts the oldest visits, which were dropped to stay within `max_visits`. |
| `last_blocked()` | Says when the lid last met resistance. |

`stet run demo/main.stet` runs a day in a kitchen with two cats:

    06:40:01 to 06:40:44  Bandit  0ca7f00c  kept out
    07:00:01 to 07:04:00  Miso    0ca7f00d  fed
    12:30:01 to 12:33:00  Miso    0ca7f00d  fed
    14:00:01 to 15:30:00  Bandit  0ca7f00c  kept out
    18:15:01 to 18:20:00  Miso    0ca7f00d  fed
    18:20:02 to 18:20:07  Bandit  0ca7f00c  found the lid open
    The lid last met resistance at 18:20:04.
    The antenna was on for 0.44% of the day.

## What an owner should know
- **A thief can work the lid open.** A lid that's pried from shut is *forced*. If it closes on a claw, it backs away for 200 ms, which is about a fifth of its travel on the simulator, and tries again after a pause. A thief who follows the lid up gains that much at each try, and has it fully open on the fifth, within 15 seconds. Any other lid backs away fully, since a head may be under it. That includes one that was pried fully open, or before a restart.
- **Two cats that are equally near can shut each other out,** even if both are allowed. Their tags drown each other out, and a signal that can't be read doesn't hold the lid open. So it closes, even in the middle of a meal, and stays shut until one of them moves.
- **A crumb under the lid after a meal is treated like a head.** The lid keeps backing away fully and trying again, which leaves the food uncovered most of the time. To notice it, have your program watch `last_blocked()`, which stays within the last few seconds until the crumb is cleared.
- **A hold doesn't know whose hand it is.** Once the lid is lifted, or has opened for an allowed cat, it stays open for anyone until the hold is over. A lid that's pried during a hold isn't forced. So call `end_hold()` when you're done. A lid that's already closing when you ask goes on closing.

## How it works
Four times a second, a 200 µs probe measures the antenna's voltage. If that has changed, the driver climbs through the 64 capacitor settings to the new peak, and then reads for 35 ms. A read holds two frames of the tag's signal, which tag.stet describes: a sync mark, a 32-bit identity and a 24-bit CRC. The decoder lays the two frames over each other, so that jitter and false pulses are outvoted, and takes about a microsecond on a desktop processor. Only the list of visits grows on the heap.

## What's proved
These hold whatever the board answers, and however early or late the steps come. They're about the driver's calls to the board, so they stop at the ports in hardware.stet: that the board keeps to its times, and that its sensors tell the truth, is assumed. Times are by the `now` that each step is given, and allow for nothing in a step but its probes, so a step that's held up partway can cut its read short. Of the driver's calls, only `step` can reach the hardware.

**The lid**
- It starts opening only on a second valid read of the same allowed identity within three seconds, or to back away from something that it was closing on. The two reads are separate captures, each decoded from just the edges that the board gave, and a read is only valid if the bits that the decoder came up with pass the CRC. That those are the bits in the signal is only tested.
- It starts closing only when the last twelve reads have all found no allowed cat. That doesn't mean that she has gone, since another tag can drown hers out.
- A closing lid reverses in the same step that senses over 150 g against it short of shut, or finds that it's still not shut after two seconds, or has two reads of an allowed cat. That holds whether it was forced or not.
- It's forced from when it's sensed ajar, having been sensed shut and left at rest by the step before, with no hold. That lasts until it's sensed at either end, has two reads of an allowed cat, or rests during a hold. If it's forced when it reverses, it stops at the first step that's 200 ms or more later, unless it has stopped already or has had those two reads. No step leaves a forced lid opening for longer.
- An opening lid stops in the same step that senses over 150 g after its first 100 ms, or finds that it's still not open after two seconds. So no step leaves the motor running one way for over two seconds. `last_blocked()` gives the latest such resistance, in either direction.
- Otherwise a moving lid goes on until it's sensed at the end, and stops there. While it moves, the driver asks for a step every 10 ms.
- When the reads call for it, a resting lid does move, unless it's already there, met resistance in the last three seconds, or would be closing during a hold.
- A hold begins at the step after `start_hold()`, and covers each step that's under two minutes after that one, unless `end_hold()` comes first. Nothing else starts or prolongs one, and a new driver has none. The lid doesn't start closing during a hold, and a hold never opens it.
- A new driver's first step tells the motor what to do, whatever it was doing before.

**The antenna**
- No tuning or probing runs between the start of a read and its finish. A read starts on the setting that tuning has just found, and isn't finished before it has had its time.
- The antenna is used in rounds that start at least 250 ms apart, with at most 14 probes and one read in each. With the times in hardware.stet, that's at most 38 ms a round, or 15.2%.
- A new driver leaves the antenna alone in its first round, so a read that an earlier one started has time to end.
- `step` asks to be called when the next round or the end of a read is due, and then does that work.
- Any later round reads if the lid was last sensed not to be shut, if an allowed cat is in the last twelve reads, or if the last read was 30 seconds ago (2 seconds, if a tag was heard in the last 10). It also reads if its probe is more than 5 away from the level that tuning last found, and so do the next seven rounds, and eight at start-up. No other round reads.
- If the level rises at every setting up to one peak and falls at every setting after it, and the probes have no noise, tuning ends exactly on that peak. A curve with a flat stretch isn't covered.

**The visits**
- A valid read is a sighting if one of the eleven reads before it found the same cat, at most three seconds earlier. Each sighting extends her latest visit, if she was seen in the last ten seconds, and otherwise starts one. Nothing else adds to the list.
- The visits are in order of arrival. Each says whether its cat is allowed, and whether the lid was last sensed to be open, even partly, at any of its sightings.
- A visit only leaves the list when it's the oldest and a new one needs its room, and then `dropped_visits()` counts it.

**The rest**
- The CRC is the remainder of a long division, and flipping bits of an identity flips the same bits of the payload for every identity.
- No index or sum in the driver can panic, apart from the count of dropped visits at 2^56.

## What's checked at run time
`step` panics if `now` goes backward, or if the board reports more edges than the buffer holds.

## What's only tested
- That the decoder recovers the bits that a tag sent, from clean, jittered, weak, colliding and shortened signals, the layout of a frame, and that a read is long enough for two frames.
- That it takes six wrong bits to turn one identity into another. The test tries every change of up to five bits to one identity, and the proof about the CRC carries that to the rest.
- That the probes notice an animal, and that tuning copes with noise, the flat tails of a real resonance and a steel bowl.
- That all this adds up: an allowed cat is fed, the lid shuts after her, and the visits say who really came. Generated households check that against where the cats and the lid really are, with two allowed cats, a thief, obstacles, prying, holds, a slipping clutch and restarts.
- How far 200 ms takes the lid, and so how much a thief gains at each try.
- That noise isn't taken for movement, so that an idle antenna is on for about 0.2% of the time.

All of this ran on the simulator, and none on real hardware.
