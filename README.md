# feeder
A driver for a cat feeder that opens for the right cat. It probes for an approaching animal, retunes its antenna around metal bowls, decodes a weak tag from edge timings, works the lid, and keeps a list of visits. It comes with a simulated feeder to run on.

## Using it
Add the package to a program with `stet add DIR home/feeder`, where DIR is this folder.

```stet
import home/feeder { Feeder, Identity }
import home/feeder/simulator { Board, Cat, steel_bowl }

fn main() {
  miso = Identity { number: 0x0ca7_f00d }
  var driver = Feeder.new([miso]), board = Board.new()
  board.bowl = steel_bowl
  board.cats = [Cat { tag: miso }]
  board.run(edit driver, 5s)

  Console.print("The lid is {board.lid.position()}.")
  for visit in driver.visits() { Console.print("{visit.cat} came at {visit.arrived}.") }
}
```

For a board of your own, provide the `Antenna` and `Motor` ports in hardware.stet. Then call `step` with the time since start-up, sleep until the time that it returns, and repeat, as `Board.run` does. The lid is only watched during a step, so a real board needs a watchdog that stops the motor if the program dies.

| Call | What it does |
|-|-|
| `Feeder.new(allowed, max_visits = 256)` | Makes a driver that opens for the allowed identities. |
| `step(now)` | Does what's due, and returns when to call it again. It panics if `now` goes backward. |
| `visits()` | Lists each cat that was read twice within three seconds, allowed or not: when she came, when she was last seen, and whether the lid was open. |
| `dropped_visits()` | Counts the oldest visits, which were dropped to stay within `max_visits`. |
| `last_blocked()` | Says when the lid last met resistance. |

`stet run demo/main.stet` runs a day in a kitchen with two cats:

    06:40:01 to 06:40:44  Bandit  0ca7f00c  kept out
    07:00:01 to 07:04:00  Miso    0ca7f00d  fed
    12:30:01 to 12:33:00  Miso    0ca7f00d  fed
    14:00:01 to 15:30:00  Bandit  0ca7f00c  kept out
    18:15:01 to 18:20:00  Miso    0ca7f00d  fed
    18:20:02 to 18:20:07  Bandit  0ca7f00c  found the lid open
    The lid last met resistance at 18:20:04.
    The antenna was on for 0.44% of the day.

## How it works
Four times a second, a 200 µs probe measures the antenna's voltage. If that has changed, the driver climbs through the 64 capacitor settings to the new peak, and then reads for 35 ms. A read holds two frames of the tag's signal, which tag.stet describes: a sync mark, a 32-bit identity and a 24-bit CRC. The decoder lays the two frames over each other, so that jitter and false pulses are outvoted, and takes about a microsecond on a desktop processor. Only the list of visits grows on the heap.

## What's proved
These hold whatever the board answers, and however early or late the steps come.
- The lid starts opening only on a second valid read of the same allowed identity within three seconds, or to back away from something that it was closing on. The two reads are separate captures, and a read is only valid if its CRC matches.
- The lid starts closing only when the last twelve reads have all found no allowed cat.
- A closing lid reverses in the same step that senses over 150 g against it, or finds that it's still not shut after two seconds. While the lid moves, the driver asks for a step every 10 ms.
- When the reads call for it, a resting lid does move, unless it met resistance in the last three seconds.
- No tuning or probing runs between the start of a read and its finish.
- The antenna is used in rounds that start at least 250 ms apart, with at most 14 probes and one read in each. With the times in hardware.stet, that's about 15% at the most.
- If the antenna has a single peak and the probes have no noise, tuning ends exactly on that peak.
- No index or sum in the driver can panic, apart from the count of dropped visits at 2^56.

## What's only tested
- That the decoder recovers the bits that a tag sent, from clean, jittered, weak and colliding signals, that the CRC is worked out rightly, and that it takes six wrong bits to turn one identity into another.
- That a cat is noticed, read and fed, even from a steel bowl or with noisy tuning, and that the lid stops at each end and shuts after her. Generated households check this, and the rules above, against where the cats really are.
- That an idle antenna is on for about 0.2% of the time.
- The list of visits.

All of this ran on the simulator, and none on real hardware.
