# Reviews

## 2027-01-07, of 6909d58
**No bug found.** I read all the code, and ran the package from a separate program, on the simulator.

### What I tried
- README.md's example, by `stet add`, and the demo. The demo prints what README.md shows.
- 256 bowls (each of the 64 best settings, at levels from 300 to 1021), each with a random identity.
  Every check found the known best setting. The cat was fed, the lid shut after her, and a tag one
  bit from hers was kept out.
- 300 random runs of 150 events, some after years of uptime: restarts, stalls, early steps, holds,
  prying, obstacles, new bowls, plans, clock settings and up to three animals. Nothing panicked, no
  wrong identity was listed, and the feeder still worked after each. They finished 9,324 bowl checks,
  and none that wasn't stalled took over 1.3 s.
- Tags from 110 to 185 mm with both bowls, with and without back-to-back checks. At the edge of the
  range, the lid was open for as long either way (47 s and 48 s of a minute, over 300 seeds).
- The gaps that README.md, NOTES.md and the claims name, as below.

### For the owner to decide
Each of these follows the written rules, but could hurt. The worst are first. Miso is due, and
Bandit is the thief. README.md doesn't warn of the first two.

1. **A thief can eat beside Miso, and the visits don't show it.** With her at 60 mm and him at 65 mm
   for five minutes, the lid stayed open and only she was listed, since her tag drowns his out. The
   same goes for an animal with no tag at 60 mm, while she lies 140 mm away.
2. **A cat who naps at the edge of the range pushes the real visits off the list.** Bandit at 158 mm
   for eight hours made 631 visits, and Miso's meal was among the 376 that were dropped.
3. **A thief who keeps his head under the lid after her meal can eat for as long as he likes.** In ten
   minutes the lid closed on him 160 times, and was never under 45% open. He was listed.
4. **A nap near the feeder can cost Miso her meal.** Lying 140 mm away for four minutes opened the lid
   and used up a three-minute allowance. When she came to eat a minute later, she was kept out.
5. **Two cats that are equally near shut Miso out.** The lid stayed shut for two minutes, and neither
   was listed. When he joined her during a meal, it closed on her head 16 times in a minute.
6. **A program that stalls while the lid is closing leaves it pressing.** A stall of a minute pinched
   for a minute. Only a watchdog on the board can stop that.
7. **A cat who never steps away has no limit.** With three minutes allowed, the lid stayed open for
   three hours. A restart also renewed a spent allowance, and so did setting the clock back.
8. **Setting the clock forward by twelve hours or more can cost her a meal.** She spent her 07:00
   allowance, and the clock went from 07:05 to 19:30. She then had nothing left of her 19:00 meal.
9. **The food can be left uncovered.** A crumb kept the lid at least 40% open for eight minutes in ten.
   When Miso came briefly during a hold, Bandit had the open lid for the 115 s that were left. A claw
   held a pried lid about a fifth open.
10. **A bowl that's changed during a check gives the old bowl's answer, with no warning.** I put the
    steel bowl in 0.4 s after asking, and asked again. The next report gave 898 at setting 20.
11. **Miso can wait half a minute** if she takes the exact place of an animal with no tag, so that
    the probes see no change. She waited 27 s.

## 2027-01-07, a second review, of f6b2b22
**No bug found.** I read all the code. The first review kept to the simulator, so I also ran the
package on a board of my own, written in a separate program against the ports in hardware.stet.

### What I tried
- Clean signals of eight identities (all zeros, all ones, alternating bits and others), starting at
  every microsecond of a frame, in both polarities. All 262,144 opened the lid and listed the right cat.
- Rising edges that come up to 100 µs late, which were still read. A steady hum at each of 2,980
  pitches, which never made a visit.
- Clocks that tick in 1 or 10 ms, slow probes, and programs that step at a fixed pace. Noisy and
  clipped probes, and narrow, wide, flat-tailed and double resonances.
- On the simulator, 500 random runs of 22 minutes across midnight, with two cats on meal plans and a
  thief taking turns, among holds, obstacles, prying, new bowls and checks. README.md says that the
  tests leave that mix out. The lid opened from rest 6,975 times, never for the wrong cat. It started
  closing 22,442 times, never on a served cat or in a hold. It always opened for a cat who was due
  and shut afterward, if nothing was in its way.
- The largest and smallest times and allowances, and 10,000 allowed cats, each given twice.
- A cat who takes 100 three-second bites. She had 184 s of food from an allowance of 180 s.

### For the owner to decide
These go on from the list above. None breaks a written rule, but each could hurt. The worst are first.

12. **Setting the clock back a few seconds, just after a meal, gives her the meal again.** Miso had
    spent her 07:00 to 08:00 allowance. At 08:00:01 I set the clock to 07:59:55, and she had all three
    minutes again. She came, and stayed for ten. README.md only warns of going back to before a
    meal's *start*. The end of summer time, or a program that corrects drift, could do this.
13. **A lid that's held down costs Miso her meal, and the visits say that she ate.** With something on
    top, it opened by 2%. After four minutes her visit had 239 s of eating time, and once the lid was
    free she was kept out. Only `last_blocked()` showed it. Watching from 120 mm while the bowl was
    filled, during a hold, likewise cost her two of her three minutes.
14. **A program that sleeps for a second after each step never feeds her.** She was listed, but the lid
    stayed shut for ten minutes. With 0.9 s it opened. README.md says to sleep until the time that
    `step` returns, but not that the food depends on it.
15. **Slow probes can keep her from being read at all.** When each took 20 µs more than hardware.stet
    says, every read was collected early. A clean tag was still read at 1 ms more, but not at 1.5 ms.
16. **Tuning can stay on the wrong setting, even when a bowl check has found the right one.** With a
    second resonance half as high, too weak to read on, she wasn't fed in ten minutes on 427 of 2,970
    curves. On one, the report's best setting was 43 while the reads ran at 0. With flat tails and no
    noise, the same happened for 18 of the 64 peaks. The simulator has no such bowl.
17. **A soft obstacle is pressed for nearly two seconds at each try.** At 150 g, it was 1.9 s.
18. **A restart during a hold closes the lid on your hand,** within four seconds. It did back away.
    And a program that restarts every three seconds never closes it: it stayed open for ten minutes.
19. **The batteries can drain with no warning.** An idle antenna was on for 0.2% of an hour with probe
    noise of ±2, but 3% with ±4 and 10% with ±5. It was 15% through an eight-hour nap that Miso began
    while she was due, 140 mm away, with the lid open all the while.
20. **If the probes clip at 1023, they can miss her arrival.** She waited 27 s, as in case 11.
