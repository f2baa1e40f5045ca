# Reviews

## 2027-01-07, of 6909d58
**No bug found.** I read all the code, and ran the package from a separate program, on the simulator.

### What I tried
- README.md's example, by `stet add`, and the demo. The demo prints what README.md shows.
- 256 bowls (each of the 64 best settings, at levels from 300 to 1021), each with a random identity.
  Every check found the known best setting. The cat was fed, the lid shut after her, and a tag one
  bit from hers was kept out.
- 300 random runs of 150 events, some after years of uptime: restarts, stalls, early steps, holds,
  prying, obstacles, new bowls, plans, clock settings and up to three animals. Nothing panicked, no
  wrong identity was listed, and the feeder still worked after each. They finished 9,324 bowl checks,
  and none that wasn't stalled took over 1.3 s.
- Tags from 110 to 185 mm with both bowls, with and without back-to-back checks. At the edge of the
  range, the lid was open for as long either way (47 s and 48 s of a minute, over 300 seeds).
- The gaps that README.md, NOTES.md and the claims name, as below.

### For the owner to decide
Each of these follows the written rules, but could hurt. The worst are first. Miso is due, and
Bandit is the thief. README.md doesn't warn of the first two.

1. **A thief can eat beside Miso, and the visits don't show it.** With her at 60 mm and him at 65 mm
   for five minutes, the lid stayed open and only she was listed, since her tag drowns his out. The
   same goes for an animal with no tag at 60 mm, while she lies 140 mm away.
2. **A cat who naps at the edge of the range pushes the real visits off the list.** Bandit at 158 mm
   for eight hours made 631 visits, and Miso's meal was among the 376 that were dropped.
3. **A thief who keeps his head under the lid after her meal can eat for as long as he likes.** In ten
   minutes the lid closed on him 160 times, and was never under 45% open. He was listed.
4. **A nap near the feeder can cost Miso her meal.** Lying 140 mm away for four minutes opened the lid
   and used up a three-minute allowance. When she came to eat a minute later, she was kept out.
5. **Two cats that are equally near shut Miso out.** The lid stayed shut for two minutes, and neither
   was listed. When he joined her during a meal, it closed on her head 16 times in a minute.
6. **A program that stalls while the lid is closing leaves it pressing.** A stall of a minute pinched
   for a minute. Only a watchdog on the board can stop that.
7. **A cat who never steps away has no limit.** With three minutes allowed, the lid stayed open for
   three hours. A restart also renewed a spent allowance, and so did setting the clock back.
8. **Setting the clock forward by twelve hours or more can cost her a meal.** She spent her 07:00
   allowance, and the clock went from 07:05 to 19:30. She then had nothing left of her 19:00 meal.
9. **The food can be left uncovered.** A crumb kept the lid at least 40% open for eight minutes in ten.
   When Miso came briefly during a hold, Bandit had the open lid for the 115 s that were left. A claw
   held a pried lid about a fifth open.
10. **A bowl that's changed during a check gives the old bowl's answer, with no warning.** I put the
    steel bowl in 0.4 s after asking, and asked again. The next report gave 898 at setting 20.
11. **Miso can wait half a minute** if she takes the exact place of an animal with no tag, so that
    the probes see no change. She waited 27 s.
