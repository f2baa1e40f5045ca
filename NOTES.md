# Notes

## Open questions about the spec
- **Resistance while the lid is opening.** Reversing would start closing the lid on a cat that is
  still detected, which the spec forbids. So the lid stops, and tries again after a pause. It goes
  back down only once the cat has gone.
- **A housemate who blocks the closing lid.** Reversing opens the lid without two reads, and lets
  the thief at the food for as long as she stays in the way. Not pinching a cat comes first, so the
  lid reverses for anyone, and keeps trying to close.
- **Both cats at the bowl.** The spec doesn't let the lid close on the allowed cat, so it stays open
  while she is detected, whoever else is there.

## Rules that must always hold
1. The lid opens only after two valid reads of exactly the same allowed identity, or to back away
   from something that it was closing on.
2. The lid never starts closing while an allowed cat is still detected.
3. A closing lid reverses as soon as its motor meets resistance.
4. Tuning never runs during a read.
5. The antenna is off most of the time, whatever the cats do.
6. An allowed cat gets her food, even from a metal bowl, and the lid shuts after she leaves.
7. Every cat that is identified is in the list of visits, and no visit is dropped silently.
