# Notes

## Open questions
- The spec queues a tap made during recovery, and is silent on one made earlier in a move. Those are queued too, so that a tap that's a little early isn't lost.

## Rules that must always hold
1. **Neither side is favoured.** Swapping sides gives the mirrored result, and it doesn't matter whose tap the terminal reports first within a tick.
2. **My friend's keys never swallow my taps,** however they mash or hold them.
3. **My latest tap goes next, and nothing piles up behind it.** When I stop tapping, I make at most one more move.
4. **Every move has its whole windup and then a helpless recovery.** No tap cuts either short.
5. **I lose a bout only by stepping out or falling, and always if I do so first.** If we both do at once, nobody scores and we fight again.
6. **The replay shows what really happened,** and changes nothing.
