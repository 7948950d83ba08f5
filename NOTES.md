# Notes

## Open questions
- The spec queues a tap made during recovery, and is silent on one made earlier in a move. Those are queued too, so that a tap that's a little early isn't lost.
- Is a held shove too strong? The brace that beats it has to come within 240 ms of each windup's start, so most people will have to go by its rhythm. In simulated bouts, a player who took 140 to 260 ms won nearly all, and one who took 180 to 300 ms about a quarter. Sidestepping it with uneven timing, even in time, nearly always just keeps the bout level. The timings are left as they were tuned.
- Does rule 2 cover keys that aren't the game's? While anybody holds Ctrl, a terminal sends Blue's I, J and L as Tab, Enter and Ctrl-L, though his arrows still work. Esc or Alt with `[` or a capital O looks like the start of an arrow, and takes the next letter with it. Those taps are lost or misread, since the game can't tell them from the real keys.

## Rules that must always hold
1. **Neither side is favoured.** Swapping sides gives the mirrored result, and it doesn't matter whose tap the terminal reports first within a tick.
2. **My friend's keys never swallow my taps,** however they mash or hold them.
3. **My latest tap goes next, and nothing piles up behind it.** When I stop tapping, I make at most one more move.
4. **Every move has its whole windup and then a helpless recovery.** No tap cuts either short.
5. **I lose a bout only by stepping out or falling, and always if I do so first.** If we both do at once, nobody scores and we fight again.
6. **The replay shows what really happened,** and changes nothing.

## Other rules
- The opening charge is automatic and even. Taps during the crouch or a pause are dropped, and one during the charge is the first move after it.
- A tick is 20 ms, so a dead heat means losing within the same 20 ms.
- A wrestler is out when his middle passes the straw. With his heels on it, a shove moves him half as far and tips him further.
- A brace or a sidestep stops one shove, and its recovery then starts at once. A sidestep also makes a pull miss.
- A pull from a man who's far back on his heels may be too weak to tip the other forward, but never tips him backward.
- A stumble can leave the wrestlers at each other's ends. Their keys and their parts of the scoreboard stay where they were.
- A bout has no time limit.
- The replay is the last second and a half and the fall, at a third of the speed. The game then waits for Space.
- Letters work in either case. Q quits only on the title screen or in a pause, since it's next to Red's keys.
- If the terminal stalls, the game loses that time, apart from a tenth of a second. After Ctrl-Z it comes back paused, even if Space or Esc was read along with it.
