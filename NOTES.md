# Notes

There are no open questions.

## Rules that must always hold
1. **Neither side is favoured.** Swapping sides gives the mirrored result, and it doesn't matter whose tap the terminal reports first within a tick.
2. **My friend's keys never swallow my taps,** however they mash or hold them, apart from the few keys that README.md says some terminals garble. Mashing or holding Esc never lets the bout go on while my taps are being dropped.
3. **My latest tap goes next, and nothing piles up behind it.** When I stop tapping, I make at most one more move.
4. **Every move has its whole windup and then a helpless recovery.** No tap cuts either short.
5. **I lose a bout only by being out or falling, and always if I'm the first.** I go out only because of a blow, my own move or the closing ring, and never just to make room. If we both go at once, nobody scores, and we fight again if the match goes on.
6. **What I see is what counts.** The straw on the screen, live or in the replay, is the straw that I'm judged by. The replay shows what really happened, and changes nothing.
7. **Holding or mashing one key never beats a friend who answers it well** at an ordinary pace, which is 200 to 340 ms after each windup starts. That goes for a key that's first held from an even position at any time up to 18 seconds, or 8 in a bout that's fought again. An even position is the one that the charge leaves if nobody taps: chest to chest in the middle, upright and not winded. Nothing is promised later than that, or while both men are still recovering from an even exchange.
8. **Every result gets seen.** Whatever is pressed, the fall has its whole 1.6 seconds, the score half a second, and a champion two seconds. From 40 by 16 up, a score screen that isn't paused names the champion whenever there is one.
9. **Whatever we tap, a bout has its verdict within 24.1 seconds of fighting,** or 14.1 if it's being fought again. The clock acts on a bout only by moving the straw.
10. **We play to the length that the screen shows,** and choosing one never gives either of us a win, or takes one away.
11. **The screen offers Space, Q and the digits only while they work.**

## Other rules

### A bout
- The opening charge is automatic and even. Taps during the crouch or a pause are dropped, and one during the charge is the first move after it.
- A dead heat means losing within the same tick of 20 ms, even if one man is further out.
- A brace or a sidestep stops one shove, and its recovery then starts at once. A man who sidesteps a shove is neither driven back nor tipped by it, and a sidestep also makes a pull miss.
- Any shove winds a man, from the tick when it comes out of its windup, whether it lands, misses or is stopped. Nothing else does. His breath comes back at any tick but those of a shove's windup.
- A sidestepped man runs half a metre further for each earlier shove since he last had his breath.
- A pull from a man who's far back on his heels may be too weak to tip the other forward, but never tips him backward.
- Two men who overlap each give half the ground, unless one is stumbling, and the one with room gives what the other can't. Ground that a man is still going to slide over doesn't count as room. Once the ring has begun to close, nor does the 250 mm inside the straw. Two men who have no room stay overlapped, and making room never saves a man who's out.
- A stumble can leave the wrestlers at each other's ends. Their keys and their parts of the scoreboard stay where they were.

### The straw
- The straw moves first in a tick, and everything in that tick goes by where it now is. It never tips anybody, and it stops at the verdict.
- A wrestler whose middle is exactly on the straw is in, but a ring that has closed to nothing holds nobody.
- His heels are on the straw within 350 mm of where it now is behind him. Then a shove moves him half as far and tips him further.

### A match
- If a match is shortened and settled just after a dead heat, the new match's first bout has the whole 15 seconds. If they lengthen the old match instead, the dead heat is fought again as usual.
- Wins that a shortened match has no marks for still count, and show again if it's lengthened.
- The replay is the last second and a half and the fall, at a third of the speed.

### Keys and time
- Keys work in either case, and with Ctrl or Alt held.
- A Space, a Q or a digit that's ignored isn't kept for later, and no such key makes a wait longer. Each pause has its own second before Q works, but on the title Q quits at once, paused or not.
- If the program is held up, as by Ctrl-Z or a terminal that it can't write to, the game loses that time, apart from a tenth of a second. That goes for the second that Q waits too. So away from the title, Q does nothing just after `fg`, unless the pause had already had its second.
- After Ctrl-Z the game is paused even if Space or Esc was read along with it.

### The screen
- The ring closes from the sides and keeps its depth, so that the wrestlers' feet don't hide it.
- Each number of the countdown is up for a whole second, and the last ends with the straw's first step. So in a first bout the 3 appears at 12.02 seconds.
- A man who's out in a closing ring was "caught" by it, unless that tick took him further from the centre. For any other loss, the caption blames the last blow that sent the loser the way he went, whether he made it or took it.
- "First to 3" is under the caption, where the meters are in a fight. It's there without "(keys 1-5)" in a pause, and while a result makes Space wait.
- From 40 columns up, no line of text is cut off. The advice and the captions get shorter, and a prompt that doesn't fit between the scores goes under them.
- A headline in plain text has the color of its large letters, and is on the picture's bottom row. From 40 by 16 up, it covers no marks or other text.
