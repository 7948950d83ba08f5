# Notes

## Open questions
Each has the answer that the game gives today.
- **Does time away after Ctrl-Z count toward the second that Q waits?** No, apart from a tenth of a second, as with the game's other waits. So away from the title, Q does nothing just after `fg`, unless the pause had already had its second.
- **What's an even position, in rule 7?** The one that the charge leaves if nobody taps, as in the ticket's cases: chest to chest in the middle, upright and not winded. Nothing is promised while both men are still recovering from an even exchange.

## Rules that must always hold
1. **Neither side is favoured.** Swapping sides gives the mirrored result, and it doesn't matter whose tap the terminal reports first within a tick.
2. **My friend's keys never swallow my taps,** however they mash or hold them, apart from the few keys that README.md says some terminals garble. Mashing or holding Esc never lets the bout go on while my taps are being dropped.
3. **My latest tap goes next, and nothing piles up behind it.** When I stop tapping, I make at most one more move.
4. **Every move has its whole windup and then a helpless recovery.** No tap cuts either short.
5. **I lose a bout only by being out or falling, and always if I'm the first.** If we both go at once, nobody scores and we fight again.
6. **The replay shows what really happened,** and changes nothing.
7. **Holding or mashing one key never beats a friend who answers it well** at an ordinary pace, which is 200 to 340 ms after each windup starts. That goes for a key that's first held from an even position at any time up to 18 seconds, or 8 in a bout that's fought again. After that, a sudden attack may win.
8. **No key wipes a result before it's seen.** The fall has its whole 1.6 seconds, the score half a second, and a champion two seconds.
9. **I go out only because of a blow, my own move or the closing ring,** and never just to make room.
10. **Whatever we tap, a bout has its verdict within 24.1 seconds of fighting,** or 14.1 if it's being fought again.
11. **The straw that I see, live or in the replay, is the straw that I'm judged by,** and it favours neither side.
12. **Until the straw moves, the clock makes no difference to a bout.**
13. **Choosing a length never gives either of us a win, or takes one away.**
14. **The length that the screen shows is the one that we're playing to.**
15. **If nobody presses a digit, every match is first to three,** and goes as if there were no choice.
16. **From 40 by 16 up, a score screen that isn't paused names the champion** whenever there is one.
17. **The screen offers Space, Q and the digits only while they work.**

## Other rules
- On the title and score screens, the keys 1 to 5 set how many wins take the match. It's 3 at the start, and a choice lasts through later matches. Anywhere else, or in a pause, they do nothing. A digit that's ignored isn't kept for later.
- A match may be settled by shortening it just after a dead heat, since rule 5's "we fight again" is about a match that goes on. The new match's first bout has the whole 15 seconds. If they lengthen the old match instead, the dead heat is fought again as usual.
- Wins that a shortened match has no marks for still count, and show again if it's lengthened.
- "First to 3 (keys 1-5)" is under the caption, where the meters are in a fight. In a pause, and while a result makes Space wait, it says only "First to 3", though a digit that changes no champion still works during that wait.
- The opening charge is automatic and even. Taps during the crouch or a pause are dropped, and one during the charge is the first move after it.
- A tick is 20 ms, so a dead heat means losing within the same 20 ms, even if one man is further out.
- The straw moves first in a tick, and everything in that tick goes by where it now is. It never pushes or tips anybody, and it stops at the verdict.
- A wrestler is out when his middle is past the straw, whether he moved or it did. Exactly on it is in, but a ring that has closed to nothing holds nobody.
- His heels are on the straw within 350 mm of where it now is behind him. Then a shove moves him half as far and tips him further.
- A brace or a sidestep stops one shove, and its recovery then starts at once. A sidestep also makes a pull miss.
- Any shove winds a man, from the tick when it comes out of its windup, whether it lands, misses or is stopped. Nothing else does. His breath comes back at any tick but those of a shove's windup.
- A sidestepped man runs half a metre further for each earlier shove since he last had his breath.
- A pull from a man who's far back on his heels may be too weak to tip the other forward, but never tips him backward.
- Two men who overlap each give half the ground, and the one with room gives what the other can't. Ground that a man is still going to slide over doesn't count as room. Once the ring has begun to close, nor does the 250 mm inside the straw. Two men who have no room stay overlapped.
- A stumble can leave the wrestlers at each other's ends. Their keys and their parts of the scoreboard stay where they were.
- A bout's clock starts with the charge, and stops in a pause. The straw is 2,275 mm from the centre for 15 seconds, or for 5 if a dead heat is being fought again, and then comes in by 5 mm at every tick.
- On the screen the ring closes from the sides and keeps its depth, so that the wrestlers' feet don't hide it.
- Each number of the countdown is up for a whole second, and the last ends with the straw's first step. So in a first bout the 3 appears at 12.02 seconds.
- A man who's out in a closing ring was "caught" by it, unless that tick took him further from the centre. For any other loss, the caption blames the last blow that sent the loser the way he went, whether he made it or took it.
- The replay is the last second and a half and the fall, at a third of the speed. The game then waits for Space.
- A Space that's ignored isn't kept for later, and doesn't lengthen the wait.
- From 40 columns up, no line of text is cut off. The advice and the captions get shorter, and a prompt that doesn't fit between the scores goes under them.
- A headline whose large letters don't fit is in plain text of the same color, on the picture's bottom row. From 40 by 16 up, it covers no marks or other text.
- Either player may pause at any time. Esc does nothing in a pause, and only Space ends one.
- Keys work in either case, and with Ctrl or Alt held. Ctrl-L also redraws the screen.
- Q quits at once on the title, paused or not. Anywhere else it quits only from a pause that has lasted a second, since it's next to Red's keys. An early Q isn't kept for later, and no key lengthens the wait.
- If the program is held up, as when it can't write to the terminal, the game loses that time, apart from a tenth of a second. A frozen terminal holds it up only once its output has backed up, so a bout may go on unseen until then. After Ctrl-Z it comes back paused, even if Space or Esc was read along with it.
