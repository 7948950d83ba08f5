# Reviews

## 2027-01-07, at 29b25b7
Two bugs, neither in choosing a match's length. No panic, and no wrong score.

### Bugs
**1. A key that's held late in a bout beats the answer that README.md gives for it.** Nobody taps until the time below, counted from the charge. Then Red holds a key, 25 repeats a second, and Blue taps once for each windup, about 300 ms after it starts.

| Red holds | From | Blue taps | What the built program did |
|-|-|-|-|
| D (sidestep) | 14 s | K | At 17.5 s, "Blue is caught by the closing ring." |
| W (shove) | 20 s | J, or L | At 20.7 s, "Blue takes a shove and goes over the straw." He loses with I and with K too. |
| A (brace) | 20 s | K | At 21.1 s, "Blue pulls once too often and goes over the straw." |

Blue should win, as he does in each of these if Red starts at 2 s. Rule 7 in NOTES.md says that a held key never beats a good answer at 200 to 340 ms, README.md says that it loses to these answers, and the closing ring's ticket says "Each held key must still lose to its answer".

With a delay drawn from 200 to 340 ms for each tap, Blue lost this many bouts of 200: the sidestep 200 (from each whole second, 14 to 21), the shove 127 with braces and 174 with sidesteps, and the brace 200. In a bout that's fought again it all comes 10 seconds sooner, so holding sidestep from 4 s is enough. There, README.md's fallback of shoving "with no room behind you" still lost from 4, 6, 8 and 10 s if Blue changed over once his heels were on the straw.

Against the sidestep and the brace, Blue can win by shoving from the start. Against the shove from 20 s, at 260 to 340 ms, none of the four answers wins. The owner may want a late shove to win, as in case 6 of that ticket, and then it's rule 7 and the table that promise too much.

**2. A few key pairs that README.md doesn't list swallow the other player's tap.** This is minor, since the three keys have to arrive in one read, as on a slow link. During a fight, send Alt-], L and W together (`\x1b]lw`). Red should shove, by rule 2, as he does when they arrive 15 ms apart. Nobody moved. A tap is lost in the same way after Alt-] and a digit, after Alt-P and a digit, `!` or `>`, and after Alt-_ and G.

### For the owner to decide
These are gaps that README.md or NOTES.md names. Each was tried, and could hurt a player.
- **A small screen can make the loser look like the champion.** At 40 by 16 or 80 by 17, Red wins two bouts, Blue wins the third, and they press 1. Red is champion. But there's no headline, each has one full mark, and the screen shows Red on the ground, "Red takes a shove and…" and "Space: new match". At 60 by 20, RED CHAMPION is shown and BLUE CHAMPION isn't. Should the champion always be named in words?
- **An early digit is dropped with no sign, and Space then wipes the score.** Press 5 one second after RED CHAMPION appears, and Space when it's offered. They meant to carry on, but get a new match at 0–0 and the old length. Likewise a slip onto 2 at 2–0 can't be undone for two seconds, and 2 is just above Red's W.
- **Ctrl-2 is Space** without Kitty's protocol, so it moves on in place of choosing a length. Over a champion, that's a new match.
- **Level with enough wins each,** as at 2–2 shortened to 1, both rows of marks are full under "First to 1", and nothing says that the next win takes it.

### What else was tried
All of this went as the documents say.
- On the built program, in a pseudo-terminal: shortening, lengthening and undoing at 1–0, 2–0, 2–1, 2–2 and 2–3, and after a dead heat. About 60 encodings of keys, with Ctrl, Alt, Caps Lock, Num Lock, the keypad and pastes. Ctrl-Z, a resize and `fg`. Resizing in a bout from 0 by 0 to 1,000 by 300, the clock at 500 by 150, other values of TERM, and no terminal at all.
- In tests that weren't committed: 20,000 bouts of random taps, for captions that fit in 40 columns and a last blow that's within the replay. And 180,000 with a key tapped 1 to 30 times a second from the charge on, all of which lost to README.md's answers.
