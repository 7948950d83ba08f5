# Reviews

## 2027-01-07, at 29b25b7
Two bugs, neither in choosing a match's length. No panic, and no wrong score.

### Bugs
**1. A key that's held late in a bout beats the answer that README.md gives for it.** Nobody taps until the time below, counted from the charge. Then Red holds a key, 25 repeats a second, and Blue taps once for each windup, about 300 ms after it starts.

| Red holds | From | Blue taps | What the built program did |
|-|-|-|-|
| D (sidestep) | 14 s | K | At 17.5 s, "Blue is caught by the closing ring." |
| W (shove) | 20 s | J, or L | At 20.7 s, "Blue takes a shove and goes over the straw." He loses with I and with K too. |
| A (brace) | 20 s | K | At 21.1 s, "Blue pulls once too often and goes over the straw." |

Blue should win, as he does in each of these if Red starts at 2 s. Rule 7 in NOTES.md says that a held key never beats a good answer at 200 to 340 ms, README.md says that it loses to these answers, and the closing ring's ticket says "Each held key must still lose to its answer".

With a delay drawn from 200 to 340 ms for each tap, Blue lost this many bouts of 200: the sidestep 200 (from each whole second, 14 to 21), the shove 127 with braces and 174 with sidesteps, and the brace 200. In a bout that's fought again it all comes 10 seconds sooner, so holding sidestep from 4 s is enough. There, README.md's fallback of shoving "with no room behind you" still lost from 4, 6, 8 and 10 s if Blue changed over once his heels were on the straw.

Against the sidestep and the brace, Blue can win by shoving from the start. Against the shove from 20 s, at 260 to 340 ms, none of the four answers wins. The owner may want a late shove to win, as in case 6 of that ticket, and then it's rule 7 and the table that promise too much.

**2. A few key pairs that README.md doesn't list swallow the other player's tap.** This is minor, since the three keys have to arrive in one read, as on a slow link. During a fight, send Alt-], L and W together (`\x1b]lw`). Red should shove, by rule 2, as he does when they arrive 15 ms apart. Nobody moved. A tap is lost in the same way after Alt-] and a digit, after Alt-P and a digit, `!` or `>`, and after Alt-_ and G.

### For the owner to decide
These are gaps that README.md or NOTES.md names. Each was tried, and could hurt a player.
- **A small screen can make the loser look like the champion.** At 40 by 16 or 80 by 17, Red wins two bouts, Blue wins the third, and they press 1. Red is champion. But there's no headline, each has one full mark, and the screen shows Red on the ground, "Red takes a shove and…" and "Space: new match". At 60 by 20, RED CHAMPION is shown and BLUE CHAMPION isn't. Should the champion always be named in words?
- **An early digit is dropped with no sign, and Space then wipes the score.** Press 5 one second after RED CHAMPION appears, and Space when it's offered. They meant to carry on, but get a new match at 0–0 and the old length. Likewise a slip onto 2 at 2–0 can't be undone for two seconds, and 2 is just above Red's W.
- **Ctrl-2 is Space** without Kitty's protocol, so it moves on in place of choosing a length. Over a champion, that's a new match.
- **Level with enough wins each,** as at 2–2 shortened to 1, both rows of marks are full under "First to 1", and nothing says that the next win takes it.

### What else was tried
All of this went as the documents say.
- On the built program, in a pseudo-terminal: shortening, lengthening and undoing at 1–0, 2–0, 2–1, 2–2 and 2–3, and after a dead heat. About 60 encodings of keys, with Ctrl, Alt, Caps Lock, Num Lock, the keypad and pastes. Ctrl-Z, a resize and `fg`. Resizing in a bout from 0 by 0 to 1,000 by 300, the clock at 500 by 150, other values of TERM, and no terminal at all.
- In tests that weren't committed: 20,000 bouts of random taps, for captions that fit in 40 columns and a last blow that's within the replay. And 180,000 with a key tapped 1 to 30 times a second from the charge on, all of which lost to README.md's answers.

## 2027-01-07, at cb5a09b
A second look at the same code, in the places that the review above left out. One minor bug. No panic, and no wrong score.

### Bug
**3. A bout goes on while the terminal is stalled, and can be lost unseen.** This is minor, since it takes a terminal that freezes for seconds, as on a bad link. At 80 by 24, Red taps W at 2 s, counted from the charge, and nobody taps again. At 18 s the terminal stops reading the program's output, for 4 seconds.

The bout should then be at about 18.1 s, with 2.5 seconds left for Blue to attack in. NOTES.md says "If the terminal stalls, the game loses that time, apart from a tenth of a second."

The built program gave Red the win during the stall: "Blue is caught by the closing ring." Likewise, a stall from 11 s to 18 s hid the whole countdown, and one from 2 s to 7 s, with both men standing still, took no time off the clock at all. A stall that began with a shove did stop the game, but only after half a second. The owner may be content with this, and then it's NOTES.md that promises too much.

### For the owner to decide
Each of these follows from a rule in NOTES.md, was tried, and could hurt a player.
- **Mashing or holding Esc swallows half of the other player's taps.** Each Esc pauses or resumes, and a tap in a pause is dropped. With Esc sent 30 times a second, Blue's one tap of J was lost in 11 bouts of 20, with or without Kitty's protocol. At 8 times a second it was 9 of 20, and with X in place of Esc, none. SPEC.md and rule 2 say that no mashed or held key does that, but either player may pause at any time. Which gives way?
- **A pause makes Q live while Red is still mashing.** Send W, W, Esc, W and Q, 40 ms apart, as when Blue pauses and Red clips the key next to W. The program quits at once, and the score is gone. Should Q wait a moment, as Space does over a result?
- **With no colors, nothing says who's who once they've changed ends.** Under NO_COLOR, Red shoves at 2 s and Blue sidesteps at 2.1 s. The two figures are alike, and each now stands over the other's name, meter and keys.

### More on the review above
- Bug 1 starts sooner than its table says. Trying every tick, 20 bouts each, a held key first cost Blue a win from 13.3 s (sidestep), 18.6 s (shove, against braces) and 18.9 s (brace), and about 10 seconds sooner in a bout that's fought again. From any earlier tick, README.md's answer always won.
- At 41 by 30, RED WINS is shown and BLUE WINS isn't, just as with the champions at 60 by 20.

### What else was tried
All of this went as the documents say, or did no harm.
- The picture, looked at as an image, in 256, 16 and no colors and at 40 by 16: windups, a stumble, the closing straw and the replay. And eight ways of losing, at 80 by 24.
- A bot that watches the built program's screen, and answers each held key after 200, 270 or 340 ms. It won all 15 bouts.
- In tests that weren't committed, each key held after one of ten opening exchanges in a first bout. README.md's answers win. Against the sidestep, pulls alone lose once Blue has taken two shoves, but changing to shoves with his heels on the straw wins.
- Ctrl-Z followed by `bg`, `fg` or `kill`, and with no shell to go back to, where the game is back in a second, paused. Six signals from outside, and closing the terminal.
- Ctrl-S, Ctrl-Q, Ctrl-D and Ctrl-V, bytes that aren't UTF-8, rxvt's arrows, and pastes of up to 300 KB or with a long gap in them. A paste that never ends takes every key, even Ctrl-C, but I found no way for a player to send one.
- 67 bouts of random keys on the built program, at three sizes. Its memory stayed at about 2 MB.
