# Sumo for Two

Sumo for Two is a game of quick sumo bouts for two friends at one keyboard, and it's played in a terminal. You lose a bout if you go over the straw at the edge of the ring, or if you fall. The first to win three bouts takes the match.

## Your first bout
Build the game and start it:

    stet build
    tmp/main

It looks best in a terminal of 80 by 24 or larger, with 256 colors. Red takes the left end of the keyboard, and Blue takes the right. **Space** starts a bout, **Esc** pauses, and **Ctrl-C** quits.

The wrestlers charge and close in by themselves, so all that you do is tap these keys.

| Move | Red | Blue | What it does |
|-|-|-|-|
| Shove | W | I or ↑ | It drives him back, and beats a pull. Each one tips you further forward. |
| Pull | S | K or ↓ | It topples a man who's bracing or leaning in, but costs you ground. |
| Brace | A | J or ← | It bounces a shove off you. |
| Sidestep | D | L or → | It sends a shover stumbling past, and a hard shover a long way. It's slow to recover from. |

**Watch your friend's arm.** It turns yellow as he winds up a shove, and green as he winds up a pull. Every move leaves you helpless for a moment, and a key that you tap during a move goes next. You're close to falling when the bead on your balance meter reaches either end. Stand still to get your balance back.

After each bout there's a slow replay, which Space skips. Space then starts the next bout, or a new match if there's a champion.

### An example
You can play this short match by yourself.
1. Start the game, and press **1**, so that one win takes the match.
2. Press **Space**, and hold **W** down. Blue does nothing.
3. About four seconds after the charge, the caption says "Blue takes a shove and goes over the straw."
4. After the fall and the replay, the headline is RED CHAMPION. Two seconds later, the top line offers "Space: new match".

## Beating a friend who holds a key
A shove leaves you **winded** for 1.2 seconds. The screen says so by your balance meter, as WINDED ×1, or W×1 where it's narrow. A shove that you start while you're winded has a windup of 500 ms in place of 320 ms, and winds you again. The mark counts the shoves that you string together like that, and the more there are, the further a sidestep sends you.

Every held key has an answer. Tap once for each windup that you answer, 200 to 340 ms after it starts.

| If he holds | Answer with |
|-|-|
| Shove | Braces, or sidesteps |
| Pull | Shoves |
| Brace | Pulls |
| Sidestep | A shove at his first windup, and at every second one after it |

These answers beat a key that's first held while you stand as the charge left you, at any time up to 18 seconds into a bout, or 8 in one that's fought again. Any later, the ring is so small that a sudden attack may beat them.

## The closing ring
After 15 seconds of fighting the ring closes in, and the line under it counts down the last three. The straw starts 2,275 mm from the centre, and comes in at 250 mm a second on both sides, leaving dark ground behind it. It never pushes you, but you're out once it has passed your middle, so the man who's further from the centre has to attack. Nothing is left at 24.1 seconds, so every bout is over by then. The crouch and pauses don't count toward these times.

If you both go at once, it's a dead heat, and nobody scores. That bout is fought again with the whole ring, which starts closing after 5 seconds and is gone at 14.1.

## The length of a match
On the title and score screens, either player can press **1 to 5** to set how many wins take the match. It's 3 at the start, and a choice lasts through later matches. Each player has a mark for each win that's needed. The digits do nothing anywhere else, or in a pause.

The score stands, so shortening a match can settle it, and lengthening one that's been won carries it on. If you both have enough wins, the leader is champion, whoever got there first. If you're level, the next win takes it.

## Pausing, quitting and waiting
Either player can pause with Esc at any time, and only Space ends the pause. Q quits from the title at once, or from a pause that has lasted a second, so that a slip of Red's hand doesn't throw the match away. Ctrl-Z suspends the game, which comes back paused, and Ctrl-L draws the screen again.

So that a result gets seen, Space doesn't move on during the fall, the first half second of the score, or the first two seconds if there's a champion. Time in a pause doesn't count toward those waits. A digit that would make or unmake a champion is ignored for as long as Space is, and any other works at once, though the screen offers the digits only when the wait is over. A champion who's made by a digit gets his own two seconds.

## Limits
- **The text needs 40 by 16.** A headline that has no room for large letters is in plain text.
- **Without colors, the wrestlers look alike.** Once they've changed ends, nothing says who's who, and each stands over the other's name, meter and keys.
- **A bout may go on behind a frozen terminal,** as on a bad link, and can be lost unseen. The game stops only once so much of its output is waiting that it can't write more.

Some terminals also garble a few keys, since without Kitty's keyboard protocol they send different keys as the same bytes.
- **Blue's I under Ctrl** is sent as Tab, so it's lost while anybody holds Ctrl. His ↑ still works. Tab isn't a shove, since that would let Red move Blue.
- **`[` or a capital O after Alt or Esc** starts an arrow. So it can take a capital A or D that comes next, or any letter or digit that arrives along with it. Ctrl-[ is Esc.
- **Digits under Ctrl** may not be sent as digits. Ctrl-2 is usually Space and Ctrl-3 Esc, and Ctrl-4 and Ctrl-5 are lost.
- **A key that arrives together with Esc** counts as that key with Alt. So on a slow terminal, a tap right behind Esc can cancel the pause.
- **`]`, `_` or a capital P after Alt or Esc** starts a message from the terminal, if the next key is L or a digit after `]`, a capital G after `_`, or a digit, `!` or `>` after P. A tap that arrives along with those two keys is lost, which takes a slow link.

## What's proved
`stet prove` shows that these hold for every order of keys, unless a number overflows, which is checked at run time. The game moves in ticks of 20 ms, and the times are counted in those.
- **Neither side is favoured.** Swapping the players' taps gives the mirrored bouts, replays, score and champion, and it doesn't matter whose tap comes first within a tick.
- **A tap always counts while a fight is running.** Each key in the table starts that player's move, or becomes his one waiting move. That starts as soon as he's free, unless he taps again or the bout ends. A tap never touches the other wrestler.
- **Every move has its whole windup and recovery,** and a winded man's shove has the longer windup. A shove that's stopped never frees him sooner.
- **A blow lands only as its windup ends, on a man in reach.** Only a brace or a sidestep stops a shove, only a sidestep stops a pull, and a man who's recovering can't stop either.
- **The ring closes at the times above,** whatever is tapped, so no fight outlasts them. Parting two men who overlap never puts one out.
- **A bout ends just when somebody is out or down.** The other gets one win, and a dead heat counts for nobody.
- **The champion has the wins that are needed, and the lead.** That's three wins unless a digit is pressed. A digit sets the length just when this page says so, and never changes the score.
- **No key cuts a result's wait short,** and no key but Space changes a paused game. Q quits just from the title, or from a pause that has lasted a second.
- **The replay goes through the last ticks of this bout, in order,** and changes neither the bout nor the score.

## What's only tested
`stet test --scripts` tries the rest on examples and on random input.
- The tests check how far each blow moves and tips a man, what two blows at once do, how two men share the ground when they're parted, and what winds a man and for how long. They also check the lengths of a shove's windups and of the fall, and compare 600 random bouts with a record, up to the straw's first step.
- They check that the answers above beat a key that's held, or tapped five or more times a second. They start the hold at every tick up to the limit, with neither player having tapped before, but try only a sample of the answers' timings.
- They check reading the keyboard, including a tap while the other player floods it, holds Ctrl or Alt, or mashes Esc. That leaves out the garbled keys above.
- They check that the game keeps to the real clock and comes back paused from Ctrl-Z, and that Space moves on as soon as a wait is over, and does nothing more.
- They check what's drawn: the picture, the straw, the text at sizes from 40 by 16 up, which keys are offered, and that the replay has the deciding blow and looks as it did.

## The code
The code is in src/. The rules are in action (timing), breath, ring (the closing), wrestler (footing and balance), clash, bout (one tick) and game (the match). Most claims are on the function that they describe, and those about a whole tick or a whole sitting are in bout_proofs and game_proofs. stage draws the picture, headline fits the large letters to it, and scoreboard draws the text. app joins those to the keys and the clock, and keyboard and main join app to the terminal.

A module's tests are beside it. Those of the pause, the waits and the length of a match are in pause.tests, waits.tests and length.tests, and screen.tests has the helpers for playing a game in a test. NOTES.md has the rules that must always hold, and the finer ones that this page leaves out.
