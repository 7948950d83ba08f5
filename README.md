# Sumo for Two

Quick sumo bouts for two friends at one keyboard. Go over the straw, fall or get caught by the closing ring, and you lose the bout. Three bouts win the match, unless you choose another length.

    stet build
    tmp/main

The ring fills the terminal, and looks best at 80 by 24 or larger, with 256 colors. Its text needs 40 by 16, and a headline that has no room for large letters is in plain text.

| Move | Red | Blue | What it's for |
|-|-|-|-|
| Shove | W | I or ↑ | Drives him back, and beats a pull. Each one tips you further forward. |
| Pull | S | K or ↓ | Topples a man who's bracing or leaning in. It costs you ground. |
| Brace | A | J or ← | Bounces a shove off you. |
| Sidestep | D | L or → | Sends a shover stumbling past, and a hard shover a long way. It's slow to recover from. |

Space starts a bout or skips a replay. So that a result gets seen, it does nothing during the fall, or for the first half second of the score, or the first two seconds if there's a champion. Time in a pause doesn't count toward those, and Space always ends a pause. Esc pauses, and does nothing in a pause. Q quits from the title at once, or from a pause that has lasted a second, so that a slip of Red's hand doesn't throw the match away. Ctrl-C quits at any time.

Only taps are needed: the wrestlers charge and close in by themselves. Watch the arm, which turns yellow before a shove and green before a pull. A tap at any point in a move goes next. Stand still to get your balance back.

A shove leaves you **winded** for 1.2 seconds, and the screen says so by your balance meter, as WINDED ×1, or W×1 where it's narrow. A shove that you start while you're winded has a windup of 500 ms in place of 320 ms, and winds you again. The mark counts the shoves that you string together like that, and the more there are, the further a sidestep sends you.

So a key that's first held from an even position, at any time up to 18 seconds into a bout, or 8 in one that's fought again, loses to a friend who answers as below. He taps once for each windup that he answers, 200 to 340 ms after it starts.

| He holds | Answer with |
|-|-|
| Shove | Braces, or sidesteps |
| Pull | Shoves |
| Brace | Pulls |
| Sidestep | A shove at his first windup, and at every second one after it |

Any later, the ring is so small that a sudden attack may beat these answers.

## The length of a match
On the title and score screens, either player can press **1 to 5** to set how many wins take the match. It's 3 at the start, and a choice lasts through later matches. Each player has a mark for each win that's needed. The keys do nothing anywhere else, or in a pause. The screen offers them, as "First to 3 (keys 1-5)", only once any wait for Space is over.

The score stands, so shortening a match can settle it, and lengthening one that's been won carries it on. If you both have enough wins, the leader is champion, whoever got there first, and if you're level, the next win takes it. A digit that would make or unmake a champion is ignored for as long as Space is, and any other works at once. A champion who's made by one gets his own two seconds.

## The closing ring
After 15 seconds of fighting, **the ring closes in.** The line under it counts down the last three. The straw then comes in from 2,275 mm at 250 mm a second on both sides, and leaves dark ground behind it. It never pushes you, but you're out once it has passed your middle, so the man who's further from the centre has to attack. Nothing is left at 24.1 seconds, so every bout is over by then.

If you both go at the same tick, it's a dead heat. That bout is fought again with the whole ring, which starts closing after 5 seconds and is gone at 14.1. The crouch and pauses don't count.

## Keys that some terminals garble
A terminal without Kitty's keyboard protocol sends a few different keys as the same bytes:
- **Blue's I under Ctrl** is sent as Tab, so it's lost while anybody holds Ctrl. His ↑ still works. Tab isn't a shove, since that would let Red move Blue.
- **`[` or a capital O after Alt or Esc** starts an arrow. So it can take a capital A or D that comes next, or any letter or digit that arrives along with it. Ctrl-[ is Esc.
- **Digits under Ctrl** may not be sent as digits. Ctrl-2 is usually Space and Ctrl-3 Esc, and Ctrl-4 and Ctrl-5 are lost.
- **A key that arrives together with Esc** counts as that key with Alt. So on a slow terminal, a tap right behind Esc can cancel the pause.
- **`]`, `_` or a capital P after Alt or Esc** starts a message from the terminal, if the next key is L or a digit after `]`, a capital G after `_`, or a digit, `!` or `>` after P. A tap that arrives along with those two keys is lost, which takes a slow link.

## Other limits
- **A bout may go on behind a frozen terminal,** as on a bad link, and can be lost unseen. The game stops only once so much of its output is waiting that it can't write more.
- **Without colors, the wrestlers look alike.** Once they've changed ends, nothing says who's who, and each stands over the other's name, meter and keys.

## What's proved
These hold unless a number overflows, which is checked at run time. The game moves in ticks of 20 ms, and the times here are counted in those. Reading the keyboard, keeping to the real clock and drawing the screen are only tested.
- **Sides.** Over any number of matches and changes of length, swapping the players' taps gives the mirrored bouts, replays, score and champion. It doesn't matter which of the two players' taps comes first within a tick.
- **Keys.** In a fight, each key in the table, small or capital, is a tap of that move for that player. In the crouch, in a pause or between bouts it does nothing. Apart from those and the terminal's Ctrl-C and Ctrl-Z, only Space, Esc and 1 to 5 touch the game. Esc only pauses, and no key but Space changes a paused game. In a bout, Space only resumes, and the digits do nothing. Q quits just from the title, or from a pause that has lasted a second. Each pause has its own second, no key makes that longer or shorter, and an early Q isn't kept. The rules below cover starting a bout and skipping a replay, but it's only tested that Space does those and nothing more.
- **Taps.** A tap starts your move, or becomes your one waiting move if you're busy. It doesn't touch the other wrestler. A waiting move is kept until it starts, you tap again or the bout ends. It starts once, as soon as you're free.
- **Timing.** Every move has its whole windup and its whole recovery, and no tap or clash makes either shorter or longer. A shove that's stopped has a rebound or a stumble in place of its recovery, and that's at least as long. A shove has the winded windup if you're winded when it starts, and the usual one if not. That those last 500 and 320 ms is only tested.
- **Blows.** A shove or a pull strikes only at the tick when its windup ends, and nothing else jolts anybody. It doesn't touch a man who's out of reach, and two men chest to chest are in reach. Only a brace or a sidestep that's up at that tick stops a shove, and only a sidestep stops a pull. A blow that isn't stopped drives him back or drags him forward, and a man who's recovering can't stop one. Stopping a shove uses the defence up, and a man who sidesteps one is neither driven back nor tipped by it. How far a blow moves a man, and what two blows at the same tick do, are only tested.
- **The closing.** Every bout starts with the whole ring, and the straw keeps to the times above, whatever is tapped. It starts after 5 seconds if the last bout of this match was a dead heat, and after 15 if not. It stands still in a pause and from the verdict on. No fight lasts longer than 24.1 seconds, or 14.1 if it's fought again. The straw doesn't move or tip two men who stand still, chest to chest.
- **The straw.** You're out when blows, your own moves or the closing ring leave your middle past the straw, or when no ring is left, and in no other way.
- **Making room.** Two men who overlap are moved apart if either has 20 cm of room behind him, unless one is stumbling. That never puts a man out, saves one who's out, or takes the ground that he needs to stop sliding in. Once the ring is closing, the 250 mm inside the straw doesn't count as room, and nobody is moved into it that way.
- **The verdict.** Every bout starts even, and ends at the first tick when somebody is out or down, and in no other way short of quitting. If only one is, the other gets one win. If both are, nobody scores. Nothing else changes the score until a match has been won. The champion is the player who has the wins that are needed and more than the other, and the next bout then starts a new match.
- **The length.** On the title and score screens, each of 1 to 5 sets that length. It's ignored in a pause, or if it would make or unmake a champion during one of the waits below. It never changes the score or the bout, and nothing else changes the length. If none is ever chosen, the champion is the one player with three wins.
- **The result.** There's a wait during the fall, the score's first half second and a champion's first two seconds. Short of quitting, all that a key can do then is pause, resume, or on the score screen choose a length that neither makes nor unmakes a champion. A champion who's made by a digit has his two seconds from then. Time in a pause doesn't count.
- **The replay.** It goes through the last ticks of this bout and no other, in order, up to the verdict. Neither watching nor skipping it changes the bout or the score.

## What's only tested
- How far each clash moves and tips a man, and how two men share the ground when they're parted.
- That a shove goes by where the straw is at the tick when it lands.
- That until the straw moves, a bout goes as it did before the ring could close. That's checked against a record of 600 random bouts.
- What winds a man, for how long, and that the screen shows it.
- That each key held down can be beaten by a player whose timing varies from tap to tap. That covers each answer in the table above, and keys that are tapped five or more times a second, in a first bout and in one that's fought again. A player who takes 200 ms can afford one late brace. The tests start the hold at every tick up to the table's limit, with neither player having tapped before, and try a sample of the answers' timings.
- Turning the terminal's bytes into keys, including a tap while the other player floods the keyboard or holds Ctrl or Alt, and that mashing Esc around a tap either leaves the game paused or lets the tap count. That leaves out the garbled keys above.
- That the fall lasts 1.6 seconds, that Space works as soon as a wait is over, and that the screen offers Space, Q and the digits only while they work.
- That the marks, the headline, the prompt and "First to 3" go by the length that's in force, and that from 40 columns up the marks and the lines of text don't cover each other.
- That from 40 by 16 up, every headline is on the screen in its color, and covers no marks or other text.
- That the game keeps to the clock, and comes back paused from Ctrl-Z.
- That the replay is long enough to have the deciding blow, if there was one, and ends with the fall.
- The picture, the meters and the captions, and that they show the replay as it was seen. That includes that the straw is drawn where it is, the countdown, and that the text fits in 40 columns.

## The code
In src/, the rules are action (timing), breath, ring (the closing), wrestler (footing and balance), clash, bout and game (the match). stage draws the picture and scoreboard the text. app joins those to the keys and the clock, and main to the terminal. fairness has the proofs that swapping sides mirrors a whole match, and that a match is to three unless another length is chosen.
