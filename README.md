# Sumo for Two

Quick sumo bouts for two friends at one keyboard. Go over the straw, fall or get caught by the closing ring, and you lose the bout. Three bouts win the match, unless you choose another length.

    stet build
    tmp/main

The ring fills the terminal, and looks best at 80 by 24 or larger, with 256 colors. Its text needs 40 columns.

| Move | Red | Blue | What it's for |
|-|-|-|-|
| Shove | W | I or ↑ | Drives him back, and beats a pull. Each one tips you further forward. |
| Pull | S | K or ↓ | Topples a man who's bracing or leaning in. It costs you ground. |
| Brace | A | J or ← | Bounces a shove off you. |
| Sidestep | D | L or → | Sends a shover stumbling past, and a hard shover a long way. It's slow to recover from. |

Space starts a bout or skips a replay. So that a result gets seen, it does nothing during the fall, or for the first half second of the score, or the first two seconds if there's a champion. Time in a pause doesn't count toward those, and Space always ends a pause. Esc pauses, and Q then quits. Ctrl-C quits at any time.

Only taps are needed: the wrestlers charge and close in by themselves. Watch the arm, which turns yellow before a shove and green before a pull. A tap at any point in a move goes next. Stand still to get your balance back.

A shove leaves you **winded** for 1.2 seconds, and the screen says so by your balance meter, as WINDED ×1, or W×1 where it's narrow. A shove that you start while you're winded has a windup of 500 ms in place of 320 ms, and winds you again. The mark counts the shoves that you string together like that, and the more there are, the further a sidestep sends you.

So holding a key loses to a friend who taps once for each windup, 200 to 340 ms after it starts:

| He holds | Answer with |
|-|-|
| Shove | Braces, or sidesteps |
| Pull | Shoves |
| Brace | Pulls |
| Sidestep | Pulls. With no room behind you, shove at every second windup instead. |

## The length of a match
On the title and score screens, either player can press **1 to 5** to set how many wins take the match. It's 3 at the start, and a choice lasts through later matches. Each player has a mark for each win that's needed. The keys do nothing anywhere else, or in a pause.

The score stands, so shortening a match can settle it, and lengthening one that's been won carries it on. If you both have enough wins, the leader is champion, and if you're level, the next win takes it. A digit that would make or unmake a champion is ignored for as long as Space is, and a champion who's made by one gets his own two seconds.

## The closing ring
After 15 seconds of fighting, **the ring closes in.** The line under it counts down the last three. The straw then comes in from 2,275 mm at 250 mm a second on both sides, and leaves dark ground behind it. It never pushes you, but you're out once it has passed your middle, so the man who's further from the centre has to attack. Nothing is left at 24.1 seconds, so every bout is over by then.

If you both go at the same tick, it's a dead heat. That bout is fought again with the whole ring, which starts closing after 5 seconds and is gone at 14.1. The crouch and pauses don't count.

## Keys that some terminals garble
A terminal without Kitty's keyboard protocol sends a few different keys as the same bytes:
- **Blue's I under Ctrl** is sent as Tab, so it's lost while anybody holds Ctrl. His ↑ still works. Tab isn't a shove, since that would let Red move Blue.
- **`[` or a capital O after Alt or Esc** starts an arrow. So it can take a capital A or D that comes next, or any letter or digit that arrives along with it. Ctrl-[ is Esc.
- **Digits under Ctrl** may not be sent as digits. Ctrl-2 is usually Space and Ctrl-3 Esc, and Ctrl-4 and Ctrl-5 are lost.
- **A key that arrives together with Esc** counts as that key with Alt. So on a slow terminal, a tap right behind Esc can cancel the pause.

## What's proved
These hold unless a number overflows, which is checked at run time. They start from a key that has been read, and stop at the bout that's handed over to be drawn.
- **Sides.** Over any number of matches and changes of length, swapping the players' taps gives the mirrored bouts, replays, score and champion. It doesn't matter which of the two players' taps comes first within a tick.
- **Keys.** During a bout, each key in the table, in either case, is a tap of that move for that player, and does nothing else. Apart from those and the terminal's Ctrl-C and Ctrl-Z, only Space, Esc and 1 to 5 touch the game. In a bout, Space and Esc only pause or resume it, and the digits do nothing. Q quits only from the title or a pause.
- **Taps.** A tap starts its own wrestler's move or becomes his one waiting move, and doesn't touch the other wrestler. A waiting move is kept until it starts, he taps again or the bout ends. It starts at the very tick when he's free, and only once.
- **Timing.** Every move has its whole windup, and leads to a whole recovery, or for a shove that's stopped, a rebound or a stumble that's at least as long. No tap or clash shortens or lengthens any of those. A shove's windup is the longer one just when he's winded, and that's settled when it starts.
- **Blows.** Nobody is jolted except at the tick when a shove or a pull completes its windup. Only a brace or a sidestep that's up at that tick stops a shove, and only a sidestep stops a pull. Otherwise a man in reach is driven back or dragged forward, and so one who's recovering always is. Stopping a shove uses the defence up, and a man who sidesteps one is neither driven back nor tipped by it. Two men chest to chest are in reach, and a man out of reach isn't touched. How hard a blow is, how a man's drag forward turns into ground, and what two blows at the same tick do, are only tested.
- **The closing.** Every bout starts with the whole ring, and the straw keeps to the times above, whatever is tapped. It starts early just after a dead heat in the same match, and stands still in a pause and from the verdict on. No fight lasts longer than 24.1 seconds' worth of ticks, or 14.1 if it's fought again. The straw doesn't move or tip two men who stand still, chest to chest.
- **The straw.** A man is out just when blows, his own moves or the closing ring leave his middle past where the straw now is, or no ring is left. Parting two bodies never puts a man out, and never saves one who's out. If the blows so far would leave him inside the straw, it doesn't use up the ground that he needs to stop in. Once the ring is closing, a man who gives ground is left 250 mm more than that behind him, and those 250 mm aren't room. Two men who overlap are parted if either has 20 cm of room, unless one is stumbling.
- **The verdict.** Every bout starts even, and ends at the first tick when somebody is out or down, and in no other way short of quitting. If only one is, the other gets one win. If both are, nobody scores. Nothing else changes the score until a match has been won. A player is champion just when he has the wins that are needed and more than the other, and the next bout then starts a new match.
- **The length.** On the title and score screens, unless they're paused, each of 1 to 5 sets that length, unless it would make or unmake a champion during one of the waits below. Otherwise it does nothing at all. It never changes the score or the bout, and nothing else changes the length. If none is ever chosen, the champion is the one player with three wins.
- **The result.** During the fall, the score's first half second and a champion's first two seconds, a key can do nothing to the game but pause or resume it, or on the score screen choose a length that neither makes nor unmakes a champion. One who's made by a digit has his two seconds from then. Time in a pause doesn't count.
- **The replay.** It goes through the last ticks of this bout and no other, in order, up to the verdict. Neither watching nor skipping it changes the bout or the score.

## What's only tested
- How far each clash moves and tips a man, and how two men share the ground when they're parted.
- That a shove goes by where the straw is at the tick when it lands.
- That until the straw moves, a bout goes as it did before the ring could close. That's checked against a record of 600 random bouts.
- What winds a man, for how long, and that the screen shows it.
- That each key held down can be beaten by a player whose timing varies from tap to tap. That covers each answer in the table above, and keys that are tapped five or more times a second, in a first bout and in one that's fought again. A player who takes 200 ms can afford one late brace.
- Turning the terminal's bytes into keys, including a tap while the other player floods the keyboard or holds Ctrl or Alt. That leaves out the garbled keys above.
- That the fall lasts 1.6 seconds, that Space works as soon as a wait is over, and that the prompt offers it just while it works.
- That the marks, the headline, the prompt and "First to 3 (keys 1-5)" go by the length that's in force, and that from 40 columns up the marks and the lines of text don't cover each other.
- That the game keeps to the clock, and comes back paused from Ctrl-Z.
- That the replay is long enough to have the deciding blow, if there was one, and ends with the fall.
- The picture, the meters and the captions, and that they show the replay as it was seen. That includes that the straw is drawn where it is, the countdown, and that the text fits in 40 columns.

## The code
In src/, the rules are action (timing), breath, ring (the closing), wrestler (footing and balance), clash, bout and game (the match). stage draws the picture and scoreboard the text. app joins those to the keys and the clock, and main to the terminal. fairness has the proofs that swapping sides mirrors a whole match, and that a match is to three unless another length is chosen.
