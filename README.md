# Sumo for Two

Quick sumo bouts for two friends at one keyboard. Step over the straw or fall, and you lose the bout. Three bouts win the match.

    stet build
    tmp/main

The ring fills the terminal, and looks best at 80 by 24 or larger, with 256 colors.

| Move | Red | Blue | What it's for |
|-|-|-|-|
| Shove | W | I or ↑ | Drives him back, and beats a pull. Each one tips you further forward. |
| Pull | S | K or ↓ | Topples a man who's bracing or leaning in. It costs you ground. |
| Brace | A | J or ← | Bounces a shove off you. |
| Sidestep | D | L or → | Sends a shover stumbling past, and a hard shover a long way. It's slow to recover from. |

Space starts a bout or skips a replay. Esc pauses, and Q then quits. Ctrl-C quits at any time.

Only taps are needed: the wrestlers charge and close in by themselves. Watch the arm, which turns yellow before a shove and green before a pull. A tap in the middle of a move goes next. Standing still is the quickest way to get your balance back.

## What's proved
These hold for the rules, unless a number overflows, which is checked at run time.
- Swapping the players' taps gives the mirrored bout and the mirrored result. It doesn't matter which of the two players' taps comes first within a tick.
- During a bout, a tap starts its own wrestler's move or becomes his one waiting move, and doesn't touch the other wrestler. A waiting move is kept until it starts or he taps again, starts as soon as he's free, and starts only once.
- A move takes effect only after its whole windup, and then leads to a recovery, a rebound or a stumble. No tap or clash cuts a windup or any of those three short.
- A bout ends at the first tick when somebody is out or down. If only one is, the other gets one win. If both are, nobody scores. Nothing else changes the score, until a match has been won.

## What's only tested
- What each clash does, and that each key held down can be beaten.
- Reading the keyboard, including a tap in the middle of the other player's flood of keys.
- That the replay shows the real end of the bout, with the deciding blow.
- The order of the scenes, the picture and the captions.

## The code
In src/, the rules are action (timing), wrestler (footing and balance), clash, bout and game (the match). stage draws the picture and scoreboard the text. app joins those to the keys and the clock, and main to the terminal.
