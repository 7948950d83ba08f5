import random
import ./action { Move }
import ./bout { random_taps, squared_up }
import ./clash
import ./screen { Screen, fighting }
import ./stage

// Headlines

test "a match's headlines name the winner of each bout, and then the champion" {
  var state = Game.new(), seen = List<Text>()
  for _ in 0..3000 {
    if headline(state) is some((text, _)) { seen.push_unique(text) }
    if state.scene.is_between_bouts() { state.proceed() }
    state.tap(:blue, :shove)
    state.tick()
  }

  expect seen == ["SUMO FOR TWO", "READY", "HAKKEYOI!", "BLUE WINS", "REPLAY", "BLUE CHAMPION"]
}

test "the referee's call is up for 560 ms, and is gone before the wrestlers are free" {
  expect headline(fighting(540ms).app.game) == ("HAKKEYOI!", none)

  state = fighting(560ms).app.game
  expect headline(state) is none and state.bout.red.action.is_helpless()
}

test "either winner is announced by his own name, and then offered a new match" {
  (winner, name) = each((Side.red, "RED"), (Side.blue, "BLUE"))
  var screen = Screen.new()
  for _ in 0..3 {
    screen.win(winner)
    expect headline(screen.app.game) == ("{name} WINS", winner)
    screen.wait_for(:score, holding: " ")
  }

  expect headline(screen.app.game) == ("{name} CHAMPION", winner)
  screen.wait(2s)
  expect prompt(screen.app.game).starts_with("Space: new match")
}

// The countdown

test "each number of the countdown is up for a second, and the last ends as the straw moves" {
  countdown = [3, 2, 1].flat_map(number => List.filled(50, "The ring closes in {number}"))
  expect List.filled_by(752, age => warning(Ring { age }))
    == List<Text>.filled(601, "") + countdown + ["The ring is closing!"]
}

// How a bout ended

// How this bout ends, with these taps at these times on its clock and no others.
fn ending_of(start: Bout, taps: [(Duration, Side, Move)]) -> Text {
  var bout = start
  while bout.verdict() is none {
    for (time, side, move) in taps {
      if time == action.tick * bout.ring.age { bout = bout.tapped(side, move) }
    }

    bout = bout.stepped()
  }

  ending(bout)
}

test "the caption says how the bout was lost" {
  (position, lean, answer, expected) = each<(Int, Int, Move, Str)>(
    (900, 400, :sidestep, "Red shoves into a sidestep and goes over the straw."),
    (-900, 850, :sidestep, "Red shoves into a sidestep and falls on his face."),
    (-450, -970, :brace, "Red bounces off a brace and lands on his back."),
    (-450, 600, :pull, "Red is pulled off balance and falls on his face."),
    (1300, 0, :shove, "Blue takes a shove and goes over the straw."),
  )

  expect ending_of(squared_up(position, lean), [(0s, :red, :shove), (160ms, :blue, answer)])
    == expected
}

test "the caption says when a man brought it on himself" {
  overreached = Wrestler { lean: 1000, forward_blow: :made(:missed_shove) }
  expect ending(Bout { blue: overreached }) == "Blue overreaches and falls on his face."
  backed_out = Wrestler { position: -2300, backward_blow: :made(:pull(220)) }
  expect ending(Bout { red: backed_out }) == "Red pulls once too often and goes over the straw."
}

test "the caption doesn't blame a late blow that went the other way" {
  expect ending_of(squared_up(red_lean: 850), [(0s, :blue, :pull), (20ms, :red, :pull)])
    == "Red is pulled off balance and falls on his face."
  expect ending_of(squared_up(-2200), [(0s, :red, :pull), (40ms, :blue, :pull)])
    == "Red pulls once too often and goes over the straw."
  expect ending_of(squared_up(red_lean: -950), [(0s, :blue, :shove), (60ms, :red, :shove)])
    == "Red takes a shove and lands on his back."
}

// The blows that have just reached this man, his own first. Each has its words, and 1 if it sends
// him toward his opponent or -1 if it sends him away.
fn blows_on(before: Bout, now: Bout, side: Side) -> List<(Text, Int)> {
  var blows = List<(Text, Int)>()
  (man, other) = (now.wrestler(side), now.wrestler(side.other()))
  match (before.wrestler(side).action.stance, man.action.stance) {
    (:windup(:shove), :active(_)) => blows.push(("overreaches", 1))
    (:windup(:shove), :stumble) => blows.push(("shoves into a sidestep", 1))
    (:windup(:shove), :rebound) => blows.push(("bounces off a brace", -1))
    (:windup(:pull), :active(_)) => blows.push(("pulls once too often", -1))
    else => {}
  }

  match (before.wrestler(side.other()).action.stance, other.action.stance) {
    (:windup(:shove), :stumble) => blows.push(("loses his footing", 1))
    (:windup(:shove), :rebound) => blows.push(("loses his footing", -1))
    _ if clash.strike(other, man) is some(:shove(_)) => blows.push(("takes a shove", -1))
    _ if clash.strike(other, man) is some(:pull(_)) => blows.push(("is pulled off balance", 1))
    else => {}
  }

  blows
}

test "the caption names the last blow that sent the loser the way he went, or the ring" (
  seed: u64,
) {
  start = Bout { ring: Ring { is_refought: each(false, true) } }
  var rng = random.new(seed)
  for _ in 0..50 {
    // Each man's latest blow toward each end of the screen, where 1 is the right.
    var bout = start, before = start, latest = Map<(Side, Int), Text>()
    while bout.verdict() is none {
      for (side, move) in random_taps(edit rng, 15) { bout = bout.tapped(side, move) }

      next = bout.stepped()
      for side in Side.all {
        for (words, way) in blows_on(bout, next, side) {
          latest[(side, way * stage.heading(next, side))] = words
        }
      }

      before = bout
      bout = next
    }

    some(:won(winner)) = bout.verdict() else continue
    (loser, man) = (winner.other(), bout.wrestler(winner.other()))
    if man.is_out(bout.ring) and man.position.abs() <= before.wrestler(loser).position.abs() {
      expect ending(bout) == "{loser.title} is caught by the closing ring."
      continue
    }

    way = (if man.is_out(bout.ring) { man.position } else { man.lean }).sign()
      * stage.heading(bout, loser)
    expect latest.get((loser, way)) is some(words)
      and ending(bout).starts_with("{loser.title} {words} and")
  }
}

test "the ring catches a man who stands still, and not one who's still sliding from a shove" {
  (loser, winner) = each((Side.red, Side.blue), (:blue, :red))
  caught = "{loser.title} is caught by the closing ring."
  expect ending_of(Bout {}, [(2s, winner, :shove)]) == caught
  expect ending_of(Bout {}, [(2s, loser, :shove), (2.1s, winner, :sidestep)]) == caught
  expect ending_of(Bout {}, [(21s, winner, :shove)])
    == "{loser.title} takes a shove and goes over the straw."
  expect ending_of(Bout {}, []) == "They went together, so nobody scores."
}

test "every way to lose has a caption that fits in 40 columns" (blow: Blow?) {
  (position, lean) = each((2300, 0), (-2300, 0), (0, 1000), (0, -1000))
  bout = Bout { blue: Wrestler { position, lean, forward_blow: blow, backward_blow: blow } }
  short = ending(bout, is_short: true)
  expect short.size <= 40 and short.ends_with(if lean == 0 { "and is out." } else { "and falls." })
}
