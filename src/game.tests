import random
import ./action { tick }
import ./bout { random_taps }
import ./clash
import ./commentary
import ./screen { Screen, caption_row, fighting, key_for, length_row }

// Fights the next bout with random taps, and returns it as it was after each tick.
fn Screen.fight_at_random(edit self, seed: u64) -> List<Bout> {
  var rng = random.new(seed), seen = List<Bout>()
  @start_bout()
  while @app.game.scene is :fight {
    for (side, move) in random_taps(edit rng, 30) { @press(key_for(side, move)) }
    @wait(tick)
    seen.push(@app.game.bout)
  }

  seen
}

fn has_strike(bout: Bout) -> Bool {
  clash.strike(bout.red, bout.blue) is not none or clash.strike(bout.blue, bout.red) is not none
}

// The picture down to where the large letters begin, and the row of meters.
fn Screen.wrestlers(self) -> Text {
  text = @text()
  rows = text.lines()
  rows[1..17].join("\n") + rows[22]
}

// The scenes and the score

test "a bout goes from the crouch to the replay, and then waits" {
  var screen = Screen.new()
  screen.win(:red)
  expect screen.app.game.scene is :finish and screen.app.game.wins == Wins { red: 1 }
  screen.wait_for(:replay)
  screen.wait_for(:score)
  screen.wait(20s)
  expect screen.app.game.scene is :score and screen.app.game.wins == Wins { red: 1 }
}

test "a bout is won, explained and replayed" {
  var screen = fighting()
  for _ in 0..45 {
    screen.app.press(:up)
    screen.wait(100ms)
  }

  expect screen.shows("Red takes a shove and") and screen.shows("○ ○ ●  BLUE")
  screen.wait(2s)
  expect screen.shows("Slow replay")
  screen.wait(6s)
  expect screen.shows("Space: next bout")
}

test "README.md's example: Red takes a match to 1 by holding W" {
  var screen = Screen.new()
  screen.press("1 ")
  screen.wait_for(:fight)
  expect 3.5s <= screen.time_until(:finish, holding: "w") <= 4.5s
  expect screen.row(caption_row) == "Blue takes a shove and goes over the straw."
  screen.wait_for(:replay)
  screen.wait_for(:score)
  expect screen.announces(:red, "CHAMPION")
  screen.wait(1980ms)
  expect not screen.shows("Space")
  screen.wait(tick)
  expect screen.shows("Space: new match")
}

test "Space is no escape from a bout" {
  var screen = Screen.new()
  screen.press(" ")
  for _ in 0..1000 {
    if screen.app.game.scene is :crouch | :fight { screen.press(" ") }
    screen.press(key_for(:red, :shove))
    screen.wait(tick)
  }

  expect screen.app.game.scene is :score and screen.app.game.wins == Wins { red: 1 }
}

test "a dead heat is announced as one, and is fought again" {
  var screen = fighting(0s)

  // Both lean into a brace, and then pull each other down.
  for ticks in 0..1000 {
    screen.press(if ticks < 50 { "aj" } else { "sk" })
    screen.wait(tick)
  }

  expect screen.app.game.bout.verdict() == :dead_heat
  expect commentary.headline(screen.app.game) is some(("DEAD HEAT", none))
  expect commentary.caption(screen.app.game, 80) == "They went together, so nobody scores."
  expect commentary.prompt(screen.app.game) == "Space: fight it again"

  screen.press(" ")
  expect screen.app.game.scene is :crouch and screen.app.game.wins == Wins {}
  expect screen.app.game.bout == Bout { ring: Ring { is_refought: true } }
}

test "three wins take the match, and the next starts from nothing" {
  var screen = Screen.new()
  for winner in [Side.blue, :red, :blue, :red, :blue] {
    expect screen.app.game.champion() is none
    screen.win(winner)
    screen.wait_for(:score, holding: " ")
  }

  expect screen.app.game.champion() == :blue and screen.app.game.wins == Wins { red: 2, blue: 3 }
  screen.wait_for(:crouch, holding: " ")
  expect screen.app.game.wins == Wins {}
}

// The replay

test "the replay is the end of the bout, at a third of the speed" (seed: u64, is_rematch: Bool) {
  var screen = Screen.new(), replayed = List<Bout>()
  if is_rematch {
    screen.win(:red)
    screen.wait_for(:score)
  }

  seen = screen.fight_at_random(seed)
  screen.wait_for(:replay)
  while screen.app.game.scene is :replay {
    replayed.push(screen.app.game.shot().bout)
    screen.wait(tick)
  }

  expected = seen.last_items(75) + List.filled(20, screen.app.game.bout)
  expect replayed == expected.flat_map(bout => List.filled(3, bout))
}

test "the replay draws what the players saw, however they go on mashing" {
  var screen = fighting(), seen = List<Text>()
  while screen.app.game.scene is :fight {
    screen.press("w")
    screen.wait(tick)
    seen.push(screen.wrestlers())
  }

  screen.wait_for(:replay)

  // The very last tick was first shown without its meters, since the bout was over.
  for expected in seen.last_items(75)[..74] {
    expect screen.wrestlers() == expected
    screen.press("wasdijkl")
    screen.wait(tick * 3)
  }
}

test "a pause holds the replay still, and Space then resumes it and doesn't skip it" {
  var screen = Screen.new()
  screen.win(:red)
  screen.wait_for(:replay)
  screen.wait(1s)
  screen.app.press(:escape)
  paused = screen.wrestlers()
  for _ in 0..5 {
    screen.press("wi1")
    screen.wait(1s)
    expect screen.wrestlers() == paused
  }

  screen.press(" ")
  expect screen.time_until(:score) == 4.7s
  expect screen.shows_marks(:red, "●○○", "○○○") and screen.row(length_row) == "First to 3"
}

test "the replay ends with the loser's fall" {
  var screen = Screen.new(), tumbles = List<Int>()
  screen.win(:red)
  screen.wait_for(:replay)
  while screen.app.game.scene is :replay {
    tumbles.push(screen.app.game.shot().tumble)
    screen.wait(tick)
  }

  expect tumbles == List.filled(75 * 3, 0) + List.filled_by(20 * 3, at => at / 3)
}

// Real bouts outlast the tape, so this one is cut short by starting Red off his feet.
test "the replay of a very short bout has nothing of the bout before" {
  var screen = Screen.new()
  screen.win(:red)
  screen.start_bout()

  var game = screen.app.game
  game.bout.red.sway = 3000
  opening = game.bout.stepped()
  while game.scene is :fight | :finish { game.tick() }
  expect game.scene is :replay and game.shot().bout == opening
}

test "the replay has the deciding blow, with its windup" (seed: u64) {
  var screen = Screen.new()
  seen = screen.fight_at_random(seed)

  // No blow decides a bout that's lost only because the straw came past.
  (before, end) = (seen[seen.size - 2], screen.app.game.bout)
  is_decided_by_blow = Side.all.any(side => {
    man = end.wrestler(side)
    man.has_fallen()
      or (man.is_out(end.ring) and man.position.abs() > before.wrestler(side).position.abs())
  })

  if end.ring.is_closing() and not is_decided_by_blow { return }

  // A shove that's blocked or dodged has already become a rebound or a stumble.
  last_blow = screen.app.game.tape.find_last_where(bout => {
    has_strike(bout) or [bout.red, bout.blue].any(man => {
      man.action.age == 0 and man.action.stance is :rebound | :stumble
    })
  })

  expect last_blow is some(at) and at >= Move.shove.windup
}
