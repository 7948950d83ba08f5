// Space waits until a result has been seen, and the screen offers a key only while it works.
import random
import ./action { tick }
import ./commentary { prompt }
import ./game { Game }
import ./screen { Screen, length_row, play_at_random }
import ./side { Side }

// The last replay has run to its end, and this player has just been named champion.
fn crowned(side: Side = :red) -> Screen {
  var screen = Screen.new()
  screen.win(side, 3)
  screen.wait_for(:score)
  screen
}

// The waits

test "a held Space leaves the fall its whole time, and the score half a second" {
  var screen = Screen.new()
  screen.win(:red)
  expect screen.time_until(:score, holding: " ") == 1600ms
  expect screen.time_until(:crouch, holding: " ") == 500ms
  expect screen.app.game.scene is :crouch and screen.app.game.wins == game.Wins { red: 1 }
}

test "Space starts a new match only once the champion has been up for two seconds" {
  var screen = crowned()
  screen.wait(1900ms)
  screen.press(" ")
  expect screen.shows("RED  ● ● ●") and not screen.shows("Space")
  screen.wait(100ms)
  expect screen.shows("Space: new match")

  // The early Space isn't kept for later.
  screen.wait(each(100ms, 10s))
  expect screen.shows("RED  ● ● ●")
  screen.press(" ")
  expect screen.app.game.scene is :crouch and screen.app.game.wins == game.Wins {}
}

test "Space ends a pause over the champion at once, and the pause doesn't count toward his time" {
  var screen = crowned()
  screen.wait(1s)
  screen.app.press(:escape)
  screen.wait(5s)
  screen.press(" ")
  expect not screen.app.game.is_paused() and screen.shows("RED  ● ● ●")
  expect screen.time_until(:crouch, holding: " ") == 1s
}

// The offers

test "the top line offers Space exactly while it does something" (seed: u64) {
  var rng = random.new(seed), state = Game.new(), has_seen_champion = false
  while not has_seen_champion or state.champion() is not none {
    var pressed = copy state
    pressed.proceed()
    works = pressed.scene != state.scene or pressed.is_paused() != state.is_paused()
    expect prompt(state).contains("Space") == works

    has_seen_champion = has_seen_champion or state.champion() is not none
    if rng.below(200) == 0 { state.pause() }
    if rng.below(40) == 0 { state.proceed() }
    state.tap(:red, :shove)
    state.tick()
  }
}

test "the digits aren't offered over a new champion or in a pause" {
  side = each(Side.all)
  var screen = crowned(side)
  screen.wait(1s)
  screen.press("5")
  expect screen.row(length_row) == "First to 3" and screen.announces(side, "CHAMPION")
  screen.wait(980ms)
  expect screen.row(length_row) == "First to 3" and not screen.shows("Space")
  screen.wait(tick)
  expect screen.row(length_row) == "First to 3 (keys 1-5)" and screen.shows("Space: new match")

  screen.app.press(:escape)
  expect screen.row(length_row) == "First to 3"
  screen.press(" 5")
  expect screen.row(length_row) == "First to 5 (keys 1-5)"
  expect screen.shows_marks(side, "●●●○○", "○○○○○")
}

test "the screen offers Space, Q and the digits just while they work" (seed: u64) {
  play_at_random(seed, (screen, _) => {
    // Four rows leave out the picture, which is slow to draw.
    (app, text) = (screen.app, screen.text((80, 4)))
    does_space_work = screen.if_pressed(' ') != app
    expect text.contains("Space") == does_space_work
    expect text.contains("Q: quit") == screen.if_pressed('q').has_quit

    // Some digits work while Space has to wait, but they're offered only when all are sure to.
    if text.contains("1-5") {
      for length in 1..=5 {
        expect screen.if_pressed(Char(u8('0' + length))).game.wins_needed == length
      }
    }

    if app.game.scene is :title | :score {
      offer = if does_space_work and not app.game.is_paused() { " (keys 1-5)" } else { "" }
      expect text.lines()[2].trim() == "First to {app.game.wins_needed}{offer}"
    }
  })
}
