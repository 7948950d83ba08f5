import ./bout { Bout }
import ./screen { Screen, fighting, key_for }

// Taps

test "one player's mashing doesn't hide the other's tap" {
  var screen = fighting()
  screen.press("w".repeat(50) + "k" + "wasd".repeat(10))
  expect screen.app.game.bout.blue.action.stance == :windup(:pull)
  expect screen.app.game.bout.red.action.stance == :windup(:shove)
  expect screen.app.game.bout.red.action.queued == :sidestep
}

test "a key that's been held makes one more move at most" {
  var screen = fighting()
  for _ in 0..10 {
    screen.press("aaa")
    screen.wait(100ms)
  }

  screen.wait(1200ms)
  expect screen.app.game.bout.red.action.stance is :ready
}

test "taps before the charge and during a pause are dropped" {
  var screen = Screen.new()
  screen.press(" ")
  screen.press(key_for(:red, :shove))
  screen.wait_for(:fight)
  screen.app.press(:escape)
  screen.press(key_for(:blue, :shove))
  screen.wait(tick)
  screen.press(" ")
  expect screen.app.game.scene is :fight
    and not screen.app.game.is_paused()
    and screen.app.game.bout == Bout {}
}

// The clock

test "a stall doesn't play the bout out unseen" {
  var screen = fighting()
  screen.press("w")
  screen.app.catch_up(screen.elapsed + 10s)
  expect screen.app.game.bout.red.action.stance == :windup(:shove)
}

test "the game keeps to the clock at any frame rate, and makes up a tenth of a second of a stall" {
  var screen = fighting()
  before = screen.app.game.age
  frame_time = each(4ms, 25ms, 100ms)
  for frame in 1..=1000 / frame_time.ms() {
    screen.app.catch_up(screen.elapsed + frame_time * frame)
  }

  expect screen.app.game.age == before + 50

  for _ in 0..2 { screen.app.catch_up(1m) }
  expect screen.app.game.age == before + 55 and screen.app.next_tick() == 1m + 20ms
}

// The screen

test "the first screen has both players' keys" {
  screen = Screen.new()
  expect screen.shows("W shove  S pull  A brace  D sidestep")
  expect screen.shows("L sidestep  J brace  K pull  I shove")
  expect screen.shows("Space: start")
}

test "the screen shows a queued move" {
  var screen = fighting()
  screen.press("w")
  screen.wait(500ms)
  screen.press("s")
  expect screen.shows("recovering next pull")
}

test "a narrow screen keeps both meters and both lists of keys" {
  text = fighting().text((44, 12))
  expect text.contains("├─────●─────┤                ├─────●─────┤")
  expect text.contains("W sh S pu A br D si    L si J br K pu I sh")
}

test "a screen of any size can be drawn, at any point in a bout" (
  columns: u8,
  rows: u8,
  tenths: u8,
) {
  var screen = fighting()
  for _ in 0..Int(tenths) / 2 {
    screen.press("w")
    screen.wait(100ms)
  }

  frame = screen.app.frame((Int(columns), Int(rows)), :ansi256)
  expect frame.columns == Int(columns) and frame.rows == Int(rows)
}
