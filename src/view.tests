// These tests run the view with no terminal.

type Screen { app: App, session: ui.Session }

fn Screen.new(columns: Int = 80, rows: Int = 24) -> Screen {
  var screen = Screen { app: App {}, session: ui.Session.new((columns, rows)) }
  _ = screen.frame()
  screen
}

fn Screen.frame(edit self) -> tui.Frame {
  @session.render((edit provider) => with ui.View = edit provider { show(edit @app) })
}

fn Screen.press(edit self, typed: Str) {
  @session.send_keys(typed, uses_alt: false)
  _ = @frame()
}

// Lets time pass, as on a terminal that shows ten frames a second.
fn Screen.wait(edit self, time: Duration) {
  for _ in 0..time.ms() / 100 {
    @session.advance(100ms)
    _ = @frame()
  }
}

// The opening charge is over, and both wrestlers are free.
fn squared_up() -> Screen {
  var screen = Screen.new()
  screen.press(" ")
  screen.wait(2500ms)
  screen
}

test "one player's mashing doesn't hide the other's tap" {
  var screen = squared_up()
  screen.press("w".repeat(50) + "k" + "wasd".repeat(10))
  expect screen.app.game.bout.blue.action.stance == :windup(:pull)
  expect screen.app.game.bout.red.action.stance == :windup(:shove)
  expect screen.app.game.bout.red.action.queued == :sidestep
}

test "a key that's been held makes one more move at most" {
  var screen = squared_up()
  for _ in 0..10 {
    screen.press("aaa")
    screen.wait(100ms)
  }

  screen.wait(1200ms)
  expect screen.app.game.bout.red.action.stance is :ready
}

test "a stall doesn't play the bout out unseen" {
  var screen = squared_up()
  screen.press("w")
  screen.session.advance(10s)
  _ = screen.frame()
  expect screen.app.game.bout.red.action.stance == :windup(:shove)
}

test "a stray Q doesn't end a bout, but it quits from a pause" {
  var screen = squared_up()
  screen.press("q")
  expect not screen.session.has_quit()
  screen.press("\x1bq")
  expect screen.session.has_quit()
}

test "a screen of any size can be drawn" (columns: u8, rows: u8) {
  var screen = Screen.new(Int(columns), Int(rows))
  expect screen.frame().columns == Int(columns)
}

fn Screen.shows(edit self, text: Str) -> Bool { @frame().text().contains(text) }

test "the first screen has both players' keys" {
  var screen = Screen.new()
  expect screen.shows("W shove  S pull  A brace  D sidestep")
  expect screen.shows("L sidestep  J brace  K pull  I shove")
  expect screen.shows("Space: start")
}

test "the screen shows a queued move" {
  var screen = squared_up()
  screen.press("w")
  screen.wait(500ms)
  screen.press("s")
  expect screen.shows("recovering next pull")
}

test "a bout is won, explained and replayed" {
  var screen = squared_up()
  for _ in 0..45 {
    screen.press("\x1b[A")
    screen.wait(100ms)
  }

  expect screen.shows("Red takes a shove and") and screen.shows("○ ○ ●  BLUE")
  screen.wait(2s)
  expect screen.shows("Slow replay")
  screen.wait(6s)
  expect screen.shows("Space: next bout")
}
