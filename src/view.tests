// These tests run the view with no terminal.

type Screen { app: App, session: ui.Session }

fn Screen.new(columns: Int = 80, rows: Int = 24) -> Screen {
  var screen = Screen { app: App {}, session: ui.Session.new((columns, rows)) }
  _ = screen.frame()
  screen
}

fn Screen.frame(edit self) -> tui.Frame {
  @session.render((edit provider) => with ui.View = edit provider { show(edit @app) })
}

fn Screen.press(edit self, typed: Str) {
  @session.send_keys(typed, uses_alt: false)
  _ = @frame()
}

// Lets time pass, as on a terminal that shows ten frames a second.
fn Screen.wait(edit self, time: Duration) {
  for _ in 0..time.ms() / 100 {
    @session.advance(100ms)
    _ = @frame()
  }
}

// The opening charge is over, and both wrestlers are free.
fn squared_up() -> Screen {
  var screen = Screen.new()
  screen.press(" ")
  screen.wait(2500ms)
  screen
}

test "one player's mashing doesn't hide the other's tap" {
  var screen = squared_up()
  screen.press("w".repeat(50) + "k" + "wasd".repeat(10))
  expect screen.app.game.bout.blue.action.stance == :windup(:pull)
  expect screen.app.game.bout.red.action.stance == :windup(:shove)
  expect screen.app.game.bout.red.action.queued == :sidestep
}

test "a key that's been held makes one more move at most" {
  var screen = squared_up()
  for _ in 0..10 {
    screen.press("aaa")
    screen.wait(100ms)
  }

  screen.wait(1200ms)
  expect screen.app.game.bout.red.action.stance is :ready
}

test "a stall doesn't play the bout out unseen" {
  var screen = squared_up()
  screen.press("w")
  screen.session.advance(10s)
  _ = screen.frame()
  expect screen.app.game.bout.red.action.stance == :windup(:shove)
}

test "a stray Q doesn't end a bout, but it quits from a pause" {
  var screen = squared_up()
  screen.press("q")
  expect not screen.session.has_quit()
  screen.press("\x1bq")
  expect screen.session.has_quit()
}

test "a screen of any size can be drawn" (columns: u8, rows: u8) {
  var screen = Screen.new(Int(columns), Int(rows))
  expect screen.frame().columns == Int(columns)
}
