// Esc pauses, and Q quits once a pause has lasted a second.
import extra/tui { Key }
import ./action { tick }
import ./keys
import ./screen { Screen, fighting, key_for, play_at_random }
import ./side { Side }

// The second bout, which this player lost the first of. His friend pauses while he's mashing, and
// he slips onto Q 200 ms later.
fn after_slip_onto_q(side: Side) -> Screen {
  var screen = Screen.new()
  screen.win(side.other())
  screen.start_bout(900ms)

  shove = Key.char(keys.letter(side, :shove))
  for key in [shove, shove, :escape, shove, :char('q')] {
    screen.wait(100ms)
    screen.app.press(key)
  }

  screen
}

test "a mashed Esc leaves the game paused until Space, and a tap then counts" {
  (side, presses) = (each(Side.all), each(150, 151))
  brace = key_for(side, :brace)
  var screen = fighting(3s)
  before = screen.app.game.bout
  for at in 0..presses {
    screen.app.press(:escape)
    if at == presses / 2 { screen.press(brace) }
    expect screen.app.game.is_paused() and screen.app.game.bout == before
    screen.wait(1s / 30)
  }

  screen.wait(500ms)
  screen.press(" ")
  expect not screen.app.game.is_paused() and screen.app.game.bout == before
  screen.wait(tick)
  expect Side.all.all(player => screen.app.game.bout.wrestler(player).action.stance is :ready)
  screen.press(brace)
  expect screen.app.game.bout.wrestler(side).action.stance == :windup(:brace)
}

test "a stray Q doesn't end a bout, but it quits from a pause" {
  var screen = fighting()
  screen.press("q")
  expect not screen.app.has_quit
  screen.app.press(:escape)
  screen.wait(1s)
  screen.press("q")
  expect screen.app.has_quit
}

test "a slip onto Q just after a pause does nothing, then or later" {
  side = each(Side.all)
  var screen = after_slip_onto_q(side)
  expect not screen.app.has_quit and screen.app.game.is_paused()
  expect screen.shows_marks(side, "○○○", "●○○")
  expect screen.shows("Space: go on") and not screen.shows("Q: quit")
  screen.wait(2s)
  expect not screen.app.has_quit and screen.shows("Space: go on   Q: quit")
  screen.press("q")
  expect screen.app.has_quit
}

test "each pause has its own second before Q works" {
  var screen = after_slip_onto_q(each(Side.all))
  screen.wait(2s)
  screen.press(" ")
  screen.app.press(:escape)
  screen.wait(980ms)
  screen.press("q")
  expect not screen.app.has_quit and not screen.shows("Q: quit")
  screen.wait(tick)
  screen.press("q")
  expect screen.app.has_quit
}

// Does what main does for Ctrl-Z, and comes back five seconds later.
fn Screen.suspend(edit self) {
  @app.pause()
  @elapsed += 5s
  @app.catch_up(@elapsed)
}

test "time away after Ctrl-Z doesn't count toward the second that Q waits" {
  var screen = fighting()
  screen.suspend()
  expect screen.shows("Space: go on") and not screen.shows("Q: quit")
  screen.wait(200ms)
  screen.press("q")
  expect not screen.app.has_quit and not screen.shows("Q: quit")
  screen.wait(1s)
  expect screen.shows("Q: quit") and screen.if_pressed('q').has_quit
}

test "Q quits straight after Ctrl-Z if the pause had already had its second" {
  var screen = fighting()
  screen.app.press(:escape)
  screen.wait(1020ms)
  screen.suspend()
  expect screen.if_pressed('q').has_quit
}

test "Q quits just from the title or a second into a pause, and otherwise leaves no trace" (
  seed: u64,
) {
  play_at_random(seed, (screen, paused_for) => {
    app = screen.app
    is_due = app.game.scene is :title or (paused_for is some(time) and time >= 1s)
    expect if is_due { screen.if_pressed('q').has_quit } else { screen.if_pressed('q') == app }
  })
}
