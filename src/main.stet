// sumo
//
// Runs the game on the terminal. This is a loop of its own and not term_ui's, which paints the
// screen after every key. In a large window, a fast key repeat could outrun that, and leave the
// other player's taps waiting in line. Here each frame takes all the keys that have arrived.
import cli
import io
import screen_io { ScreenIo }
import tasks
import terminal
import extra/tui { Display, Event }
import ./app { App }
import ./keyboard { Keyboard }

// Sumo for two players at one keyboard. The keys are shown on the screen.
data Options is cli.Cli {}

// How long the program has to finish after a signal such as SIGTERM.
const time_to_stop = 5s

// However long a frame took to draw, the keyboard gets this long before the next.
const least_listening = 5ms

type Ending = quit | interrupted

fn has_ctrl_key(events: [Event], letter: Char) -> Bool {
  events.any(event => event is :key(key, mods) and key == :char(letter) and mods.has_ctrl)
}

fn play(edit display: Display) -> Ending {
  start = Clock.monotonic()
  var app = App.new(), keyboard = Keyboard.new(start)
  while not tasks.is_canceled() {
    drawing = display.draw(app.frame(ScreenIo.size(), ScreenIo.palette()))
    if ScreenIo.draw(drawing) is not :done { display.invalidate() }

    if tasks.limit_waits(1ms, () => ScreenIo.wait_for_resize()) is :resized { display.invalidate() }

    deadline = max(start + app.next_tick(), Clock.monotonic() + least_listening)
    events = keyboard.events_until(deadline) else return :interrupted

    // Every key goes to the game, since it may be one player's tap while the other holds Ctrl.
    for event in events {
      if event is :key(key, _) { app.press(key) }
    }

    if has_ctrl_key(events, 'c') { return :interrupted }
    if app.has_quit { return :quit }
    if has_ctrl_key(events, 'l') { display.invalidate() }
    if has_ctrl_key(events, 'z') { suspend(edit app, edit keyboard, edit display) }
    app.catch_up(Clock.monotonic() - start)
  }

  :interrupted
}

// The game is left paused, so that it doesn't restart before the players are back at their keys.
// No key from before may end that pause, so call this after the frame's other keys.
fn suspend(edit app: App, edit keyboard: Keyboard, edit display: Display) {
  app.pause()
  keyboard.reset()
  ScreenIo.write(display.restore())
  _ = ScreenIo.suspend()
}

// Takes over the terminal, plays until the game ends, and then puts the terminal back.
fn run_on_screen() -> Ending {
  (ending, received) = terminal.full_screen(time_to_stop, screen => with ScreenIo = screen.io() {
    // Kitty's protocol, in a terminal that has it, gives exact keys: Ctrl-I isn't sent as Tab.
    modes = tui.Modes { palette: ScreenIo.palette(), narrow_box_chars: true, kitty_keyboard: true }
    var display = Display.new(modes)
    how = play(edit display)
    ScreenIo.write(display.restore())
    how
  })

  // If a signal stopped the program, it exits by that signal once main has returned.
  if received is some(signal) { Signals.exit_with_signal(signal) }
  ending
}

fn main() -> u8 {
  _ = cli.read<Options>("sumo") catch e { return cli.report(e) }
  ending = run_on_screen() catch e { return io.report(1, "sumo: can't use the terminal: {e}") }

  match ending {
    :quit => 0
    :interrupted => 130  // as a shell reports Ctrl-C
  }
}
