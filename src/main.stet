// sumo
//
// Runs the game on the terminal. This is a loop of its own and not term_ui's, which paints the
// screen after every key. In a large window, a fast key repeat could outrun that, and leave the
// other player's taps waiting in line. Here each frame takes all the keys that have arrived.
import cli
import io
import screen_io { ScreenIo }
import tasks
import terminal
import extra/tui { Display, Event, InputParser }
import ./app { App }

// Sumo for two players at one keyboard. The keys are shown on the screen.
data Options is cli.Cli {}

// How long the program has to finish after a signal such as SIGTERM.
const time_to_stop = 5s

const read_bytes = 65536

// However long a frame took to draw, the keyboard gets this long before the next.
const least_listening = 5ms

type Ending = quit | interrupted

type Keyboard {
  parser: InputParser = InputParser.new(read_bytes),
  last_read: MonotonicTime,
  last_byte: u8 = 0,
}

// The events that arrive by this time, or none if no more will come.
fn Keyboard.events_until(edit self, deadline: MonotonicTime) -> List<Event>? {
  var events = List<Event>()
  while Clock.monotonic() < deadline {
    match tasks.limit_waits(deadline - Clock.monotonic(), () => ScreenIo.read(read_bytes)) {
      :bytes(typed) => {
        events += @events_in(typed)
        @last_read = Clock.monotonic()
      }
      :timed_out | :canceled => break
      :closed | :malformed => return none
    }
  }

  // Only a silence tells Esc from the start of an arrow key.
  if @parser.next_timeout() is some(wait) and Clock.monotonic() - @last_read >= wait {
    events += @flushed()
  }

  events
}

// The events that one read completes. A terminal sends a key's bytes together, so Esc and a letter
// in one read are that letter with Alt held, and in two reads they're two keys.
fn Keyboard.events_in(edit self, typed: [u8]) -> List<Event> {
  [first, ..] = typed else return []

  // A slow link can split a sequence, but what only looks like the start of one mustn't take a tap.
  earlier = if may_follow(@last_byte, first) { List<Event>() } else { @flushed() }
  @parser.push(typed)
  @last_byte = typed[typed.size - 1]
  earlier + @finished()
}

// Whether these two bytes can be neighbours in an arrow, an exact key or either end of a paste.
fn may_follow(earlier: u8, later: u8) -> Bool {
  match earlier {
    '\x1b' => later is '[' | 'O'
    '[' | 'O' | '0'..='9' | ';' | ':' => later is '0'..='9' | ';' | ':' | 'A'..='D' | 'u' | '~'
    else => false
  }
}

// Takes the bytes that are waiting for more as they are.
fn Keyboard.flushed(edit self) -> List<Event> {
  @parser.flush()
  @finished()
}

fn Keyboard.finished(edit self) -> List<Event> {
  var events = List<Event>()
  while @parser.next() is some(event) { events.push(event) }
  events
}

fn has_ctrl_key(events: [Event], letter: Char) -> Bool {
  events.any(event => event is :key(key, mods) and key == :char(letter) and mods.has_ctrl)
}

fn play(edit display: Display) -> Ending {
  start = Clock.monotonic()
  var app = App.new(), keyboard = Keyboard { last_read: start }
  while not tasks.is_canceled() {
    drawing = display.draw(app.frame(ScreenIo.size(), ScreenIo.palette()))
    if ScreenIo.draw(drawing) is not :done { display.invalidate() }

    if tasks.limit_waits(1ms, () => ScreenIo.wait_for_resize()) is :resized { display.invalidate() }

    deadline = max(start + app.next_tick(), Clock.monotonic() + least_listening)
    events = keyboard.events_until(deadline) else return :interrupted

    // Every key goes to the game, since it may be one player's tap while the other holds Ctrl.
    for event in events {
      if event is :key(key, _) { app.press(key) }
    }

    if has_ctrl_key(events, 'c') { return :interrupted }
    if app.has_quit { return :quit }
    if has_ctrl_key(events, 'l') { display.invalidate() }
    if has_ctrl_key(events, 'z') { suspend(edit app, edit keyboard, edit display) }
    app.catch_up(Clock.monotonic() - start)
  }

  :interrupted
}

// The game is left paused, so that it doesn't restart before the players are back at their keys.
// No key from before may end that pause, so call this after the frame's other keys. It drops an Esc
// that's still waiting for its silence.
fn suspend(edit app: App, edit keyboard: Keyboard, edit display: Display) {
  app.pause()
  keyboard = Keyboard { last_read: keyboard.last_read }
  ScreenIo.write(display.restore())
  _ = ScreenIo.suspend()
}

// Takes over the terminal, plays until the game ends, and then puts the terminal back.
fn run_on_screen() -> Ending {
  (ending, received) = terminal.full_screen(time_to_stop, screen => with ScreenIo = screen.io() {
    // Kitty's protocol, in a terminal that has it, gives exact keys: Ctrl-I isn't sent as Tab.
    modes = tui.Modes { palette: ScreenIo.palette(), narrow_box_chars: true, kitty_keyboard: true }
    var display = Display.new(modes)
    how = play(edit display)
    ScreenIo.write(display.restore())
    how
  })

  // If a signal stopped the program, it exits by that signal once main has returned.
  if received is some(signal) { Signals.exit_with_signal(signal) }
  ending
}

fn main() -> u8 {
  _ = cli.read<Options>("sumo") catch e { return cli.report(e) }
  ending = run_on_screen() catch e { return io.report(1, "sumo: can't use the terminal: {e}") }

  match ending {
    :quit => 0
    :interrupted => 130  // as a shell reports Ctrl-C
  }
}
