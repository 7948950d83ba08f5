// Turns the terminal's bytes into keys, so that one player's keys don't take the other's taps. Its
// tests are in main.tests, since they type at the whole program.
import screen_io { ScreenIo }
import tasks
import extra/tui { Event, InputParser }

const read_bytes = 65536

pub type Keyboard {
  parser: InputParser = InputParser.new(read_bytes),
  last_read: MonotonicTime,
  last_byte: u8 = 0,
}

pub fn Keyboard.new(now: MonotonicTime) -> Keyboard { Keyboard { last_read: now } }

// Drops any key that's only partly read, such as an Esc that's still waiting for its silence.
pub fn Keyboard.reset(edit self) { self = Keyboard { last_read: @last_read } }

// The events that arrive by this time, or none if no more will come.
pub fn Keyboard.events_until(edit self, deadline: MonotonicTime) -> List<Event>? {
  var events = List<Event>()
  while Clock.monotonic() < deadline {
    match tasks.limit_waits(deadline - Clock.monotonic(), () => ScreenIo.read(read_bytes)) {
      :bytes(typed) => {
        events += @events_in(typed)
        @last_read = Clock.monotonic()
      }
      :timed_out | :canceled => break
      :closed | :malformed => return none
    }
  }

  // Only a silence tells Esc from the start of an arrow key.
  if @parser.next_timeout() is some(wait) and Clock.monotonic() - @last_read >= wait {
    events += @flushed()
  }

  events
}

// The events that one read completes. A terminal sends a key's bytes together, so Esc and a letter
// in one read are that letter with Alt held, and in two reads they're two keys.
fn Keyboard.events_in(edit self, typed: [u8]) -> List<Event> {
  [first, ..] = typed else return []

  // A slow link can split a sequence, but what only looks like the start of one mustn't take a tap.
  earlier = if may_follow(@last_byte, first) { List<Event>() } else { @flushed() }
  @parser.push(typed)
  @last_byte = typed[typed.size - 1]
  earlier + @finished()
}

// Whether these two bytes can be neighbours in an arrow, an exact key or either end of a paste.
fn may_follow(earlier: u8, later: u8) -> Bool {
  match earlier {
    '\x1b' => later is '[' | 'O'
    '[' | 'O' | '0'..='9' | ';' | ':' => later is '0'..='9' | ';' | ':' | 'A'..='D' | 'u' | '~'
    else => false
  }
}

// Takes the bytes that are waiting for more as they are.
fn Keyboard.flushed(edit self) -> List<Event> {
  @parser.flush()
  @finished()
}

fn Keyboard.finished(edit self) -> List<Event> {
  var events = List<Event>()
  while @parser.next() is some(event) { events.push(event) }
  events
}
