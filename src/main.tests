// These tests run the real main on a fake terminal. Time is simulated, so waiting takes no time.
import sockets { FakeSignals }
import system { FakeEnv, FakeLog, FakeStdin, FakeStdout }
import unix { FakeTerminal }
import ./action { Move }
import ./keys
import ./side { Side }

with Env = FakeEnv.new(),
  Log = FakeLog.new(),
  Signals = FakeSignals.new(),
  Stdin = FakeStdin { input: [], stays_open: true },
  Stdout, Console = FakeStdout.new(),
  Terminal = FakeTerminal.new()

// What the terminal showed just before the program left its screen for good. Ctrl-Z leaves it too.
fn last_screen() -> Text {
  output = Stdout.out.utf8_lossy()
  visits = output.split_text("\x1b[?1049l").list()
  var pane = tui.Pane.new(80, 24, 0)
  _ = pane.push(visits[visits.size - 2].bytes)
  pane.frame(0).text()
}

// Types these 5 ms apart during the opening charge, when a move has to wait, and returns the
// screen.
fn screen_after(strokes: [Text]) -> Text {
  run_as_written()
  Stdin.after(100ms, " ")
  for at, stroke in strokes { Stdin.after(1740ms + 5ms * at, stroke) }
  Stdin.after(1880ms, "\x03")
  expect main() == 130
  last_screen()
}

// Runs the program, and returns what it wrote up to the first of these times, from then up to the
// second, and so on.
fn output_until(times: [Duration]) -> List<List<u8>> {
  run_as_written()
  Stdin.after(times[times.size - 1] + 100ms, "\x03")
  start = Clock.monotonic()
  (exit_code, pieces) = tasks.all(
    () => main(),
    () => {
      var pieces = List<List<u8>>()
      for time in times {
        _ = tasks.sleep(start + time - Clock.monotonic())
        pieces.push(copy Stdout.out[pieces.sum(piece => piece.size)..])
      }

      pieces
    },
  )

  expect exit_code == 130
  pieces
}

// Starting and stopping

test "q quits, and the terminal is put back" {
  // If the q were lost, the program would rightly keep running.
  run_as_written()
  Stdin.after(1s, "w")
  Stdin.after(2s, "q")
  expect main() == 0 and Terminal.mode is :normal
  expect Stdout.out.contains("RED")
}

test "Ctrl-C isn't a success" {
  run_as_written()
  Stdin.after(1s, each("\x03", "\x1b\x03", "\x1b[99;5u"))
  expect main() == 130
}

test "the terminal is put back after SIGTERM" {
  run_as_written()  // If the signal were lost, the program would rightly keep running.
  Signals.after(1s, :term)
  _ = main()
  expect Terminal.mode is :normal and Signals.exit_signal == :term
}

test "it says so if there's no terminal" {
  Terminal.attached = false
  expect main() == 1 and Log.lines.any(line => line.contains("can't use the terminal"))
}

test "the end of the input ends the game" {
  run_as_written()
  Stdin.stays_open = false
  expect main() == 130 and Terminal.mode is :normal
}

// Turning bytes into keys

test "a tap in the middle of the other player's flood of keys is acted on at once" {
  run_as_written()
  Stdin.after(100ms, " ")
  Stdin.after(3s, "a".repeat(2000) + each("k", "\x1b[B") + "a".repeat(2000))
  Stdin.after(3320ms, "\x03")
  expect main() == 130
  expect last_screen().contains("BRACED     next brace") and last_screen().contains("PULL!")
}

test "each arrow is one move for Blue, however the terminal sends it" {
  run_as_written()
  (last_byte, move) = each(("A", "shove"), ("B", "pull"), ("D", "brace"), ("C", "sidestep"))
  (front, rest) =
    each(("x", "\x1b["), ("x", "\x1bO"), ("x", "\x1b[1;2"), ("\x1b", "["), ("\x1b[", ""))
  Stdin.after(100ms, " ")

  // This is during the charge, so the move waits. If an arrow fell apart, its A or D would be
  // Red's.
  Stdin.after(1740ms, front)
  Stdin.after(1770ms, rest + last_byte)
  Stdin.after(1840ms, "\x03")
  expect main() == 130
  expect last_screen().contains("next {move} charging") and last_screen().count("next") == 1
}

test "Blue's letters count while Red holds Ctrl" {
  (stroke, move) = each(("\x0c", "sidestep"), ("\n", "brace"), ("\x0b", "pull"))
  expect screen_after([stroke]).contains("next {move} charging")
}

// In this mode, a terminal sends Ctrl-I as a sequence of its own, and not as Tab.
const request_for_exact_keys = "\x1b[=5;1u"
const end_of_exact_keys = "\x1b[=0;1u"

test "Ctrl-I is Blue's shove, in a terminal that can tell it from Tab" {
  expect screen_after(["\x1b[105;5u", "\t"]).contains("next shove charging")
  expect Stdout.out.cut_bytes(request_for_exact_keys).1 is some(later)
    and later.contains(end_of_exact_keys)
}

test "Tab is nobody's move" {
  screen = screen_after(["\t"])
  expect screen.contains("charging") and not screen.contains("next")
}

test "a tap counts while the other player holds Alt, and doesn't pause" {
  screen = screen_after(["\x1bi"])
  expect screen.contains("next shove charging") and screen.contains("Esc: pause")
}

test "Alt-Q doesn't quit a bout" { expect screen_after(["\x1bq"]).contains("Esc: pause") }

test "a key that a slow link splits is still one tap" {
  stroke = each("\x1b[A", "\x1bOA", "\x1b[1;5A", "\x1b[105:73;6u")
  at = each(1..stroke.size)
  screen = screen_after([stroke[..at], stroke[at..]])
  expect screen.contains("next shove charging") and screen.count("next") == 1
}

test "a paste is no tap, and doesn't take the next one, wherever it's split" {
  paste = "\x1b[200~w\x1b[201~"
  at = each(1..paste.size)
  screen = screen_after([paste[..at], paste[at..], "i"])
  expect screen.contains("next shove charging") and screen.count("next") == 1
}

test "keys that look like the start of a sequence don't take the next tap" {
  (first, second) =
    each(("x", "\x1b["), ("x", "\x1bO"), ("\x1b]", "1"), ("\x1b[", "M"), ("\x1b]", "["))
  expect screen_after([first, second, "w"]).contains("charging   next shove")
}

test "a digit chooses the length, and those inside another key's bytes don't" {
  run_as_written()
  Stdin.after(100ms, each("4", "\x1b4", "\x1b[52;5u"))
  other_key = each("\x1b[1;5A", "\x1b[105;5u", "\x1b[15~")
  at = each(1..other_key.size)
  Stdin.after(300ms, other_key[..at])
  Stdin.after(330ms, other_key[at..])
  Stdin.after(500ms, "\x03")
  expect main() == 130 and last_screen().contains("First to 4 (keys 1-5)")
}

table Held     | has_ctrl: Bool | has_alt: Bool {
  nothing      | false          | false
  ctrl         | true           | false
  alt          | false          | true
  ctrl_and_alt | true           | true
}

// What a terminal sends for a key. An exact one has granted the request for exact keys.
fn encoded(key: Char, held: Held, is_exact: Bool) -> Text {
  if held is :nothing { return "{key}" }
  if is_exact {
    mods = 1 + (if held.has_alt { 2 } else { 0 }) + (if held.has_ctrl { 4 } else { 0 })
    return "\x1b[{Int(key.lower_ascii())};{mods}u"
  }

  has_control_code = held.has_ctrl and key.lower_ascii() is 'a'..='z'
  sent = if has_control_code { Char(u8(Int(key) % 32)) } else { key }
  if held.has_alt { "\x1b{sent}" } else { "{sent}" }
}

// The characters that can open or go on a terminal's sequence are drawn more often than the rest.
const openers = "[O]P_1M"

type Opener = Size where it < openers.size
type Printable = u8 where ' ' <= it <= '~'
type FriendsKey = own(Move) | opener(Opener) | any(Printable)
type Mashing = List<(FriendsKey, Held)> where it.size <= 10

// What the terminal sends as this player mashes. He keeps off the other's letters, and off Ctrl-C
// and Ctrl-Z.
fn mashed(friend: Side, mashing: Mashing, is_exact: Bool) -> List<Text> {
  var strokes = List<Text>()
  for (key, held) in mashing {
    typed = match key {
      :own(move) => keys.letter(friend, move).lower_ascii()
      :opener(at) => Char(openers[at])
      :any(byte) => Char(byte)
    }

    if keys.tap_for(:char(typed)) is some(tap) and tap.side != friend { continue }
    if held.has_ctrl and typed.lower_ascii() is 'c' | 'z' { continue }
    stroke = encoded(typed, held, is_exact)
    if not spells_a_key(strokes, stroke) { strokes.push(stroke) }
  }

  strokes
}

// Alt-[ and then C are the very bytes of an arrow that a slow link has split, for instance.
fn spells_a_key(earlier: [Text], stroke: Str) -> Bool {
  start = earlier.last_where(sent => not "0123456789;:".contains(sent)) else return false
  (start == "\x1b[" or start == "\x1bO") and stroke is "A" | "B" | "C" | "D" | "u" | "~"
}

test "a tap counts, whatever the other player mashes or holds around it" (
  side: Side,
  move: Move,
  held: Held,
  before: Mashing,
  after: Mashing,
  is_exact: Bool,
) {
  // Only an exact terminal tells Ctrl-I from Tab.
  is_told_apart = is_exact or (held.has_ctrl and keys.letter(side, move) == 'I')
  tap = encoded(keys.letter(side, move).lower_ascii(), held, is_told_apart)

  Terminal.rows = 4  // This leaves out the picture, which is slow to draw.
  screen = screen_after(
    mashed(side.other(), before, is_exact) + [tap] + mashed(side.other(), after, is_exact)
  )

  waiting = if side is :red { "┤ charging   next {move}" } else { "next {move} charging   ├" }
  expect screen.contains(waiting) and screen.contains("Esc: pause")
}

// Pausing

test "Esc pauses, with or without a key right behind it" {
  run_as_written()
  Stdin.after(100ms, " ")
  Stdin.after(500ms, each("\x1b", "\x1b[27u"))
  if each(false, true) { Stdin.after(505ms, each("i", "A", "]", "\x1b[A", "\x1bi")) }
  Stdin.after(1600ms, "q")
  expect main() == 0 and last_screen().contains("Space: go on")
}

test "mashing Esc doesn't make Q wait any longer" {
  run_as_written()
  Stdin.after(100ms, " ")
  for at in 0..16 { Stdin.after(3s + 125ms * at, "\x1b") }
  Stdin.after(5375ms, "q")
  Stdin.after(6s, "\x03")
  expect main() == 0
}

test "just after Esc, Q quits from the title, and only Ctrl-C from a fight" {
  run_as_written()
  (start, key, exit_code, prompt) = each(
    ("x", "q", 0, "Space: go on   Q: quit"),
    (" ", "\x03", 130, "Space: go on"),
    (" ", "q", 130, "Esc: pause"),
  )
  Stdin.after(100ms, start)
  Stdin.after(3s, "\x1b")
  Stdin.after(3200ms, key)
  Stdin.after(4500ms, " ")
  Stdin.after(5s, "\x03")
  expect main() == exit_code and last_screen().contains(prompt)
}

// How many Escs arrive in each read.
type Burst = Size where 1 <= it <= 3
type Bursts = List<Burst> where it.size <= 4

test "however Esc is mashed around a tap, the bout doesn't go on without that tap" (
  before: Bursts,
  in_same_read: (Burst?, Burst?),
  after: Bursts,
) {
  (tap, waiting) = each(
    ("a", "charging   next brace"),
    ("j", "next brace charging"),
    ("\x1b[D", "next brace charging"),
  )
  esc = each("\x1b", "\x1b[27u")
  read = esc.repeat(in_same_read.0 else 0) + tap + esc.repeat(in_same_read.1 else 0)

  Terminal.rows = 4  // This leaves out the picture, which is slow to draw.
  screen = screen_after(
    before.map(count => esc.repeat(count)) + [read] + after.map(count => esc.repeat(count))
  )

  is_paused = screen.contains("Space: go on")
  expect is_paused or screen.contains(waiting)
  expect is_paused or (before.is_empty() and after.is_empty())
}

test "Ctrl-Z comes back paused, whatever was typed just before or after it" {
  run_as_written()
  Stdin.after(100ms, " ")
  Stdin.after(3s, each("w", "\x1b"))
  Stdin.after(3200ms, each("\x1a", "\x1a\x1a", "\x1b\x1a", "\x1a ", "\x1a\x1b", "\x1b[122;5u"))
  Stdin.after(4s, "\x03")
  expect main() == 130 and last_screen().contains("Space: go on")
}

// Drawing the screen again

test "a paused game is drawn afresh when the window shrinks, and when it grows back" {
  // Red wins a bout, and the next is paused.
  Stdin.after(100ms, " ")
  for at in 0..40 { Stdin.after(2s + 100ms * at, "w") }
  for time in [9s, 10s] { Stdin.after(time, " ") }
  Stdin.after(13s, "\x1b")
  Terminal.after(15.2s, 40, 16)
  Terminal.after(15.6s, 80, 24)
  Signals.after(15.2s, :winch)
  Signals.after(15.6s, :winch)
  pieces = output_until([15.1s, 15.5s, 15.9s])

  var pane = tui.Pane.new(80, 24, 0)
  _ = pane.push(pieces[0])
  before = pane.frame(0)

  pane.resize(40, 16)
  _ = pane.push(pieces[1])
  small = pane.frame(0).text()
  expect small.contains("PAUSED") and small.contains("Space: go on   Q: quit")
  expect small.contains("RED  ● ○ ○") and small.contains("○ ○ ○  BLUE")
  expect small.count("├─────●─────┤") == 2

  pane.resize(80, 24)
  _ = pane.push(pieces[2])
  expect pane.frame(0).runs() == before.runs() and not before.text().contains("PAUSED")
}

test "Ctrl-L draws the whole screen again, and in a pause it's no sidestep" {
  Stdin.after(100ms, " ")
  Stdin.after(3s, "\x1b")
  Stdin.after(5.2s, "\x0c")
  Stdin.after(5.6s, " ")
  pieces = output_until([5.1s, 5.5s, 5.8s])

  var before = tui.Pane.new(80, 24, 0), wiped = tui.Pane.new(80, 24, 0)
  _ = before.push(pieces[0])
  _ = wiped.push(pieces[1])
  expect wiped.frame(0).runs() == before.frame(0).runs()
  expect wiped.frame(0).text().contains("Space: go on")

  _ = wiped.push(pieces[2])
  resumed = wiped.frame(0).text()
  expect resumed.contains("Esc: pause") and resumed.count("ready") == 2
}
