// These tests run the game with no terminal.
import ./picture { Ink }
import ./screen { Screen, after_wins, caption_row, fighting, key_for, length_row }
import ./side { Side }

test "one player's mashing doesn't hide the other's tap" {
  var screen = fighting()
  screen.press("w".repeat(50) + "k" + "wasd".repeat(10))
  expect screen.app.game.bout.blue.action.stance == :windup(:pull)
  expect screen.app.game.bout.red.action.stance == :windup(:shove)
  expect screen.app.game.bout.red.action.queued == :sidestep
}

test "a key that's been held makes one more move at most" {
  var screen = fighting()
  for _ in 0..10 {
    screen.press("aaa")
    screen.wait(100ms)
  }

  screen.wait(1200ms)
  expect screen.app.game.bout.red.action.stance is :ready
}

test "a stall doesn't play the bout out unseen" {
  var screen = fighting()
  screen.press("w")
  screen.app.catch_up(screen.elapsed + 10s)
  expect screen.app.game.bout.red.action.stance == :windup(:shove)
}

test "the game keeps to the clock at any frame rate, and makes up a tenth of a second of a stall" {
  var screen = fighting()
  before = screen.app.game.age
  frame_time = each(4ms, 25ms, 100ms)
  for frame in 1..=1000 / frame_time.ms() {
    screen.app.catch_up(screen.elapsed + frame_time * frame)
  }

  expect screen.app.game.age == before + 50

  for _ in 0..2 { screen.app.catch_up(1m) }
  expect screen.app.game.age == before + 55 and screen.app.next_tick() == 1m + 20ms
}

test "a screen of any size can be drawn, at any point in a bout" (
  columns: u8,
  rows: u8,
  tenths: u8,
) {
  var screen = fighting()
  for _ in 0..Int(tenths) / 2 {
    screen.press("w")
    screen.wait(100ms)
  }

  frame = screen.app.frame((Int(columns), Int(rows)), :ansi256)
  expect frame.columns == Int(columns) and frame.rows == Int(rows)
}

test "the first screen has both players' keys" {
  screen = Screen.new()
  expect screen.shows("W shove  S pull  A brace  D sidestep")
  expect screen.shows("L sidestep  J brace  K pull  I shove")
  expect screen.shows("Space: start")
}

test "the screen shows a queued move" {
  var screen = fighting()
  screen.press("w")
  screen.wait(500ms)
  screen.press("s")
  expect screen.shows("recovering next pull")
}

test "a bout is won, explained and replayed" {
  var screen = fighting()
  for _ in 0..45 {
    screen.app.press(:up)
    screen.wait(100ms)
  }

  expect screen.shows("Red takes a shove and") and screen.shows("○ ○ ●  BLUE")
  screen.wait(2s)
  expect screen.shows("Slow replay")
  screen.wait(6s)
  expect screen.shows("Space: next bout")
}

test "a narrow screen keeps both meters and both lists of keys" {
  text = fighting().text((44, 12))
  expect text.contains("├─────●─────┤                ├─────●─────┤")
  expect text.contains("W sh S pu A br D si    L si J br K pu I sh")
}

// The picture down to where the large letters begin, and the row of meters.
fn Screen.wrestlers(self) -> Text {
  text = @text()
  rows = text.lines()
  rows[1..17].join("\n") + rows[22]
}

test "the replay draws what the players saw, however they go on mashing" {
  var screen = fighting(), seen = List<Text>()
  while screen.app.game.scene is :fight {
    screen.press("w")
    screen.wait(tick)
    seen.push(screen.wrestlers())
  }

  screen.wait_for(:replay)

  // The very last tick was first shown without its meters, since the bout was over.
  for expected in seen.last_items(75)[..74] {
    expect screen.wrestlers() == expected
    screen.press("wasdijkl")
    screen.wait(tick * 3)
  }
}

// A first bout at this time, with no tap but this player's shove at 2 s.
fn after_one_shove(side: Side, time: Duration) -> Screen {
  var screen = fighting(2s)
  screen.press(key_for(side, :shove))
  screen.wait(time - 2s)
  screen
}

// Whether the straw is drawn this far from the centre, to within a column. On this screen a column
// is 25 mm, and the bales reach 120 mm beyond the line.
fn Screen.shows_straw_at(self, radius: Int) -> Bool {
  var columns = List<Int>()
  for row in @app.frame((240, 62), :ansi256).runs() {
    var column = 0
    for run in row {
      end = column + run.text.char_count()
      if run.style.background == Ink.straw.color(:ansi256) { columns.extend([column, end]) }
      column = end
    }
  }

  (some(left), some(right)) = (columns.min(), columns.max()) else return false
  ((right - left) * 25 / 2 - 120 - radius).abs() <= 25
}

test "the straw is drawn where it is" {
  (time, radius) = each((15s, 2275), (17s, 1775), (20s, 1025))
  expect after_one_shove(each(Side.all), time).shows_straw_at(radius)
}

test "the straw stays put through the fall, and comes in again in the replay" {
  var screen = after_one_shove(each(Side.all), 20.58s)
  for _ in 0..4 {
    expect screen.app.game.scene is :finish and screen.shows_straw_at(880)
    screen.wait(400ms)
  }

  for radius in [1250, 1125, 1000, 880] {
    expect screen.app.game.scene is :replay and screen.shows_straw_at(radius)
    screen.wait(1500ms)
  }
}

test "a pause stops the straw" {
  side = each(Side.all)
  var screen = after_one_shove(side, 17s)
  screen.app.press(:escape)
  screen.wait(1m)
  expect screen.app.game.bout.ring.radius() == 1775 and screen.shows_straw_at(1775)
  screen.press(" ")
  expect screen.time_until(:finish, holding: " ") == 3.58s and screen.app.game.wins.of(side) == 1
}

test "the line under the ring warns of the closing, and sooner when the bout is fought again" {
  var screen = Screen.new()
  for quiet_time in [11.5s, 1.5s] {
    screen.press(" ")
    screen.wait(1600ms + quiet_time)
    expect screen.row(caption_row) == ""
    for words in ["closes in 3", "closes in 2", "closes in 1", "is closing!"] {
      screen.wait(1s)
      expect screen.row(caption_row) == "The ring {words}"
    }

    screen.wait(6800ms)
    expect screen.row(caption_row) == "The ring is closing!"
    screen.wait(tick)
    expect screen.row(caption_row) == "They went together, so nobody scores."
    screen.wait(10s)
  }
}
