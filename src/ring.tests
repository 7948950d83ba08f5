import ./action { tick }
import ./picture { Ink }
import ./screen { Screen, caption_row, fighting, key_for }
import ./side { Side }

// A first bout at this time, with no tap but this player's shove at 2 s.
fn after_one_shove(side: Side, time: Duration) -> Screen {
  var screen = fighting(2s)
  screen.press(key_for(side, :shove))
  screen.wait(time - 2s)
  screen
}

// Whether the straw is drawn this far from the centre, to within a column. On this screen a column
// is 25 mm, and the bales reach 120 mm beyond the line.
fn Screen.shows_straw_at(self, radius: Int) -> Bool {
  var columns = List<Int>()
  for row in @app.frame((240, 62), :ansi256).runs() {
    var column = 0
    for run in row {
      end = column + run.text.char_count()
      if run.style.background == Ink.straw.color(:ansi256) { columns.extend([column, end]) }
      column = end
    }
  }

  (some(left), some(right)) = (columns.min(), columns.max()) else return false
  ((right - left) * 25 / 2 - 120 - radius).abs() <= 25
}

// When the straw moves. What it then does to the wrestlers is tested in bout.tests.

test "the straw stays for 15 seconds, and then comes in by 5 mm a tick until nothing is left" {
  (time, radius) =
    each((0s, 2275), (15s, 2275), (15.02s, 2270), (20s, 1025), (24.08s, 5), (24.1s, 0), (1h, 0))
  ring = Ring { age: time.ms() / 20 }
  expect ring.radius() == radius and ring.is_closing() == (time > 15s)
}

test "the smallest ring holds a man who's on its straw, and no ring at all holds nobody" {
  smallest = Ring { age: 1204 }
  way = each(-1, 1)
  expect smallest.holds(5 * way) and not smallest.holds(6 * way)
  expect not smallest.advanced().holds(0)
}

test "the ring closes ten seconds sooner after each dead heat, and not after a win" {
  side = each(Side.all)
  var screen = Screen.new()
  expect screen.fight_quietly() == 22.32s and screen.app.game.bout.verdict() == :dead_heat
  expect screen.fight_quietly() == 12.32s and screen.app.game.bout.verdict() == :dead_heat
  expect screen.fight_quietly(side) == 10.58s and screen.app.game.bout.verdict() == :won(side)

  // The last of these is the first bout of a new match.
  for wins in [2, 3, 1] {
    expect screen.fight_quietly(side) == 20.58s and screen.app.game.wins.of(side) == wins
  }
}

test "a pause stops the straw" {
  side = each(Side.all)
  var screen = after_one_shove(side, 17s)
  screen.app.press(:escape)
  screen.wait(1m)
  expect screen.app.game.bout.ring.radius() == 1775 and screen.shows_straw_at(1775)
  screen.press(" ")
  expect screen.time_until(:finish, holding: " ") == 3.58s and screen.app.game.wins.of(side) == 1
}

// What the players see of it

test "the straw is drawn where it is" {
  (time, radius) = each((15s, 2275), (17s, 1775), (20s, 1025))
  expect after_one_shove(each(Side.all), time).shows_straw_at(radius)
}

test "the straw stays put through the fall, and comes in again in the replay" {
  var screen = after_one_shove(each(Side.all), 20.58s)
  for _ in 0..4 {
    expect screen.app.game.scene is :finish and screen.shows_straw_at(880)
    screen.wait(400ms)
  }

  for radius in [1250, 1125, 1000, 880] {
    expect screen.app.game.scene is :replay and screen.shows_straw_at(radius)
    screen.wait(1500ms)
  }
}

test "the line under the ring warns of the closing, and sooner when the bout is fought again" {
  var screen = Screen.new()
  for quiet_time in [11.5s, 1.5s] {
    screen.press(" ")
    screen.wait(1600ms + quiet_time)
    expect screen.row(caption_row) == ""
    for words in ["closes in 3", "closes in 2", "closes in 1", "is closing!"] {
      screen.wait(1s)
      expect screen.row(caption_row) == "The ring {words}"
    }

    screen.wait(6800ms)
    expect screen.row(caption_row) == "The ring is closing!"
    screen.wait(tick)
    expect screen.row(caption_row) == "They went together, so nobody scores."
    screen.wait(10s)
  }
}
