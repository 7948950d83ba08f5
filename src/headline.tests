import colors { ColorSupport }
import extra/tui { Frame }
import ./action { tick }
import ./app { App }
import ./scoreboard
import ./screen { Screen, after_wins, key_for, pixels_in }

// The game as each headline first appears, in a match of this length that begins with a dead heat.
fn at_each_headline(winner: Side, length: game.Length) -> Map<Text, App> {
  var screen = Screen.new(), seen = Map<Text, App>()
  screen.press("{length}")
  while not screen.announces(winner, "CHAMPION") {
    if commentary.headline(screen.app.game) is some((text, _)) and not seen.has(text) {
      seen[text] = screen.app
    }

    if screen.app.game.scene.is_between_bouts() { screen.press(" ") }
    if screen.app.game.bout.ring.is_refought or screen.app.game.wins.of(winner) > 0 {
      screen.press(key_for(winner, :shove))
    }

    screen.wait(tick)
  }

  seen["{winner.title.upper_ascii()} CHAMPION"] = screen.app
  screen.app.press(:escape)
  seen["PAUSED"] = screen.app
  seen
}

fn expect_headline(app: App, headline: Str, size: (Int, Int), palette: ColorSupport) {
  ink: Ink = match headline.cut(' ').0 {
    "RED" => :red_letters
    "BLUE" => :blue_letters
    else => :spark
  }

  frame = app.frame(size, palette)
  plain = frame.runs().flat_map(row => row.filter(run => run.text.trim() == headline))
  large = lettering.rows(headline)
  if size.0 >= large[0].size and size.1 >= 18 {
    expect not frame.text().contains(headline)
    expect pixels_in(frame, ink.color(palette)) >= large.sum(row => row.count("#"))
  } else {
    expect plain.map(run => run.style.color) == [ink.color(palette)]
  }

  // Every other word and mark is still there.
  var words = Frame.new(size)
  scoreboard.draw(edit words, app.game)
  (text, words_text) = (frame.text(), words.text())
  for at, line in words_text.lines() {
    expect line.split_text("  ").all(piece => text.lines()[at].contains(piece.trim()))
  }
}

test "each player's headlines are in his own color" {
  expect ink_for(Side.red) == :red_letters and ink_for(Side.blue) == :blue_letters
}

test "the smallest screen says who won the bout, or who's champion once the match is shortened" {
  (leader, other) = each((Side.red, Side.blue), (:blue, :red))
  won = "{other.title.upper_ascii()} WINS"
  var screen = after_wins([leader, leader, other])
  for (key, headline, his, others, prompt) in [
    ("3", won, "●●○", "●○○", "next bout"),
    ("1", "{leader.title.upper_ascii()} CHAMPION", "●", "●", "new match"),
    ("3", won, "●●○", "●○○", "next bout"),
  ] {
    screen.press(key)
    expect screen.text((40, 16)).contains(headline)
    screen.wait(3s)

    text = screen.text((40, 16))
    expect text.contains(headline) and screen.shows_marks(leader, his, others, (40, 16))
    expect text.contains("Space: {prompt}   Esc: pause")
      and text.contains("First to {key} (keys 1-5)")
    expect text.contains("{leader.title} takes a shove and")
    expect text.contains(commentary.caption(screen.app.game, 40))
    expect text.contains("W sh S pu A br D si  L si J br K pu I sh")
  }
}

test "the smallest screen has the headlines of the title, a pause and a dead heat" {
  var screen = Screen.new()
  expect screen.text((40, 16)).contains("SUMO FOR TWO")
  screen.press(" ")
  screen.wait(40s)
  expect screen.text((40, 16)).contains("DEAD HEAT")
  screen.app.press(:escape)
  expect screen.text((40, 16)).contains("PAUSED")
}

test "Blue's longer headlines are in plain text where only Red's large letters fit" {
  (bouts, size, word) = each((3, (60, 20), "CHAMPION"), (1, (41, 30), "WINS"))
  side = each(Side.all)
  screen = after_wins(List.filled(bouts, side))
  expect screen.announces(side, word) and not screen.shows(word)
  expect screen.text(size).contains("{side.title.upper_ascii()} {word}") == (side is :blue)
}

type Columns = Int where 40 <= it <= 140
type Rows = Int where 16 <= it <= 60

test "from 40 by 16 up, each headline is in its color, in large letters if they fit and plain if not" (
  columns: Columns,
  rows: Rows,
  winner: Side,
  length: game.Length,
  has_few_colors: Bool,
) {
  headlines = at_each_headline(winner, length)
  expect headlines.size == 8
  for headline, app in headlines {
    expect_headline(app, headline, (columns, rows), if has_few_colors { :ansi16 } else { :ansi256 })
  }
}

test "no headline is lost at the sizes where its large letters stop fitting" {
  for headline, app in at_each_headline(each(Side.all), 1) {
    width = max(lettering.rows(headline)[0].size, 41)
    for size in [(width - 1, 18), (width, 17), (width, 18), (80, 24)] {
      expect_headline(app, headline, size, :ansi256)
    }
  }
}
