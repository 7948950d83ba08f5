// The keys 1 to 5 choose how many wins take the match.
import ./action { tick }
import ./commentary
import ./game { Wins }
import ./screen { Screen, after_wins, caption_row, key_for }
import ./side { Side }

// Playing to another length

test "a match to 1 is chosen on the title, and the next match is to 1 too" {
  side = each(Side.all)
  var screen = Screen.new()
  screen.press(each("", "0", "6", "7", "8", "9"))
  expect screen.shows("First to 3 (keys 1-5)") and screen.shows_marks(side, "○○○", "○○○")
  screen.press("1")
  expect screen.shows("First to 1 (keys 1-5)") and screen.shows_marks(side, "○", "○")
  screen.win(side)
  screen.linger()
  expect screen.announces(side, "CHAMPION")
  screen.press(" ")
  expect screen.app.game.scene is :crouch and screen.shows_marks(side, "○", "○")
  screen.win(side.other())
  screen.linger()
  expect screen.announces(side.other(), "CHAMPION") and screen.shows("First to 1 (keys 1-5)")
}

test "a match to 5 has no champion until a fifth win" {
  side = each(Side.all)
  var screen = Screen.new()
  screen.press("5")
  for winner in List.filled(4, side) + List.filled(4, side.other()) {
    screen.win(winner)
    screen.linger()
    expect screen.announces(winner, "WINS") and screen.shows("Space: next bout")
  }

  screen.win(side.other())
  screen.linger()
  expect screen.announces(side.other(), "CHAMPION") and screen.shows_marks(side, "●●●●○", "●●●●●")
}

test "the score of a match to 5 fits on a small screen" {
  (side, size) = (each(Side.all), each((40, 16), (60, 20), (80, 24)))
  var screen = Screen.new()
  screen.press("5")
  screen.win(side.other(), 3)
  screen.win(side, 4)
  screen.linger()
  expect screen.shows_marks(side, "●●●●○", "●●●○○", size)

  text = screen.text(size)
  expect text.contains(" RED ") and text.contains(" BLUE")
  expect text.contains("First to 5 (keys 1-5)") and text.contains("Space: next bout   Esc: pause")
  expect text.contains(commentary.caption(screen.app.game, size.0))
}

// Changing it during a match

test "shortening a match settles it there and then" {
  side = each(Side.all)
  var screen = after_wins([side, side])
  caption = screen.row(caption_row)
  screen.press("2")
  expect screen.announces(side, "CHAMPION") and screen.shows_marks(side, "●●", "○○")
  expect screen.row(caption_row) == caption and caption.contains("takes a shove")
  expect not screen.shows("Space") and screen.time_until(:crouch, holding: " ") == 2s
  expect screen.app.game.scene is :crouch and screen.shows_marks(side, "○○", "○○")
}

test "lengthening a match that's been won carries it on" {
  side = each(Side.all)
  var screen = after_wins([side.other(), side, side, side])
  expect screen.announces(side, "CHAMPION")
  screen.press("5")
  expect screen.announces(side, "WINS") and screen.shows("Space: next bout")
  expect screen.shows_marks(side, "●●●○○", "●○○○○")
  screen.win(side, 2)
  screen.linger()
  expect screen.announces(side, "CHAMPION") and screen.shows_marks(side, "●●●●●", "●○○○○")
}

test "a win that has no mark in a shorter match isn't lost" {
  side = each(Side.all)
  var screen = after_wins([side, side])
  screen.press("1")
  screen.wait(3s)
  expect screen.announces(side, "CHAMPION") and screen.shows_marks(side, "●", "○")
  screen.press("3")
  screen.wait(3s)
  expect screen.announces(side, "WINS") and screen.shows_marks(side, "●●○", "○○○")
}

test "if a shorter match leaves both with enough wins, the leader is champion" {
  (leader, other) = each((Side.red, Side.blue), (:blue, :red))
  var screen = after_wins(each([other, leader, leader], [leader, leader, other]))
  screen.press("1")
  expect screen.app.game.champion() == leader
    and screen.app.game.wins.of(leader) == 2
    and screen.app.game.wins.of(other) == 1
}

test "if a shorter match leaves them level, the next win takes it" {
  (winner, length) = (each(Side.all), each(1, 2))
  var screen = after_wins([:red, :red, :blue, :blue])
  screen.press("{length}")
  expect screen.app.game.champion() is none and screen.app.game.wins_needed == length
  screen.win(winner)
  expect screen.app.game.champion() == winner
  expect screen.app.game.wins.of(winner) == 3 and screen.app.game.wins.of(winner.other()) == 2
}

test "a dead heat is fought again only if its match goes on" {
  side = each(Side.all)
  var screen = after_wins([side])
  expect screen.fight_quietly() == 22.32s and screen.app.game.bout.verdict() == :dead_heat
  screen.linger()
  screen.press("1")
  expect screen.app.game.champion() == side

  (length, time, wins) = each((1, 22.32s, 0), (2, 12.32s, 1))
  screen.linger()
  screen.press("{length}")
  expect screen.fight_quietly() == time and screen.app.game.wins.of(side) == wins
}

// When a digit is ignored

test "a digit does nothing from the crouch to the end of the replay, or in a pause" {
  side = each(Side.all)
  var screen = after_wins([side]), scenes = List<game.Scene>()
  screen.press(" ")
  var undisturbed = copy screen
  while screen.app.game.scene is not :score {
    scenes.push_unique(screen.app.game.scene)
    screen.press("1")
    screen.app.press(:escape)
    screen.press("1 " + key_for(side, :shove))
    screen.wait(tick)
    undisturbed.press(key_for(side, :shove))
    undisturbed.wait(tick)
    expect screen.app == undisturbed.app
  }

  screen.wait(3s)
  expect scenes == [:crouch, :fight, :finish, :replay]
  expect screen.announces(side, "WINS") and screen.shows_marks(side, "●●○", "○○○")
  expect screen.shows("First to 3 (keys 1-5)")
}

test "a digit does nothing while the title or the score is paused" {
  var screen = each(Screen.new(), after_wins([:red]))
  screen.app.press(:escape)
  screen.press("1")
  screen.wait(3s)
  screen.press(" ")
  screen.wait(3s)
  expect screen.shows("First to 3 (keys 1-5)") and screen.app.game.champion() is none
}

test "a champion who's made by a shorter match has two seconds, whatever is pressed" {
  side = each(Side.all)
  var screen = after_wins([side, side])
  screen.press("2")
  for _ in 0..100 {
    screen.press("12345 ")
    expect screen.app.game.scene is :score
      and screen.app.game.champion() == side
      and screen.app.game.wins_needed == 2
    screen.wait(tick)
  }

  screen.press(" ")
  expect screen.app.game.scene is :crouch
    and screen.app.game.wins == Wins {}
    and screen.app.game.wins_needed == 2
}

test "a length is refused only while it would change a headline that has yet to be seen" {
  (wins, length, wait) = each((2, 5, 0s), (2, 2, 500ms), (3, 1, 0s), (3, 5, 2s))
  side = each(Side.all)
  var screen = Screen.new()
  screen.win(side, wins)
  screen.wait_for(:score)
  for _ in 0..wait.ms() / 20 {
    screen.press("{length}")
    screen.wait(tick)
  }

  expect screen.app.game.wins_needed == 3
  screen.press("{length}")
  expect screen.app.game.wins_needed == length
}
