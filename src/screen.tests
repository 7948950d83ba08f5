// The helpers for tests that play the game by its keys, with no terminal.
import colors { ColorSupport }
import random
import extra/tui { Frame }
import ./action { Move, tick }
import ./app { App }
import ./commentary
import ./game { Scene }
import ./keys
import ./side { Side }

pub data Screen { app: App = App.new(), elapsed: Duration = 0s }

pub fn Screen.new() -> Screen { Screen {} }

// Playing

pub fn Screen.press(edit self, typed: Str) {
  for letter in typed.chars { @app.press(:char(letter)) }
}

pub fn key_for(side: Side, move: Move) -> Text { "{keys.letter(side, move)}" }

// Lets just this much time pass, on a terminal that shows at least ten frames a second.
pub fn Screen.wait(edit self, time: Duration) {
  end = @elapsed + time
  while @elapsed < end {
    @elapsed = min(@elapsed + 100ms, end)
    @app.catch_up(@elapsed)
  }
}

// Waits until this scene begins, pressing the keys in `holding` at every tick.
pub fn Screen.wait_for(edit self, scene: Scene, holding: Str = "") {
  give_up = @elapsed + 30s
  while @app.game.scene != scene {
    expect @elapsed < give_up
    @press(holding)
    if @app.game.scene != scene { @wait(tick) }
  }
}

// The same, and returns how long that took.
pub fn Screen.time_until(edit self, scene: Scene, holding: Str = "") -> Duration {
  start = @elapsed
  @wait_for(scene, holding)
  @elapsed - start
}

// Starts the next bout, and waits until it's this long after the start of the charge.
pub fn Screen.start_bout(edit self, time: Duration = 0s) {
  @wait_for(:crouch, holding: " ")
  @wait_for(:fight)
  @wait(time)
}

// This player wins the next bouts by holding his key to shove. It stops at the last one's verdict.
pub fn Screen.win(edit self, side: Side, bouts: Int = 1) {
  for _ in 0..bouts {
    @wait_for(:crouch, holding: " ")
    @wait_for(:finish, holding: key_for(side, :shove))
  }
}

// Fights the next bout with no tap but this player's shove at 2 s, if any. Returns how long it
// lasted.
pub fn Screen.fight_quietly(edit self, shover: Side? = none) -> Duration {
  @start_bout()
  expect @app.game.bout.ring.radius() == 2275

  @wait(2s)
  if shover is some(side) { @press(key_for(side, :shove)) }
  2s + @time_until(:finish)
}

// Watches the replay, and leaves the score up until every wait is over.
pub fn Screen.linger(edit self) {
  @wait_for(:score)
  @wait(3s)
}

// Plays for a minute. Red holds W, and now and then somebody presses Esc, Space or a digit. `check`
// gets the game at every tick, and how long it has been paused, if it is.
pub fn play_at_random(seed: u64, check: fn(Screen, Duration?)) {
  var rng = random.new(seed), screen = Screen.new(), paused_at: Duration? = none
  while screen.elapsed < 1m {
    screen.press("w")
    if rng.below(60) == 0 { screen.press("{1 + rng.below(5)}") }
    if rng.below(60) == 0 {
      screen.press(" ")
      paused_at = none
    }

    if rng.below(100) == 0 {
      screen.app.press(:escape)
      paused_at = paused_at else screen.elapsed
    }

    check(screen, paused_at.map(start => screen.elapsed - start))
    screen.wait(tick)
  }
}

// What a key would do, without pressing it.
pub fn Screen.if_pressed(self, typed: Char) -> App {
  var app = copy @app
  app.press(:char(typed))
  app
}

// Places to start from

// A first bout, this long after the start of the charge. By 900 ms both wrestlers are free.
pub fn fighting(time: Duration = 900ms) -> Screen {
  var screen = Screen.new()
  screen.start_bout(time)
  screen
}

// A match to 3 in which these players have won a bout each, and the score has been seen.
pub fn after_wins(winners: [Side]) -> Screen {
  var screen = Screen.new()
  for winner in winners { screen.win(winner) }
  screen.linger()
  screen
}

// Looking

// Two of the rows of a screen that has 24.
pub const caption_row = 21
pub const length_row = 22

pub fn Screen.text(self, size: (Int, Int) = (80, 24), palette: ColorSupport = :no_color) -> Text {
  @app.frame(size, palette).text()
}

pub fn Screen.shows(self, words: Str) -> Bool { @text(palette: :ansi256).contains(words) }

pub fn Screen.row(self, at: Int, size: (Int, Int) = (80, 24)) -> Text {
  text = @text(size)
  text.lines()[at].trim()
}

// Whether the top row has these marks for this player and the other, each read from his name.
pub fn Screen.shows_marks(
  self,
  side: Side,
  his: Str,
  others: Str,
  size: (Int, Int) = (80, 24),
) -> Bool {
  (red, blue) = if side is :red { (his, others) } else { (others, his) }
  text = @text(size)
  cells = text.lines()[0].char_list()
  cells[..size.0 / 2].filter(cell => cell is '●' | '○') == red.char_list()
    and cells[size.0 / 2..].filter(cell => cell is '●' | '○').reversed() == blue.char_list()
}

pub fn Screen.announces(self, side: Side, word: Str) -> Bool {
  commentary.headline(@app.game) is some((text, _)) and text == "{side.title.upper_ascii()} {word}"
}

// How many of the picture's pixels have this color.
pub fn pixels_in(frame: Frame, color: tui.Color) -> Int {
  frame.runs().sum(row => row.sum(run => {
    upper = if run.style.color == color { run.text.count("▀") } else { 0 }
    both = if run.style.background == color {
      run.text.count("▀") + 2 * run.text.count(" ")
    } else {
      0
    }

    upper + both
  }))
}
