// These tests run the game with no terminal.
import random
import ./commentary
import ./lettering
import ./picture { Ink }
import ./side { Side }

type Screen { app: App = App.new(), elapsed: Duration = 0s }

fn Screen.new() -> Screen { Screen {} }

fn Screen.press(edit self, typed: Str) {
  for letter in typed.chars { @app.press(:char(letter)) }
}

// Lets time pass, as on a terminal that shows ten frames a second.
fn Screen.wait(edit self, time: Duration) {
  for _ in 0..time.ms() / 100 {
    @elapsed += 100ms
    @app.catch_up(@elapsed)
  }
}

fn Screen.shows(self, text: Str) -> Bool { @app.frame((80, 24), :ansi256).text().contains(text) }

// The opening charge is over, and both wrestlers are free.
fn squared_up() -> Screen {
  var screen = Screen.new()
  screen.press(" ")
  screen.wait(2500ms)
  screen
}

test "one player's mashing doesn't hide the other's tap" {
  var screen = squared_up()
  screen.press("w".repeat(50) + "k" + "wasd".repeat(10))
  expect screen.app.game.bout.blue.action.stance == :windup(:pull)
  expect screen.app.game.bout.red.action.stance == :windup(:shove)
  expect screen.app.game.bout.red.action.queued == :sidestep
}

test "a key that's been held makes one more move at most" {
  var screen = squared_up()
  for _ in 0..10 {
    screen.press("aaa")
    screen.wait(100ms)
  }

  screen.wait(1200ms)
  expect screen.app.game.bout.red.action.stance is :ready
}

test "a stall doesn't play the bout out unseen" {
  var screen = squared_up()
  screen.press("w")
  screen.app.catch_up(screen.elapsed + 10s)
  expect screen.app.game.bout.red.action.stance == :windup(:shove)
}

test "the game keeps to the clock at any frame rate, and makes up a tenth of a second of a stall" {
  var screen = squared_up()
  before = screen.app.game.age
  frame_time = each(4ms, 25ms, 100ms)
  for frame in 1..=1000 / frame_time.ms() {
    screen.app.catch_up(screen.elapsed + frame_time * frame)
  }

  expect screen.app.game.age == before + 50

  for _ in 0..2 { screen.app.catch_up(1m) }
  expect screen.app.game.age == before + 55 and screen.app.next_tick() == 1m + 20ms
}

test "a stray Q doesn't end a bout, but it quits from a pause" {
  var screen = squared_up()
  screen.press("q")
  expect not screen.app.has_quit
  screen.app.press(:escape)
  screen.wait(1s)
  screen.press("q")
  expect screen.app.has_quit
}

test "a screen of any size can be drawn, at any point in a bout" (
  columns: u8,
  rows: u8,
  tenths: u8,
) {
  var screen = squared_up()
  for _ in 0..Int(tenths) / 2 {
    screen.press("w")
    screen.wait(100ms)
  }

  frame = screen.app.frame((Int(columns), Int(rows)), :ansi256)
  expect frame.columns == Int(columns) and frame.rows == Int(rows)
}

test "the first screen has both players' keys" {
  screen = Screen.new()
  expect screen.shows("W shove  S pull  A brace  D sidestep")
  expect screen.shows("L sidestep  J brace  K pull  I shove")
  expect screen.shows("Space: start")
}

test "the screen shows a queued move" {
  var screen = squared_up()
  screen.press("w")
  screen.wait(500ms)
  screen.press("s")
  expect screen.shows("recovering next pull")
}

test "a bout is won, explained and replayed" {
  var screen = squared_up()
  for _ in 0..45 {
    screen.app.press(:up)
    screen.wait(100ms)
  }

  expect screen.shows("Red takes a shove and") and screen.shows("○ ○ ●  BLUE")
  screen.wait(2s)
  expect screen.shows("Slow replay")
  screen.wait(6s)
  expect screen.shows("Space: next bout")
}

test "a narrow screen keeps both meters and both lists of keys" {
  text = squared_up().app.frame((44, 12), :no_color).text()
  expect text.contains("├─────●─────┤                ├─────●─────┤")
  expect text.contains("W sh S pu A br D si    L si J br K pu I sh")
}

// The picture down to where the large letters begin, and the row of meters.
fn Screen.wrestlers(self) -> Text {
  text = @app.frame((80, 24), :no_color).text()
  rows = text.lines()
  rows[1..17].join("\n") + rows[22]
}

fn Screen.next_tick(edit self) {
  @elapsed += 20ms
  @app.catch_up(@elapsed)
}

test "the replay draws what the players saw, however they go on mashing" {
  var screen = squared_up(), seen = List<Text>()
  while screen.app.game.scene is :fight {
    screen.press("w")
    screen.next_tick()
    seen.push(screen.wrestlers())
  }

  while screen.app.game.scene is :finish { screen.next_tick() }

  // The very last tick was first shown without its meters, since the bout was over.
  for expected in seen.last_items(75)[..74] {
    expect screen.wrestlers() == expected
    screen.press("wasdijkl")
    for _ in 0..3 { screen.next_tick() }
  }
}

// Red holds W until he has won this many bouts. It stops at the last one's verdict.
fn won_by_red(bouts: Int) -> Screen {
  var screen = Screen.new()
  while screen.app.game.wins.red < bouts {
    screen.press("w ")
    screen.next_tick()
  }

  screen
}

// Holds Space until this scene is over, and returns how long that took.
fn Screen.hold_space_through(edit self, scene: game.Scene) -> Duration {
  start = @elapsed
  while @app.game.scene == scene {
    @next_tick()
    @press(" ")
  }

  @elapsed - start
}

test "a held Space leaves the fall its whole time, and the score half a second" {
  var screen = won_by_red(1)
  expect screen.hold_space_through(:finish) == 1600ms
  expect screen.hold_space_through(:score) == 500ms
  expect screen.app.game.scene is :crouch and screen.app.game.wins == game.Wins { red: 1 }
}

// The last replay has run to its end, and "RED CHAMPION" has just appeared.
fn crowned() -> Screen {
  var screen = won_by_red(3)
  while screen.app.game.scene is not :score { screen.next_tick() }
  screen
}

test "Space starts a new match only once the champion has been up for two seconds" {
  var screen = crowned()
  screen.wait(1900ms)
  screen.press(" ")
  expect screen.shows("RED  ● ● ●") and not screen.shows("Space")
  screen.wait(100ms)
  expect screen.shows("Space: new match")

  // The early Space isn't kept for later.
  screen.wait(each(100ms, 10s))
  expect screen.shows("RED  ● ● ●")
  screen.press(" ")
  expect screen.app.game.scene is :crouch and screen.app.game.wins == game.Wins {}
}

test "Space ends a pause over the champion at once, and the pause doesn't count toward his time" {
  var screen = crowned()
  screen.wait(1s)
  screen.app.press(:escape)
  screen.wait(5s)
  screen.press(" ")
  expect not screen.app.game.is_paused and screen.shows("RED  ● ● ●")
  expect screen.hold_space_through(:score) == 1s
}

// A first bout at this time, with no tap but this player's shove at 2 s.
fn after_one_shove(side: Side, time: Duration) -> Screen {
  var screen = Screen.new()
  screen.press(" ")
  screen.wait(1600ms + 2s)
  screen.app.press(:char(keys.letter(side, :shove)))
  for _ in 0..(time - 2s).ms() / 20 { screen.next_tick() }
  screen
}

// Whether the straw is drawn this far from the centre, to within a column. On this screen a column
// is 25 mm, and the bales reach 120 mm beyond the line.
fn Screen.shows_straw_at(self, radius: Int) -> Bool {
  var columns = List<Int>()
  for row in @app.frame((240, 62), :ansi256).runs() {
    var column = 0
    for run in row {
      end = column + run.text.char_count()
      if run.style.background == Ink.straw.color(:ansi256) { columns.extend([column, end]) }
      column = end
    }
  }

  (some(left), some(right)) = (columns.min(), columns.max()) else return false
  ((right - left) * 25 / 2 - 120 - radius).abs() <= 25
}

test "the straw is drawn where it is" {
  (time, radius) = each((15s, 2275), (17s, 1775), (20s, 1025))
  expect after_one_shove(each(Side.all), time).shows_straw_at(radius)
}

test "the straw stays put through the fall, and comes in again in the replay" {
  var screen = after_one_shove(each(Side.all), 20.58s)
  for _ in 0..4 {
    expect screen.app.game.scene is :finish and screen.shows_straw_at(880)
    screen.wait(400ms)
  }

  for radius in [1250, 1125, 1000, 880] {
    expect screen.app.game.scene is :replay and screen.shows_straw_at(radius)
    screen.wait(1500ms)
  }
}

test "a pause stops the straw" {
  side = each(Side.all)
  var screen = after_one_shove(side, 17s)
  screen.app.press(:escape)
  screen.wait(1m)
  expect screen.app.game.bout.ring.radius() == 1775 and screen.shows_straw_at(1775)
  screen.press(" ")
  expect screen.hold_space_through(:fight) == 3.58s and screen.app.game.wins.of(side) == 1
}

fn Screen.line_under_ring(self) -> Text {
  text = @app.frame((80, 24), :no_color).text()
  text.lines()[21].trim()
}

test "the line under the ring warns of the closing, and sooner when the bout is fought again" {
  var screen = Screen.new()
  for quiet_time in [11.5s, 1.5s] {
    screen.press(" ")
    screen.wait(1600ms + quiet_time)
    expect screen.line_under_ring() == ""
    for words in ["closes in 3", "closes in 2", "closes in 1", "is closing!"] {
      screen.wait(1s)
      expect screen.line_under_ring() == "The ring {words}"
    }

    screen.wait(6800ms)
    expect screen.line_under_ring() == "The ring is closing!"
    screen.next_tick()
    expect screen.line_under_ring() == "They went together, so nobody scores."
    screen.wait(10s)
  }
}

// Presses a key, and then takes three seconds over the next.
fn Screen.choose(edit self, key: Str) {
  @press(key)
  @wait(3s)
}

// This player wins a bout by shoving, and the score has just appeared.
fn Screen.fight(edit self, side: Side) {
  @press(" ")
  while @app.game.scene is not :score {
    @app.press(:char(keys.letter(side, :shove)))
    @next_tick()
  }
}

// He wins some bouts, and the score is up for three seconds after each.
fn Screen.win(edit self, side: Side, bouts: Int = 1) {
  for _ in 0..bouts {
    @fight(side)
    @wait(3s)
  }
}

// Whether the top row has these marks for this player and the other, each read from his name.
fn Screen.shows_marks(
  self,
  side: Side,
  his: Str,
  others: Str,
  size: (Int, Int) = (80, 24),
) -> Bool {
  (red, blue) = if side is :red { (his, others) } else { (others, his) }
  text = @app.frame(size, :no_color).text()
  cells = text.lines()[0].char_list()
  cells[..size.0 / 2].filter(cell => cell is '●' | '○') == red.char_list()
    and cells[size.0 / 2..].filter(cell => cell is '●' | '○').reversed() == blue.char_list()
}

fn Screen.announces(self, side: Side, word: Str) -> Bool {
  commentary.headline(@app.game) is some((text, _)) and text == "{side.title.upper_ascii()} {word}"
}

test "a match to 1 is chosen on the title, and the next match is to 1 too" {
  side = each(Side.all)
  var screen = Screen.new()
  screen.press(each("", "0", "6", "7", "8", "9"))
  expect screen.shows("First to 3 (keys 1-5)") and screen.shows_marks(side, "○○○", "○○○")
  screen.press("1")
  expect screen.shows("First to 1 (keys 1-5)") and screen.shows_marks(side, "○", "○")
  screen.win(side)
  expect screen.announces(side, "CHAMPION")
  screen.press(" ")
  expect screen.app.game.scene is :crouch and screen.shows_marks(side, "○", "○")
  screen.win(side.other())
  expect screen.announces(side.other(), "CHAMPION") and screen.shows("First to 1 (keys 1-5)")
}

test "a match to 5 has no champion until a fifth win" {
  side = each(Side.all)
  var screen = Screen.new()
  screen.press("5")
  for winner in List.filled(4, side) + List.filled(4, side.other()) {
    screen.win(winner)
    expect screen.announces(winner, "WINS") and screen.shows("Space: next bout")
  }

  screen.win(side.other())
  expect screen.announces(side.other(), "CHAMPION") and screen.shows_marks(side, "●●●●○", "●●●●●")
}

test "shortening a match settles it there and then" {
  side = each(Side.all)
  var screen = Screen.new()
  screen.win(side, 2)
  caption = screen.line_under_ring()
  screen.press("2")
  expect screen.announces(side, "CHAMPION") and screen.shows_marks(side, "●●", "○○")
  expect screen.line_under_ring() == caption and caption.contains("takes a shove")
  expect not screen.shows("Space") and screen.hold_space_through(:score) == 2s
  expect screen.app.game.scene is :crouch and screen.shows_marks(side, "○○", "○○")
}

test "lengthening a match that's been won carries it on" {
  side = each(Side.all)
  var screen = Screen.new()
  screen.win(side.other())
  screen.win(side, 3)
  expect screen.announces(side, "CHAMPION")
  screen.press("5")
  expect screen.announces(side, "WINS") and screen.shows("Space: next bout")
  expect screen.shows_marks(side, "●●●○○", "●○○○○")
  screen.win(side, 2)
  expect screen.announces(side, "CHAMPION") and screen.shows_marks(side, "●●●●●", "●○○○○")
}

test "a win that has no mark in a shorter match isn't lost" {
  side = each(Side.all)
  var screen = Screen.new()
  screen.win(side, 2)
  screen.choose("1")
  expect screen.announces(side, "CHAMPION") and screen.shows_marks(side, "●", "○")
  screen.choose("3")
  expect screen.announces(side, "WINS") and screen.shows_marks(side, "●●○", "○○○")
}

test "a digit does nothing from the crouch to the end of the replay, or in a pause" {
  side = each(Side.all)
  var screen = Screen.new(), scenes = List<game.Scene>()
  screen.win(side)
  screen.press(" ")
  var undisturbed = copy screen
  while screen.app.game.scene is not :score {
    scenes.push_unique(screen.app.game.scene)
    screen.press("1")
    screen.app.press(:escape)
    screen.press("1 {keys.letter(side, :shove)}")
    screen.next_tick()
    undisturbed.press("{keys.letter(side, :shove)}")
    undisturbed.next_tick()
    expect screen.app == undisturbed.app
  }

  screen.wait(3s)
  expect scenes == [:crouch, :fight, :finish, :replay]
  expect screen.announces(side, "WINS") and screen.shows_marks(side, "●●○", "○○○")
  expect screen.shows("First to 3 (keys 1-5)")
}

test "a digit does nothing while the title or the score is paused" {
  var screen = Screen.new()
  screen.win(:red, each(0, 1))
  screen.app.press(:escape)
  screen.choose("1")
  screen.choose(" ")
  expect screen.shows("First to 3 (keys 1-5)") and screen.app.game.champion() is none
}

test "the score of a match to 5 fits on a small screen" {
  (side, size) = (each(Side.all), each((40, 16), (60, 20), (80, 24)))
  var screen = Screen.new()
  screen.press("5")
  screen.win(side.other(), 3)
  screen.win(side, 4)
  expect screen.shows_marks(side, "●●●●○", "●●●○○", size)

  text = screen.app.frame(size, :no_color).text()
  expect text.contains(" RED ") and text.contains(" BLUE")
  expect text.contains("First to 5 (keys 1-5)") and text.contains("Space: next bout   Esc: pause")
  expect text.contains(commentary.caption(screen.app.game, size.0))
}

fn Screen.wait_until(edit self, time: Duration) {
  while @elapsed < time { @next_tick() }
}

test "a mashed Esc leaves the game paused until Space, and a tap then counts" {
  (side, presses) = (each(Side.all), each(150, 151))
  brace = "{keys.letter(side, :brace)}"
  var screen = Screen.new()
  screen.press(" ")
  screen.wait(1600ms + 3s)

  (start, before) = (screen.elapsed, screen.app.game.bout)
  for at in 0..presses {
    screen.wait_until(start + 1s * at / 30)
    screen.app.press(:escape)
    if at == presses / 2 { screen.press(brace) }
    expect screen.app.game.is_paused and screen.app.game.bout == before
  }

  screen.wait(500ms)
  screen.press(" ")
  expect not screen.app.game.is_paused and screen.app.game.bout == before
  screen.next_tick()
  expect Side.all.all(player => screen.app.game.bout.wrestler(player).action.stance is :ready)
  screen.press(brace)
  expect screen.app.game.bout.wrestler(side).action.stance == :windup(:brace)
}

fn Screen.text(self, size: (Int, Int)) -> Text { @app.frame(size, :no_color).text() }

test "the smallest screen says who won the bout, or who's champion once the match is shortened" {
  (leader, other) = each((Side.red, Side.blue), (:blue, :red))
  won = "{other.title.upper_ascii()} WINS"
  var screen = Screen.new()
  screen.win(leader, 2)
  screen.win(other)
  for (key, headline, his, others, prompt) in [
    ("3", won, "●●○", "●○○", "next bout"),
    ("1", "{leader.title.upper_ascii()} CHAMPION", "●", "●", "new match"),
    ("3", won, "●●○", "●○○", "next bout"),
  ] {
    screen.press(key)
    expect screen.text((40, 16)).contains(headline)
    screen.wait(3s)

    text = screen.text((40, 16))
    expect text.contains(headline) and screen.shows_marks(leader, his, others, (40, 16))
    expect text.contains("Space: {prompt}   Esc: pause")
      and text.contains("First to {key} (keys 1-5)")
    expect text.contains("{leader.title} takes a shove and")
    expect text.contains(commentary.caption(screen.app.game, 40))
    expect text.contains("W sh S pu A br D si  L si J br K pu I sh")
  }
}

test "the smallest screen has the headlines of the title, a pause and a dead heat" {
  var screen = Screen.new()
  expect screen.text((40, 16)).contains("SUMO FOR TWO")
  screen.press(" ")
  screen.wait(40s)
  expect screen.text((40, 16)).contains("DEAD HEAT")
  screen.app.press(:escape)
  expect screen.text((40, 16)).contains("PAUSED")
}

test "Blue's longer headlines are in plain text where only Red's large letters fit" {
  (bouts, size, word) = each((3, (60, 20), "CHAMPION"), (1, (41, 30), "WINS"))
  side = each(Side.all)
  var screen = Screen.new()
  screen.win(side, bouts)
  expect screen.announces(side, word) and not screen.shows(word)
  expect screen.text(size).contains("{side.title.upper_ascii()} {word}") == (side is :blue)
}

// The game as each headline first appears, in a match of this length that begins with a dead heat.
fn at_each_headline(winner: Side, length: game.Length) -> Map<Text, App> {
  var screen = Screen.new(), seen = Map<Text, App>()
  screen.press("{length}")
  while not screen.announces(winner, "CHAMPION") {
    if commentary.headline(screen.app.game) is some((text, _)) and not seen.has(text) {
      seen[text] = screen.app
    }

    if screen.app.game.scene is :title | :score { screen.press(" ") }
    if screen.app.game.bout.ring.is_refought or screen.app.game.wins.of(winner) > 0 {
      screen.app.press(:char(keys.letter(winner, :shove)))
    }

    screen.next_tick()
  }

  seen["{winner.title.upper_ascii()} CHAMPION"] = screen.app
  screen.app.press(:escape)
  seen["PAUSED"] = screen.app
  seen
}

// How many of the picture's pixels have this color.
fn pixels_in(frame: Frame, color: tui.Color) -> Int {
  frame.runs().sum(row => row.sum(run => {
    upper = if run.style.color == color { run.text.count("▀") } else { 0 }
    both = if run.style.background == color {
      run.text.count("▀") + 2 * run.text.count(" ")
    } else {
      0
    }

    upper + both
  }))
}

fn expect_headline(app: App, headline: Str, size: (Int, Int), palette: ColorSupport) {
  ink: Ink = match headline.cut(' ').0 {
    "RED" => :red_letters
    "BLUE" => :blue_letters
    else => :spark
  }

  frame = app.frame(size, palette)
  plain = frame.runs().flat_map(row => row.filter(run => run.text.trim() == headline))
  large = lettering.rows(headline)
  if size.0 >= large[0].size and size.1 >= 18 {
    expect not frame.text().contains(headline)
    expect pixels_in(frame, ink.color(palette)) >= large.sum(row => row.count("#"))
  } else {
    expect plain.map(run => run.style.color) == [ink.color(palette)]
  }

  // Every other word and mark is still there.
  var words = Frame.new(size)
  scoreboard.draw(edit words, app.game)
  (text, words_text) = (frame.text(), words.text())
  for at, line in words_text.lines() {
    expect line.split_text("  ").all(piece => text.lines()[at].contains(piece.trim()))
  }
}

type Columns = Int where 40 <= it <= 140
type Rows = Int where 16 <= it <= 60

test "from 40 by 16 up, each headline is in its color, in large letters if they fit and plain if not" (
  columns: Columns,
  rows: Rows,
  winner: Side,
  length: game.Length,
  has_few_colors: Bool,
) {
  headlines = at_each_headline(winner, length)
  expect headlines.size == 8
  for headline, app in headlines {
    expect_headline(app, headline, (columns, rows), if has_few_colors { :ansi16 } else { :ansi256 })
  }
}

test "no headline is lost at the sizes where its large letters stop fitting" {
  for headline, app in at_each_headline(each(Side.all), 1) {
    width = max(lettering.rows(headline)[0].size, 41)
    for size in [(width - 1, 18), (width, 17), (width, 18), (80, 24)] {
      expect_headline(app, headline, size, :ansi256)
    }
  }
}

// The second bout, which this player lost the first of. His friend pauses while he's mashing, and
// he slips onto Q 200 ms later.
fn after_slip_onto_q(side: Side) -> Screen {
  var screen = Screen.new()
  screen.win(side.other())
  screen.press(" ")
  screen.wait(2500ms)

  shove = Key.char(keys.letter(side, :shove))
  for key in [shove, shove, :escape, shove, :char('q')] {
    screen.wait(100ms)
    screen.app.press(key)
  }

  screen
}

test "a slip onto Q just after a pause does nothing, then or later" {
  side = each(Side.all)
  var screen = after_slip_onto_q(side)
  expect not screen.app.has_quit and screen.app.game.is_paused
  expect screen.shows_marks(side, "○○○", "●○○")
  expect screen.shows("Space: go on") and not screen.shows("Q: quit")
  screen.wait(2s)
  expect not screen.app.has_quit and screen.shows("Space: go on   Q: quit")
  screen.press("q")
  expect screen.app.has_quit
}

test "each pause has its own second before Q works" {
  var screen = after_slip_onto_q(each(Side.all))
  screen.wait(2s)
  screen.press(" ")
  screen.app.press(:escape)
  screen.wait_until(screen.elapsed + 980ms)
  screen.press("q")
  expect not screen.app.has_quit and not screen.shows("Q: quit")
  screen.next_tick()
  screen.press("q")
  expect screen.app.has_quit
}

// Plays for a minute. Red holds W, and now and then somebody presses Esc, Space or a digit. `check`
// gets the game at every tick, and how long it has been paused, if it is.
fn play_at_random(seed: u64, check: fn(App, Duration?)) {
  var rng = random.new(seed), screen = Screen.new(), paused_at: Duration? = none
  while screen.elapsed < 1m {
    screen.press("w")
    if rng.below(60) == 0 { screen.press("{1 + rng.below(5)}") }
    if rng.below(60) == 0 {
      screen.press(" ")
      paused_at = none
    }

    if rng.below(100) == 0 {
      screen.app.press(:escape)
      paused_at = paused_at else screen.elapsed
    }

    check(screen.app, paused_at.map(start => screen.elapsed - start))
    screen.next_tick()
  }
}

fn App.after(self, typed: Char) -> App {
  var app = copy self
  app.press(:char(typed))
  app
}

test "Q quits just from the title or a second into a pause, and otherwise leaves no trace" (
  seed: u64,
) {
  play_at_random(seed, (app, paused_for) => {
    is_due = app.game.scene is :title or (paused_for is some(time) and time >= 1s)
    expect if is_due { app.after('q').has_quit } else { app.after('q') == app }
  })
}

fn App.length_line(self) -> Text {
  text = @frame((80, 4), :no_color).text()
  text.lines()[2].trim()
}

test "the digits aren't offered over a new champion or in a pause" {
  side = each(Side.all)
  var screen = Screen.new()
  screen.win(side, 2)
  screen.fight(side)
  screen.wait(1s)
  screen.press("5")
  expect screen.app.length_line() == "First to 3" and screen.announces(side, "CHAMPION")
  screen.wait_until(screen.elapsed + 980ms)
  expect screen.app.length_line() == "First to 3" and not screen.shows("Space")
  screen.next_tick()
  expect screen.app.length_line() == "First to 3 (keys 1-5)" and screen.shows("Space: new match")

  screen.app.press(:escape)
  expect screen.app.length_line() == "First to 3"
  screen.press(" 5")
  expect screen.app.length_line() == "First to 5 (keys 1-5)"
  expect screen.shows_marks(side, "●●●○○", "○○○○○")
}

test "the screen offers Space, Q and the digits just while they work" (seed: u64) {
  play_at_random(seed, (app, _) => {
    text = app.frame((80, 4), :no_color).text()
    does_space_work = app.after(' ') != app
    expect text.contains("Space") == does_space_work
    expect text.contains("Q: quit") == app.after('q').has_quit

    // Some digits work while Space has to wait, but they're offered only when all are sure to.
    if text.contains("1-5") {
      for length in 1..=5 {
        expect app.after(Char(u8('0' + length))).game.wins_needed == length
      }
    }

    if app.game.scene is :title | :score {
      offer = if does_space_work and not app.game.is_paused { " (keys 1-5)" } else { "" }
      expect app.length_line() == "First to {app.game.wins_needed}{offer}"
    }
  })
}
