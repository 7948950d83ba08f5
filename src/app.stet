// The game as the terminal meets it: what each key does, how time passes, and what's on the screen.
// There are no ports here, so the caller says what time it is.
import colors { ColorSupport }
import extra/tui { Frame, Key }
import ./action { tick }
import ./game { Game }
import ./headline
import ./keys
import ./picture { Picture }
import ./scoreboard
import ./stage

// If the program is held up, it makes up this many ticks at most, so that it skips no exchange.
const most_ticks_at_once = 5

pub type App {
  pub readonly game: Game = Game.new(),
  // How many ticks of the clock have been dealt with.
  ticks: Int = 0,
  pub readonly has_quit: Bool = false,
}

pub fn App.new() -> App { App {} }

// The game goes by the clock and not by frames, so it keeps its pace on a terminal that's slow.
pub fn App.catch_up(edit self, elapsed: Duration) {
  due = elapsed.ms() / tick.ms()
  for _ in 0..min(due - @ticks, most_ticks_at_once) { @game.tick() }
  @ticks = due
}

// When the next tick is due, counted from the start as `elapsed` is.
pub fn App.next_tick(self) -> Duration { tick * (@ticks + 1) }

pub fn App.press(edit self, key: Key) {
  spec was = old @game

  // A player's key is a tap for his own wrestler if the bout is on, and never does anything else.
  claim if keys.promised_tap(key) is some(tap) {
    if was.scene is :fight and not was.is_paused() {
      @game.bout == was.bout.tapped(tap.side, tap.move) and @game.differs_only_in_bout(was)
    } else {
      identical(@game, was)
    }
  }

  // A digit sets the length if that can be done now, and leaves the score and the bout alone.
  claim if keys.promised_length(key) is some(length) {
    if was.accepts_length(length) {
      @game.wins_needed == length and @game.differs_only_in_length_and_age(was)
    } else {
      identical(@game, was)
    }
  } else {
    @game.wins_needed == was.wins_needed
  }

  // No key crowns a champion without giving him his two seconds.
  claim if @game.champion() is not none and @game.champion() != was.champion() {
    @game.scene is :score and @game.age == 0
  }

  // Esc only pauses, and in a bout or a pause, Space only resumes.
  claim if key is :escape { @game.is_paused() and @game.differs_only_in_pause(was) }

  claim if key is :char(' ') and (was.is_paused() or was.scene is :crouch | :fight) {
    not @game.is_paused() and @game.differs_only_in_pause(was)
  }

  // No one key both starts and ends a pause, or mashing it would run the bout between dropped taps.
  claim if was.is_paused() and key is not :char(' ') { identical(@game, was) }
  claim if not was.is_paused() and key is not :escape { not @game.is_paused() }

  // No key hurries the fall or the score.
  claim if was.has_unseen_result() {
    @game.differs_only_in_pause(was)
      or (keys.promised_length(key) is not none
        and @game.differs_only_in_length(was)
        and @game.champion() == was.champion())
  }

  // No other key touches the game, and no key touches the clock.
  claim if keys.promised_tap(key) is none
      and keys.promised_length(key) is none
      and key is not :escape | :char(' ') {
    identical(@game, was)
  }

  claim @ticks == old @ticks

  // Q quits from the title, or once a pause has lasted a second.
  spec is_safe_to_quit =
    was.scene is :title or (was.pause_age is some(ticks) and tick * ticks >= 1s)
  claim @has_quit == (old @has_quit or (key is :char('q' | 'Q') and is_safe_to_quit))

  match key {
    :char(' ') => @game.proceed()
    :escape => @game.pause()
    :char('q' | 'Q') => if @game.can_quit() { @has_quit = true }
    _ if keys.length_for(key) is some(length) => @game.choose_length(length)
    else => if keys.tap_for(key) is some(tap) { @game.tap(tap.side, tap.move) }
  }
}

pub fn App.pause(edit self) {
  claim @game.is_paused() and @game.differs_only_in_pause(old @game)

  @game.pause()
}

// Each layer goes over those before it.
pub fn App.frame(self, size: (Int, Int), palette: ColorSupport) -> Frame {
  var frame = Frame.new(size)
  layout = scoreboard.Layout.of(frame)
  banner = headline.fitted(@game, frame.columns, layout.picture_rows)

  var scene = Picture.new(frame.columns, layout.picture_rows)
  stage.draw(edit scene, @game)
  if banner is some(:large(letters, zoom, ink)) { scene.paint_letters(letters, zoom, ink) }
  scene.show(edit frame, layout.picture, palette)

  if banner is some(:plain(text, ink)) {
    scoreboard.draw_headline(edit frame, text, ink.on_plate(palette))
  }

  scoreboard.draw(edit frame, @game)
  frame
}
