// What the screen shows, and what each key does.
import colors { ColorSupport }
import extra/term_ui as ui
import extra/tui { Event, Frame }
import ./action { tick }
import ./game { Game }
import ./keys
import ./picture { Picture }
import ./scoreboard
import ./stage

// After a stall, the game makes up this many ticks at most, so that no exchange goes by unseen.
const most_ticks_at_once = 5

pub data App {
  game: Game = Game.new(),
  palette: ColorSupport = :ansi256,
  // How many ticks of the clock have been dealt with.
  ticks: Int = 0,
}

// This runs again after every key or timer, so the state changes only inside a handler.
pub fn show(edit app: App) {
  ui.intercept_keys(event => handle(edit app, event))
  if ui.every("tick", tick) { catch_up(edit app) }
  ui.canvas((edit frame) => draw(edit frame, app))
}

fn draw(edit frame: Frame, app: App) {
  rows = max(frame.rows - scoreboard.rows_above - scoreboard.rows_below, 0)
  var scene = Picture.new(frame.columns, rows)
  stage.draw(edit scene, app.game)
  scene.show(edit frame, scoreboard.rows_above, app.palette)
  scoreboard.draw(edit frame, app.game)
}

// The game goes by the clock and not by frames, so it keeps its pace on a terminal that's slow.
fn catch_up(edit app: App) {
  due = ui.elapsed().ms() / tick.ms()
  for _ in 0..min(due - app.ticks, most_ticks_at_once) { app.game.tick() }
  app.ticks = due
}

// Returns whether the event meant anything. Ctrl-C and Ctrl-Z are left to the library.
fn handle(edit app: App, event: Event) -> Bool {
  :key(key, mods) = event else return false
  if mods.has_ctrl { return false }

  catch_up(edit app)
  match key {
    :char(' ') => app.game.proceed()
    :escape => app.game.toggle_pause()
    // Q is next to Red's keys, so it mustn't work while anybody could be mashing them.
    :char('q' | 'Q') => if app.game.is_paused or app.game.scene is :title { ui.quit() }
    else => {
      tap = keys.tap_for(key) else return false
      app.game.tap(tap.side, tap.move)
    }
  }

  true
}
