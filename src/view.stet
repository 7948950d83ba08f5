// What the screen shows, and what each key does.
import extra/term_ui as ui
import extra/tui { Event }
import ./action { Action, tick }
import ./keys

pub data App { red: Action = Action.new(), blue: Action = Action.new() }

// This runs again after every key or timer, so the state changes only inside a handler.
pub fn show(edit app: App) {
  ui.intercept_keys(event => handle(edit app, event))
  if ui.every("tick", tick) {
    app = App { red: app.red.advanced(), blue: app.blue.advanced() }
  }

  if ui.is_pressed(:char('q')) { ui.quit() }

  ui.label("Red: {app.red.stance}")
  ui.label("Blue: {app.blue.stance}")
}

// Returns whether the event meant anything. Ctrl-C and Ctrl-Z are left to the library.
fn handle(edit app: App, event: Event) -> Bool {
  :key(key, mods) = event else return false
  if mods.has_ctrl { return false }

  tap = keys.tap_for(key) else return false
  edit action = if tap.side is :red { app.red } else { app.blue }
  action = action.tapped(tap.move)
  true
}
