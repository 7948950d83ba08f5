// What the screen shows, and what each key does.
import extra/term_ui as ui
import extra/tui { Event }
import ./action { tick }
import ./bout { Bout }
import ./keys

pub data App { bout: Bout = Bout {} }

// This runs again after every key or timer, so the state changes only inside a handler.
pub fn show(edit app: App) {
  ui.intercept_keys(event => handle(edit app, event))
  if ui.every("tick", tick) and app.bout.verdict() is none { app.bout = app.bout.stepped() }

  if ui.is_pressed(:char('q')) { ui.quit() }

  ui.label("Red: {app.bout.red.action.stance}")
  ui.label("Blue: {app.bout.blue.action.stance}")
}

// Returns whether the event meant anything. Ctrl-C and Ctrl-Z are left to the library.
fn handle(edit app: App, event: Event) -> Bool {
  :key(key, mods) = event else return false
  if mods.has_ctrl { return false }

  tap = keys.tap_for(key) else return false
  app.bout = app.bout.tapped(tap.side, tap.move)
  true
}
