// A Session runs the view with no terminal.

// Returns the text on the screen after these keys are typed.
fn screen_after(typed: Str) -> Text {
  var app = App {}, session = ui.Session.new((80, 24))
  for _ in 0..50 { app.bout = app.bout.stepped() }
  session.send_keys(typed, uses_alt: false)
  frame = session.render((edit provider) => with ui.View = edit provider { show(edit app) })
  frame.text()
}

test "one player's mashing doesn't hide the other's tap" {
  screen = screen_after("wwwwkwwww")
  expect screen.contains("Red: windup(shove)") and screen.contains("Blue: windup(pull)")
}
