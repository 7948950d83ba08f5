// sumo
//
// Sumo for two players at one keyboard.
import cli
import io
import screen_io { ScreenIo }
import terminal
import extra/term_ui as ui
import ./view { App }

// Sumo for two players at one keyboard. The keys are shown on the screen.
data Options is cli.Cli {}

// How long the program has to finish after a signal such as SIGTERM.
const time_to_stop = 5s

// With `uses_alt`, an Esc would swallow the other player's next tap as Alt and a letter.
const screen_options = ui.Options { uses_mouse: false, uses_alt: false }

// Takes over the terminal, runs the view until it ends, and then puts the terminal back.
fn run_on_screen() -> ui.Ending {
  (ending, received) = terminal.full_screen(time_to_stop, screen => with ScreenIo = screen.io() {
    var app = App { palette: ScreenIo.palette() }
    ui.run(edit app, screen_options, (edit draft, edit provider) => with ui.View = edit provider {
      view.show(edit draft)
    })
  })

  // If a signal stopped the program, it exits by that signal once main has returned.
  if received is some(signal) { Signals.exit_with_signal(signal) }
  ending
}

fn main() -> u8 {
  _ = cli.read<Options>("sumo") catch e { return cli.report(e) }
  ending = run_on_screen() catch e { return io.report(1, "sumo: can't use the terminal: {e}") }

  match ending {
    :quit => 0
    :interrupted => 130  // as a shell reports Ctrl-C
  }
}
