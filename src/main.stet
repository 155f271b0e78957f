// stormwatch
//
// Runs the game on the terminal until the player quits.
import cli
import io
import screen_io { ScreenIo }
import terminal
import extra/term_ui as ui
import ./app { App }
import ./storm { StormNumber }
import ./view

// Keep an island's power on through a storm.
data Options {
  storm: StormNumber?,  // play this storm, and not a random one
}

Options is cli.Cli { storm as "STORM" }

// How long the program has to finish after a signal such as SIGTERM.
const time_to_stop = 5s

const keys_only = ui.Options { uses_mouse: false, uses_alt: false }

// Takes over the terminal, runs the view until it ends, and then puts the terminal back.
fn run_on_screen(edit app: App) -> ui.Ending {
  (ending, received) = terminal.full_screen(time_to_stop, screen => with ScreenIo = screen.io() {
    ui.run(edit app, keys_only, (edit draft, edit provider) => with ui.View = edit provider {
      view.show(edit draft)
    })
  })

  // If a signal stopped the program, it exits by that signal once main has returned.
  if received is some(signal) { Signals.exit_with_signal(signal) }
  ending
}

fn main() -> u8 {
  options = cli.read<Options>("stormwatch") catch e { return cli.report(e) }
  var app = App(options.storm else (1 + Random.below(storm.max_number)))
  ending = run_on_screen(edit app) catch e {
    return io.report(1, "stormwatch: can't use the terminal: {e}")
  }

  Console.print("To retry this storm, run again with its number: {app.now.night.storm.number}")
  match ending {
    :quit => 0
    :interrupted => 130  // as a shell reports Ctrl-C
  }
}
