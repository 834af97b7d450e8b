// Lines on a Falling Tide
//
// Reads the options, takes over the terminal, and plays until the user quits.
import cli
import io
import screen_io { ScreenIo }
import terminal
import extra/term_ui as ui
import ./app { App }
import ./backlog { Backlog, CountingScreen }
import ./view

// Tend a quay's mooring lines through the night of a very large tide.
data Options {
  seed: u32?,  // the night to play, which settles its weather (default: one at random)
}

Options is cli.Cli { seed as "--seed N" }

// How long the program has to finish after a signal such as SIGTERM.
const time_to_stop = 5s

// Takes over the terminal, runs the view until it ends, and then puts the terminal back.
fn run_on_screen(edit state: App) -> ui.Ending {
  options = ui.Options { uses_mouse: false }
  (ending, received) = terminal.full_screen(time_to_stop, screen => with ScreenIo = screen.io() {
    with Backlog = backlog.empty(), ScreenIo = CountingScreen {} {
      ui.run(edit state, options, (edit draft, edit provider) => with ui.View = edit provider {
        view.show(edit draft, is_terminal_behind: Backlog.is_behind())
      })
    }
  })

  // If a signal stopped the program, it exits by that signal once main has returned.
  if received is some(signal) { Signals.exit_with_signal(signal) }
  ending
}

fn main() -> u8 {
  options = cli.read<Options>("falling-tide") catch e { return cli.report(e) }
  var state = App(options.seed else u32(Random.below(10_000)))
  ending = run_on_screen(edit state) catch e {
    return io.report(1, "falling-tide: can't use the terminal: {e}")
  }

  match ending {
    :quit => 0
    :interrupted => 130  // as a shell reports Ctrl-C
  }
}
