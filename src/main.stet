// Lines on a Falling Tide
//
// Reads the options, takes over the terminal, and plays until the user quits.
import cli
import io
import screen_io { ScreenIo }
import terminal
import extra/term_ui as ui
import ./night { Night }
import ./view

// Tend a quay's mooring lines through the night of a very large tide.
data Options {
  seed: u32?,  // play the same night as last time that this number was given
}

Options is cli.Cli { seed as "--seed N" }

// How long the program has to finish after a signal such as SIGTERM.
const time_to_stop = 5s

// Takes over the terminal, runs the view until it ends, and then puts the terminal back.
fn run_on_screen(edit game: Night) -> ui.Ending {
  options = ui.Options { uses_mouse: false, uses_alt: false }
  (ending, received) = terminal.full_screen(time_to_stop, screen => with ScreenIo = screen.io() {
    ui.run(edit game, options, (edit draft, edit provider) => with ui.View = edit provider {
      view.show(edit draft)
    })
  })

  // If a signal stopped the program, it exits by that signal once main has returned.
  if received is some(signal) { Signals.exit_with_signal(signal) }
  ending
}

fn main() -> u8 {
  options = cli.read<Options>("falling-tide") catch e { return cli.report(e) }
  var game =
    Night(:fresh, if options.seed is some(seed) { Int(seed) } else { Random.below(100_000) })
  ending = run_on_screen(edit game) catch e {
    return io.report(1, "falling-tide: can't use the terminal: {e}")
  }

  match ending {
    :quit => 0
    :interrupted => 130  // as a shell reports Ctrl-C
  }
}
