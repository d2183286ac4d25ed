// last-clam-open [--seed N]
//
// Runs the game on the terminal until the player quits.
import cli
import io
import screen_io { ScreenIo }
import terminal
import extra/term_ui as ui
import ./app { App }
import ./game
import ./lag { Backlog }
import ./view

// Feed for as long as you dare, judging unseen foul water by the way your neighbors snap shut.
data Options {
  seed: u64?,  // play the river with this number, in place of a random one
}

Options is cli.Cli { seed as "--seed N" }

// How long the program has to finish after a signal such as SIGTERM.
const time_to_stop = 5s

// Takes over the terminal, runs the view until it ends, and then puts the terminal back.
pub fn run_on_screen(edit app: App) -> ui.Ending {
  (ending, received) = terminal.full_screen(time_to_stop, screen => with ScreenIo = screen.io() {
    options = ui.Options { uses_mouse: false }

    // The library reaches the terminal through the Listener, which fills the Backlog while a draw
    // waits. The view takes its size from the Listener too, and holds the river back until the
    // Backlog has been handed over.
    with Backlog = lag.BacklogState.new(), ScreenIo = lag.Listener {} {
      ui.run(edit app, options, (edit draft, edit provider) => with ui.View = edit provider {
        view.show(edit draft, ScreenIo.size(), Backlog.is_caught_up())
      })
    }
  })

  // If a signal stopped the program, it exits by that signal once main has returned.
  if received is some(signal) { Signals.exit_with_signal(signal) }
  ending
}

fn main() -> u8 {
  options = cli.read<Options>("last-clam-open") catch e { return cli.report(e) }
  var app = App.new(options.seed else u64(Random.below(game.short_seeds)))
  ending = run_on_screen(edit app) catch e {
    return io.report(1, "last-clam-open: can't use the terminal: {e}")
  }

  match ending {
    :quit => 0
    :interrupted => 130  // as a shell reports Ctrl-C
  }
}
