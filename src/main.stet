// short-sacks [--rank RANK] [--case N]
//
// Takes over the terminal, and runs the game until the player quits.
import cli
import io
import screen_io { ScreenIo }
import terminal
import extra/term_ui as ui
import ./cases { CaseNumber, Rank }
import ./desk { Desk }
import ./view

// Find the source of a grain depot's short sacks, with only a few weighings.
data Options {
  rank: Rank = :apprentice,  // how hard the case is
  number: CaseNumber?,       // play this case, and not a random one
}

Options is cli.Cli { rank as "--rank", number as "--case N" }

// How long the program has to finish after a signal such as SIGTERM.
const time_to_stop = 5s

// Takes over the terminal, runs the view until it ends, and then puts the terminal back.
fn run_on_screen(edit desk: Desk) -> ui.Ending {
  screen_options = ui.Options { uses_mouse: false, uses_alt: false }
  (ending, received) = terminal.full_screen(time_to_stop, screen => with ScreenIo = screen.io() {
    ui.run(edit desk, screen_options, (edit draft, edit provider) => with ui.View = edit provider {
      view.show(edit draft)
    })
  })

  // If a signal stopped the program, it exits by that signal once main has returned.
  if received is some(signal) { Signals.exit_with_signal(signal) }
  ending
}

fn main() -> u8 {
  options = cli.read<Options>("short-sacks") catch e { return cli.report(e) }
  var desk = Desk.new(options.rank, options.number else cases.random_number())
  ending = run_on_screen(edit desk) catch e {
    return io.report(1, "short-sacks: can't use the terminal: {e}")
  }

  match ending {
    :quit => 0
    :interrupted => 130  // as a shell reports Ctrl-C
  }
}
