// short-sacks [--rank RANK] [--case N]
//
// Takes over the terminal, and runs the game until the player quits.
import cli
import io
import screen_io { ScreenIo }
import terminal
import extra/term_ui as ui
import ./app { App }
import ./cases { CaseNumber, Rank }

// Find the source of a grain depot's short sacks, with only a few weighings.
data Options {
  rank: Rank?,          // start a case at this rank
  number: CaseNumber?,  // start this case, and not a random one
}

Options is cli.Cli { rank as "--rank", number as "--case N" }

// How long the program has to finish after a signal such as SIGTERM.
const time_to_stop = 5s

// Takes over the terminal, runs the view until it ends, and then puts the terminal back.
fn run_on_screen(edit game: App) -> ui.Ending {
  screen_options = ui.Options { uses_mouse: false, uses_alt: false }
  (ending, received) = terminal.full_screen(time_to_stop, screen => with ScreenIo = screen.io() {
    ui.run(edit game, screen_options, (edit draft, edit provider) => with ui.View = edit provider {
      app.show(edit draft)
    })
  })

  // If a signal stopped the program, it exits by that signal once main has returned.
  if received is some(signal) { Signals.exit_with_signal(signal) }
  ending
}

fn main() -> u8 {
  options = cli.read<Options>("short-sacks") catch e { return cli.report(e) }
  var game = App.new()
  if options.rank is not none or options.number is not none {
    game.start_case(options.rank else :apprentice, options.number)
  }

  ending = run_on_screen(edit game) catch e {
    return io.report(1, "short-sacks: can't use the terminal: {e}")
  }

  match ending {
    :quit => 0
    :interrupted => 130  // as a shell reports Ctrl-C
  }
}
