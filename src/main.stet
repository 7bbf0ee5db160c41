// mangoes
//
// Plays Mangoes on the Quay on the terminal.
import cli
import io
import screen_io { ScreenIo }
import terminal
import extra/term_ui as ui
import ./app { App }
import ./view

// An auction card game where the cargo ripens while the bidding goes on.
data Options {
  deal: u32?,  // play deal number N, and not a random one
}

Options is cli.Cli { deal as "--deal N" }

// How long the program has to finish after a signal such as SIGTERM.
const time_to_stop = 5s

// A random deal's number is kept short, so that it's easy to pass on.
const random_deals = 1_000_000

// Takes over the terminal, runs the view until it ends, and then puts the terminal back.
fn run_on_screen(edit app: App) -> ui.Ending {
  (ending, received) = terminal.full_screen(time_to_stop, screen => with ScreenIo = screen.io() {
    ui.run(edit app, (edit draft, edit provider) => with ui.View = edit provider {
      view.show(edit draft)
    })
  })

  // If a signal stopped the program, it exits by that signal once main has returned.
  if received is some(signal) { Signals.exit_with_signal(signal) }
  ending
}

fn main() -> u8 {
  options = cli.read<Options>("mangoes") catch e { return cli.report(e) }
  var app = App.new(options.deal else u32(Random.below(random_deals)))
  ending = run_on_screen(edit app) catch e {
    return io.report(1, "mangoes: can't use the terminal: {e}")
  }

  match ending {
    :quit => 0
    :interrupted => 130  // as a shell reports Ctrl-C
  }
}
