// grouper ITEMS
//
// Gathers a supplier's items into product pages, on a full screen.
import cli
import io
import screen_io { ScreenIo }
import terminal
import extra/term_ui as ui
import ./app { App }
import ./stock { Stock }
import ./view

// Gathers the items in the CSV file ITEMS into product pages.
data Options { items: cli.File }

Options is cli.Cli { items as "ITEMS" }

// How long the program has to finish after a signal such as SIGTERM.
const time_to_stop = 5s

type Failure { message: LogLine }

fn read_stock(path: Path) -> Stock {
  Stock.from_csv(io.read_text(path)) catch e {
    fail Failure { message: "can't read the items: {e}" }
  }
}

// Takes over the terminal, runs the view until it ends, and then puts the terminal back.
fn run_on_screen(edit app: App) -> ui.Ending {
  (ending, received) = terminal.full_screen(time_to_stop, screen => with ScreenIo = screen.io() {
    // No shortcut uses Alt, so Esc and a quick second key are two keys.
    options = ui.Options { uses_alt: false }
    ui.run(edit app, options, (edit draft, edit provider) => with ui.View = edit provider {
      view.show(edit draft)
    })
  }) catch e {
    fail Failure { message: "can't use the terminal: {e}" }
  }

  // This takes effect when main returns.
  if received is some(signal) { Signals.exit_with_signal(signal) }
  ending
}

fn run(options: Options) -> ui.Ending {
  var app = App.new(read_stock(options.items.path()))
  run_on_screen(edit app)
}

fn main() -> u8 {
  options = cli.read<Options>("grouper") catch e { return cli.report(e) }
  ending = run(options) catch failure { return io.report(1, "grouper: {failure.message}") }
  match ending {
    :quit => 0
    :interrupted => 130  // as a shell reports Ctrl-C
  }
}
