// grouper ITEMS CATALOG
//
// Gathers a supplier's items into product pages, on a full screen.
import cli
import io
import screen_io { ScreenIo }
import sockets
import tasks
import terminal
import unix { SignalKind }
import extra/term_ui as ui
import ./app { App }
import ./catalog_file { CatalogFile, ChangedElsewhere }
import ./saved
import ./stock { Stock }
import ./supplier_file
import ./view

// Gathers the items in the CSV file ITEMS into product pages, and saves them as JSON in CATALOG.
// If CATALOG is already there, the work carries on from it.
data Options { items: cli.File, catalog: cli.File }

Options is cli.Cli { items as "ITEMS", catalog as "CATALOG" }

// How long the program has to give the terminal back after a signal, once the work is safe.
const time_to_stop = 5s

const stop_signals: List<SignalKind> = [:int, :term, :hup, :quit]

type Failure { message: LogLine }

type State { app: App, file: CatalogFile }

fn read_stock(path: Path) -> Stock {
  supplier_file.parse(io.read_text(path)) catch e {
    fail Failure { message: "can't read the items: {e}" }
  }
}

fn open_catalog(take stock: Stock, path: Path) -> State {
  file = CatalogFile.open(path)
  opened = file.decode(stock)
  var app = App.new(stock, opened.catalog)
  if file.is_out_of_date(app.stock, app.catalog) { app.saved = none }
  if not opened.lost_skus.is_empty() { app.dialog = :lost_items(opened.lost_skus) }
  State { app, file }
}

// After a failure the work stays on the screen, even if the worker was about to quit.
fn save_if_asked(edit state: State) {
  edit app = state.app
  request = app.save_request.take() else return
  app.dialog = none
  state.file.save(app.stock, app.catalog, request.overwrites_others) catch e {
    // The file may be someone else's, or the new one, since a save can fail at its last step.
    app.saved = none
    match e {
      ChangedElsewhere(_) => app.dialog = :changed_elsewhere(request.then_quits)
      io.Error(reason) => app.notice = "Not saved: {reason}"
    }

    return
  }

  app.note_saved()
  if request.then_quits { ui.quit() }
}

// Nobody can be asked after Ctrl-C or a hangup, so the work is kept without replacing the catalog.
// Returns false if it couldn't be.
fn rescue(app: App) -> Bool {
  name = save_under_free_name(saved.encode(app.stock, app.catalog)) catch e {
    Log.line("grouper: your unsaved changes are lost: {e}")
    return false
  }

  Log.line("grouper: the catalog with your unsaved changes is in {name}")
  true
}

// Returns the file's name. One that's taken may hold the only copy of someone's earlier work.
fn save_under_free_name(text: Str) -> Text {
  var number = 0
  loop {
    number += 1
    name = if number == 1 { "unsaved-catalog.json" } else { "unsaved-catalog-{number}.json" }
    io.save_new("./{name}", text) catch io.Error { reason: :exists, .. } { continue }
    return name
  }
}

fn run_view(edit state: State) -> ui.Ending {
  // No shortcut uses Alt, so Esc and a quick second key are two keys.
  options = ui.Options { uses_alt: false }
  ui.run(edit state, options, (edit draft, edit provider) => with ui.View = edit provider {
    view.show(edit draft.app)
    save_if_asked(edit draft)
  })
}

// Returns the exit code. A signal that reached `terminal.full_screen` would start its countdown,
// and no time is long enough for every step or rescue. So signals are read here until the work is
// safe.
fn run_and_rescue(edit state: State) -> u8 {
  sockets.ignore_signals(stop_signals, () => {
    (ending, received) = sockets.receive_signals(stop_signals, signals => {
      tasks.race(() => run_view(edit state), () => signals.next())
    })

    if ending is :quit and received is none { return 0 }

    is_safe = not state.app.has_unsaved_changes() or rescue(state.app)

    // This takes effect when main returns. It can't wait for `run`, because it also starts the time
    // limit that ends the program if the terminal hangs while it's being given back.
    if received is some(signal) { Signals.exit_with_signal(signal) }
    if is_safe { 130 } else { 1 }  // A shell reports Ctrl-C as 130.
  })
}

fn run(options: Options) -> u8 {
  stock = read_stock(options.items.path())
  var state = open_catalog(stock, options.catalog.path()) catch e {
    fail Failure { message: "can't open the catalog: {e}" }
  }

  (code, received) = terminal.full_screen(time_to_stop, screen => with ScreenIo = screen.io() {
    run_and_rescue(edit state)
  }) catch e {
    fail Failure { message: "can't use the terminal: {e}" }
  }

  // `full_screen` only gets a signal that comes just before `run_and_rescue` or just after it, when
  // there's no work to rescue. It has caught that one, so the program wouldn't otherwise end by it.
  if received is some(signal) { Signals.exit_with_signal(signal) }
  code
}

fn main() -> u8 {
  // No file is ever replaced or removed, except by the save that looks for other people's changes.
  claim never uses files except [files.read, io.save_new, CatalogFile.save]

  options = cli.read<Options>("grouper") catch e { return cli.report(e) }
  run(options) catch failure { io.report(1, "grouper: {failure.message}") }
}
