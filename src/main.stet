// packlist FOLDER
//
// Checks a shipment's cartons against its invoice, on a full screen. The shipment is saved in
// FOLDER at each change.
import cli
import io
import screen_io { ScreenIo }
import terminal
import extra/term_ui as ui
import ./app { App }
import ./storage
import ./view

// Checks a packing list against its invoice, and keeps it in FOLDER.
data Options { folder: cli.File }

Options is cli.Cli { folder as "FOLDER" }

// Nothing is saved until the folder has been locked and its file has been read.
claim before storage.save(_, _) { storage.load returned _ }
claim before storage.load(opened) { lock_folder(opened) returned _ }

claim never uses files except [
  lock_folder,
  storage.load,
  storage.save,
  storage.save_exports,
  storage.is_export_out_of_date,
]

// How long the program has to finish after a signal such as SIGTERM.
const time_to_stop = 5s
const retry_interval = 2s

type Failure { message: LogLine }

fn save(folder: Path, edit app: App) {
  storage.save(folder, app.list.value)
  app.saving = :saved
}

// She can go on working while the disk is full or the file is another's, and the save is tried
// again.
fn autosave(folder: Path, edit app: App) {
  is_due = match app.saving {
    :saved => false
    :due => true
    :failed(_) => ui.every("retry", retry_interval)
  }

  if is_due {
    save(folder, edit app) catch e { app.saving = :failed("{e}") }
  }
}

fn export(folder: Path, edit app: App) {
  app.is_export_due = false
  app.exported = :unjudged
  storage.save_exports(folder, app.list.value) catch e {
    app.notice = "The export failed: {e}"
    return
  }

  kind = if app.list.is_final { "the final list" } else { "a draft" }
  app.notice = "Exported {kind} as packing-list.csv and packing-list.txt."
}

fn judge_export(folder: Path, edit app: App) {
  app.exported = if storage.is_export_out_of_date(folder, app.list.value) {
    :out_of_date
  } else {
    :fine
  }
}

// Takes over the terminal, runs the view until it ends, and then puts the terminal back.
fn run_on_screen(folder: Path, edit app: App) -> ui.Ending {
  (ending, received) = terminal.full_screen(time_to_stop, screen => with ScreenIo = screen.io() {
    ui.run(edit app, (edit draft, edit provider) => with ui.View = edit provider {
      view.show(edit draft)
      autosave(folder, edit draft)
      if draft.is_export_due { export(folder, edit draft) }
      if draft.exported is :unjudged { judge_export(folder, edit draft) }
    })
  })

  // If a signal stopped the program, it exits by that signal once main has returned.
  if received is some(signal) { Signals.exit_with_signal(signal) }
  ending
}

// Two runs on one shipment would each save over the other's changes.
fn lock_folder(folder: Path) -> io.Lock {
  io.make_folders(folder)
  io.lock("{folder}/", 0s)
}

fn run(folder: Path) -> ui.Ending {
  _lock = lock_folder(folder) catch e {
    if e.reason is :busy {
      fail Failure { message: "that shipment is open in another window" }
    }

    fail Failure { message: "can't use that folder: {e}" }
  }

  list = storage.load(folder) catch e { fail Failure { message: "can't read shipment.json: {e}" } }
  var app = App.new(list)
  judge_export(folder, edit app)
  ending = run_on_screen(folder, edit app) catch e {
    save_or_print(folder, edit app)
    fail Failure { message: "can't use the terminal: {e}" }
  }

  save_or_print(folder, edit app)
  ending
}

fn save_or_print(folder: Path, edit app: App) {
  if app.saving is :saved { return }
  save(folder, edit app) catch e {
    Console.print(storage.encode(app.list.value))
    fail Failure { message: "can't save shipment.json, so it's printed above: {e}" }
  }
}

fn main() -> u8 {
  options = cli.read<Options>("packlist") catch e { return cli.report(e) }
  ending = run(options.folder.path()) catch failure {
    return io.report(1, "packlist: {failure.message}")
  }

  match ending {
    :quit => 0
    :interrupted => 130  // as a shell reports Ctrl-C
  }
}
