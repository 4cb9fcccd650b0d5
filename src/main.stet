// yearbook FOLDER [--roster FILE]
//
// Edits a yearbook's copy on the terminal. The book is saved in FOLDER as it changes.
import cli
import io
import screen_io { ScreenIo }
import terminal
import extra/term_ui as ui
import ./app { App }
import ./book { Book }
import ./book_json
import ./reports
import ./roster { Roster, Row }
import ./roster_csv
import ./view

// Edits the yearbook in FOLDER, and checks its names against the school's roster.
data Options {
  folder: cli.File,
  roster: cli.File?,  // start or update the book's roster from this CSV file
}

Options is cli.Cli { folder as "FOLDER", roster as "--roster FILE" }

// How long the program has to finish after a signal such as SIGTERM.
const time_to_stop = 5s
const save_interval = 500ms

type Failure { message: LogLine }

// `saved_revision` is the one that the folder holds, if it holds any.
type State { app: App, saved_revision: Int? }

fn State.is_saved(self) -> Bool { @saved_revision == @app.revision }

fn read_roster(path: Path) -> List<Row> {
  roster_csv.read(io.read(path)) catch e { fail Failure { message: "can't use the roster: {e}" } }
}

// Two editors on one book would each save over the other's work.
fn lock(folder: Path) -> io.Lock {
  {
    io.make_folders(folder)
    io.lock("{folder}/", 0s)
  } catch e {
    if e.reason is :busy {
      fail Failure { message: "that book is open in another editor" }
    }

    fail Failure { message: "can't open the folder: {e}" }
  }
}

fn load(folder: Path) -> Book {
  bytes = io.read("{folder}/book.json") catch e {
    if e.reason is :missing { return Book(Roster.new(), []) }
    fail Failure { message: "can't read the book: {e}" }
  }

  book_json.decode(bytes) catch e { fail Failure { message: "book.json is damaged: {e}" } }
}

fn open(folder: Path, rows: [Row]) -> State {
  var yearbook = load(folder)
  if rows.is_empty() { return State { app: App(yearbook), saved_revision: 0 } }

  if not yearbook.roster.students.is_empty() {
    var editor = App(yearbook)
    editor.take_in(rows)
    return State { app: editor, saved_revision: 0 }
  }

  yearbook.enroll(rows)
  State { app: App(yearbook), saved_revision: none }
}

fn save(folder: Path, edit state: State) {
  if state.is_saved() { return }
  io.save("{folder}/book.json", book_json.encode(state.app.book))
  state.saved_revision = state.app.revision
}

// After a failure, writing goes on and the save is tried again.
fn autosave(folder: Path, edit state: State) {
  if not state.is_saved() and ui.every("save", save_interval) {
    state.app.save_problem = none
    save(folder, edit state) catch e { state.app.save_problem = "{e}" }
  }
}

fn export(folder: Path, edit state: App) {
  state.wants_export = false
  {
    io.save("{folder}/copy.txt", reports.copy_text(state.book))
    io.save("{folder}/too-rare.txt", reports.too_rare_text(state.book))
  } catch e {
    state.notice = "Not exported: {e}"
    return
  }

  state.announce("Wrote copy.txt and too-rare.txt.")
}

fn run_on_screen(folder: Path, edit state: State) -> ui.Ending {
  // Without the mouse, the terminal's own selecting and copying work as usual.
  options = ui.Options { uses_mouse: false, uses_alt: false }
  (ending, received) = terminal.full_screen(time_to_stop, screen => with ScreenIo = screen.io() {
    ui.run(edit state, options, (edit draft, edit provider) => with ui.View = edit provider {
      view.show(edit draft.app)
      if draft.app.wants_export { export(folder, edit draft.app) }
      autosave(folder, edit draft)
    })
  }) catch e {
    fail Failure { message: "can't use the terminal: {e}" }
  }

  // If a signal stopped the program, it exits by that signal once main has returned.
  if received is some(signal) { Signals.exit_with_signal(signal) }
  ending
}

fn run(options: Options) -> ui.Ending {
  folder = options.folder.path()
  rows = if options.roster is some(file) { read_roster(file.path()) } else { [] }
  _lock = lock(folder)
  var state = open(folder, rows)
  ending = run_on_screen(folder, edit state)
  save(folder, edit state) catch e {
    Console.print(book_json.encode(state.app.book))
    fail Failure { message: "can't save the book, so book.json is printed above: {e}" }
  }

  ending
}

fn main() -> u8 {
  options = cli.read<Options>("yearbook") catch e { return cli.report(e) }
  ending = run(options) catch failure { return io.report(1, "yearbook: {failure.message}") }
  match ending {
    :quit => 0
    :interrupted => 130  // as a shell reports Ctrl-C
  }
}
