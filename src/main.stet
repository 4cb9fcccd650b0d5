// yearbook
//
// Edits a yearbook's copy on the terminal until the writer quits.
import cli
import io
import screen_io { ScreenIo }
import terminal
import extra/term_ui as ui
import ./app { App }
import ./book { Book }
import ./roster { Roster }
import ./view

// Edits a yearbook's copy.
data Options is cli.Cli {}

// How long the program has to finish after a signal such as SIGTERM.
const time_to_stop = 5s

fn run_on_screen(edit state: App) -> ui.Ending {
  // Without the mouse, the terminal's own selecting and copying work as usual.
  options = ui.Options { uses_mouse: false, uses_alt: false }
  (ending, received) = terminal.full_screen(time_to_stop, screen => with ScreenIo = screen.io() {
    ui.run(edit state, options, (edit draft, edit provider) => with ui.View = edit provider {
      view.show(edit draft)
    })
  })

  // If a signal stopped the program, it exits by that signal once main has returned.
  if received is some(signal) { Signals.exit_with_signal(signal) }
  ending
}

fn main() -> u8 {
  _ = cli.read<Options>("yearbook") catch e { return cli.report(e) }
  var state = App(Book(Roster.new(), []))
  ending = run_on_screen(edit state) catch e {
    return io.report(1, "yearbook: can't use the terminal: {e}")
  }

  match ending {
    :quit => 0
    :interrupted => 130  // as a shell reports Ctrl-C
  }
}
