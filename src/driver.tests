// Types into the whole view, with no terminal.
import extra/term_ui as ui
import extra/tui { Frame }
import ./app { App }
import ./book { Book }
import ./roster_csv
import ./samples
import ./view

pub const up = "\x1b[A"
pub const down = "\x1b[B"
pub const right = "\x1b[C"
pub const left = "\x1b[D"
pub const home = "\x1b[H"
pub const end = "\x1b[F"
pub const delete = "\x1b[3~"
pub const backspace = "\x7f"
pub const escape = "\x1b"

pub fn ctrl(letter: u8) -> Text { "{Char(letter - 'a' + 1)}" }

pub data Driver { state: App, session: ui.Session }

// Opens a book of these pages, with the sample school's roster.
pub fn Driver.new(pages: [Str], size: (Int, Int) = (80, 24)) -> Driver {
  Driver { state: App(samples.book_of(pages)), session: ui.Session.new(size) }
}

pub fn Driver.of(take yearbook: Book) -> Driver {
  Driver { state: App(yearbook), session: ui.Session.new((80, 24)) }
}

// Opens the book with a newer roster, as --roster does.
pub fn reviewing(take yearbook: Book, file: Str) -> Driver {
  var writer = Driver.of(yearbook)
  writer.state.take_in(roster_csv.read(file))
  writer
}

pub fn Driver.frame(edit self) -> Frame {
  edit state = @state
  @session.render((edit provider) => with ui.View = edit provider { view.show(edit state) })
}

// Types the keys, and returns the screen's text.
pub fn Driver.press(edit self, keys: Str) -> Text {
  _ = @frame()
  @session.send_keys(keys, uses_alt: false)
  @frame().text()
}

// Types the keys, and returns the book with its links shown.
pub fn Driver.book_after(edit self, keys: Str) -> Text {
  _ = @press(keys)
  samples.shown(@state.book)
}
