// The state of the editor, and what the writer can do to it. Nothing here uses the screen or files.
part typing, asking, suggesting, enrolling, updating, history

import unicode
import ./book { Answer, Book, Minimum, Page }
import ./completion { Completion }
import ./draft { Span }
import ./layout { Layout }
import ./linking { Mention }
import ./reports
import ./review { Action, Review }
import ./roster { Details, Id, Row, Student }
import ./words

pub table Screen | title: Str | key: Str {
  write          | "Write"    | "Esc"
  pages          | "Pages"    | "^P"
  roster         | "Roster"   | "^R"
  tally          | "Tally"    | "^T"
}

pub type App {
  pub readonly book: Book,
  // This goes up whenever the book changes, so that it's easy to tell whether it needs saving.
  pub readonly revision: Int = 0,
  past: List<Frozen<Version>> = [],
  future: List<Frozen<Version>> = [],
  // Whether the last thing done was to type or delete, so that one undo takes back a whole word.
  is_typing_word: Bool = false,
  pub readonly screen: Screen = :write,
  pub readonly page: Size = 0,
  // A byte offset in the page's text.
  pub readonly cursor: Size = 0,
  // The column that Up and Down aim for, across rows that are too short for it.
  goal_column: Size? = none,
  // The first row of the page that's on the screen.
  pub top_row: Size = 0,
  pub readonly question: Question? = none,
  pub readonly suggestions: Suggestions? = none,
  pub search: Text = "",
  // A row of the screen's list of students.
  pub selected: Size = 0,
  pub form: StudentForm? = none,
  // While this is open, it takes the place of the screen.
  pub readonly review: Review? = none,
  pub pairing: Pairing? = none,
  // This is shown until the next key.
  pub notice: Text = "",
  // The writer has asked for the copy and the list, which main then writes.
  pub wants_export: Bool = false,
  pub save_problem: Text? = none,
}
  // Main saves when the revision isn't the one it last saved, so no change may keep or reuse one.
  claim every method {
    @revision > old @revision or @revision == old @revision and identical(@book, old @book)
  }

pub fn App.new(take yearbook: Book) -> App {
  var state = App { book: yearbook }
  state.turn_to(0)
  if state.book.roster.students.is_empty() {
    state.notice =
      "The roster is empty. Add students with Ctrl-R, or start again with --roster FILE."
  }

  state
}

pub fn App.current_page(self) -> read Page { @book.pages[@page].value }

pub fn App.text(self) -> Str { @current_page().draft.text }

pub fn App.turn_to(edit self, page: Size) {
  @page = page
  @top_row = 0
  @move_to(@text().size)
}

pub fn App.go_to(edit self, screen: Screen) {
  @screen = screen
  @search.clear()
  @selected = 0
  @question = none
  @suggestions = none
}

pub fn App.add_page(edit self) {
  at = @page + 1
  @change((edit yearbook) => yearbook.insert_page(at))
  @turn_to(at)
  @go_to(:write)
}

pub fn App.move_page(edit self, step: Int) {
  from = @page
  to = from + step
  if not 0 <= to < @book.pages.size { return }
  @change((edit yearbook) => yearbook.swap_pages(from, to))
  @turn_to(to)
}

pub fn App.remove_page(edit self) {
  at = @page
  @change((edit yearbook) => yearbook.remove_page(at))
  @turn_to(min(at, @book.pages.size - 1))
  @notice = "Page {at + 1} was removed. Ctrl-Z brings it back."
}

pub fn App.change_minimum(edit self, step: Int) {
  minimum = Minimum.of(@book.minimum + step) else return
  @change((edit yearbook) => yearbook.minimum = minimum)
}

// Shows a message, with a reminder of any queries that are open.
pub fn App.announce(edit self, message: Str) {
  @notice = message
  if @book.query_count() > 0 {
    @notice.add(" The book has {reports.open_queries(@book.query_count())}.")
  }
}
