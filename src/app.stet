// The state of the editor, and what the writer can do to it. Nothing here uses the screen or files.
part typing, asking, suggesting

import unicode
import ./book { Answer, Book, Page }
import ./completion { Completion }
import ./draft { Span }
import ./layout { Layout }
import ./linking { Mention }
import ./roster { Id, Name }
import ./words

pub type App {
  pub readonly book: Book,
  // This goes up whenever the book changes, so that it's easy to tell whether it needs saving.
  pub readonly revision: Int = 0,
  pub readonly page: Size = 0,
  // A byte offset in the page's text.
  pub readonly cursor: Size = 0,
  // The column that Up and Down aim for, across rows that are too short for it.
  goal_column: Size? = none,
  // The first row of the page that's on the screen.
  pub top_row: Size = 0,
  pub readonly question: Question? = none,
  pub readonly suggestions: Suggestions? = none,
  // This is shown until the next key.
  pub notice: Text = "",
  pub save_problem: Text? = none,
}

pub fn App.new(take yearbook: Book) -> App {
  var state = App { book: yearbook }
  state.turn_to(0)
  state
}

pub fn App.current_page(self) -> read Page { @book.pages[@page].value }

pub fn App.text(self) -> Str { @current_page().draft.text }

pub fn App.turn_to(edit self, page: Size) {
  @page = page
  @top_row = 0
  @move_to(@text().size)
}

// Every change to the book goes through here.
fn App.change<R: Owned>(edit self, apply: fn(edit Book) -> R) -> R {
  @revision += 1
  apply(edit @book)
}
