// The screen on which a page is written.
import extra/term_ui as ui
import extra/tui { Frame, Style }
import ./app { App }
import ./layout { Layout }
import ./linking { Status }
import ./question_view
import ./roster { Id }
import ./suggestions_view

// A narrower terminal has no room for the names beside the copy.
const min_columns_for_names = 72

// Each status differs by more than its color, for a terminal that has none.
table status_style(status: Status) -> Style {
  :linked(_)  => Style { color: :green, underline: true }
  :queried(_) => Style { color: :yellow, reverse: true }
  :left_alone => Style { italic: true }
}

const asked_style = Style { color: :cyan, reverse: true, bold: true }

pub fn show(edit state: App) {
  ui.with_size((columns, _) => ui.row(height: :fill, () => {
    title = "Page {state.page + 1} of {state.book.pages.size}"
    ui.panel(title, width: :fill, height: :fill, padding: (1, 0), () => editor(edit state))
    if columns >= min_columns_for_names { names_panel(state) }
  }))

  if copy state.question is some(question) {
    ui.component(
      "question {question.mention.span.start}",
      () => question_view.show(edit state, question),
    )
  } else {
    ui.label(about_cursor(state))
  }
}

pub fn keys(state: App) -> List<(Str, Str)> {
  if state.question is some(question) { return question_view.keys(question) }
  if state.suggestions is not none {
    return [("Tab", "write this name"), ("↑↓", "choose"), ("Esc", "close")]
  }

  [
    ("Tab", "complete"),
    ("^N", "next query"),
    ("^K", "this name"),
    ("^Z", "undo"),
    ("^E", "export"),
    ("^Q", "quit"),
  ]
}

fn names_panel(state: App) {
  mentions = state.current_page().mentions
  ui.panel("On this page", width: :fixed(28), height: :fill, padding: (1, 0), () => {
    var named = Map<Id, Int>()
    for mention in mentions {
      if mention.status is :queried(_) {
        ui.label("? {mention.text}", style: Style { color: :yellow })
      }

      if mention.student() is some(id) { named.increment(id) }
    }

    for id, count in named {
      times: Text = if count > 1 { " ×{count}" } else { "" }
      ui.label("✓ {state.book.roster.student(id).full_name}{times}", style: Style { color: :green })
    }
  })
}

fn about_cursor(state: App) -> Text {
  mention = state.mention_at_cursor() else return ""
  match mention.status {
    :linked(name) => "{mention.text}: counts for {state.book.roster.student(name.student).label()}"
    :queried(query) => "{mention.text}: {query.reason.question}"
    :left_alone => "{mention.text}: not a student"
  }
}

// While a question is open it has the keys, and the page scrolls to the name that it's about.
fn editor(edit state: App) {
  if state.question?.mention.span is some(asked) {
    return ui.with_size(
      (width, height) => page_text(edit state, asked.start, text_columns(width), height)
    )
  }

  ui.control("copy", width: :fill, height: :fill, _ => ui.with_size((width, height) => {
    ui.on_event(event => handle(edit state, event, text_columns(width), height))
    page_text(edit state, state.cursor, text_columns(width), height)
  }))
}

// The last column is for the cursor.
fn text_columns(width: Size) -> Size { max(width - 1, 1) }

fn page_text(edit state: App, in_view: Size, columns: Size, height: Size) {
  wrapped = Layout(state.text(), columns)
  (column, row) = wrapped.place_of(in_view)
  top_row = scrolled(state.top_row, row, wrapped.rows.size, max(height, 1))
  ui.canvas((edit frame) => {
    draw_rows(edit frame, state, wrapped, top_row)
    if state.question is none { frame.cursor = (min(column, columns), row - top_row) }
    if state.suggestions is some(open) {
      (start_column, start_row) = wrapped.place_of(open.completion.span.start)
      left = if start_row == row { max(start_column - 1, 0) } else { 0 }
      suggestions_view.draw(edit frame, state.book, open, (left, row - top_row))
    }
  })

  state.top_row = top_row
}

// Returns the top row that shows the cursor's row with the least scrolling.
fn scrolled(top_row: Size, cursor_row: Size, row_count: Size, height: Size) -> Size {
  min(top_row, max(row_count - height, 0)).clamp(max(cursor_row - height + 1, 0), cursor_row)
}

fn draw_rows(edit frame: Frame, state: App, wrapped: Layout, top_row: Size) {
  for row, span in wrapped.rows[top_row..].first_items(frame.rows) {
    line = tui.without_line_break(state.text()[span.start..span.end])
    styles = state.current_page().mentions
      .filter(mention => mention.span.overlaps(span))
      .map(mention => {
        is_asked = state.question?.mention.span == mention.span
        style = if is_asked { asked_style } else { status_style(mention.status) }
        tui.StyledRange { start: mention.span.start, end: mention.span.end, style }
      })

    frame.put_row(0, row, tui.styled_runs(line, styles, span.start))
  }
}

fn handle(edit state: App, event: tui.Event, columns: Size, height: Size) -> Bool {
  is_suggesting = state.suggestions is not none
  match event {
    :key(:tab, :plain) => state.complete()
    :key(:up, :plain) if is_suggesting => state.move_suggestion(-1)
    :key(:down, :plain) if is_suggesting => state.move_suggestion(1)
    :key(:escape, :plain) => state.close_suggestions()
    :paste(text) => state.insert(text)
    :key(:char(c), :plain) => state.insert("{c}")
    // A terminal that doesn't mark pastes may send their line breaks as Ctrl-J.
    :key(:enter, :plain) | :key(:char('j'), :ctrl) => state.insert("\n")
    :key(:backspace, :plain) | :key(:char('h'), :ctrl) => state.delete_back()
    :key(:delete, :plain) => state.delete_forward()
    :key(:char('w'), :ctrl) => state.delete_word()
    :key(:char('k'), :ctrl) => state.ask_at_cursor()
    :key(:left, :plain) => state.move_left()
    :key(:right, :plain) => state.move_right()
    :key(:up, :plain) => state.move_by_rows(-1, columns)
    :key(:down, :plain) => state.move_by_rows(1, columns)
    :key(:page_up, :plain) => state.move_by_rows(-height, columns)
    :key(:page_down, :plain) => state.move_by_rows(height, columns)
    :key(:home, :plain) => state.move_in_row(0, columns)
    :key(:end, :plain) => state.move_in_row(Size.largest(), columns)
    else => return false
  }

  true
}
