// The screen on which a page is written.
import extra/term_ui as ui
import extra/tui { Frame }
import ./app { App }
import ./layout { Layout }

pub fn show(edit state: App) {
  title = "Page {state.page + 1} of {state.book.pages.size}"
  ui.panel(title, width: :fill, height: :fill, padding: (1, 0), () => editor(edit state))
}

fn editor(edit state: App) {
  ui.control("copy", width: :fill, height: :fill, has_focus => ui.with_size((width, height) => {
    // The last column is for the cursor.
    columns = max(width - 1, 1)
    ui.on_event(event => handle(edit state, event, columns, height))

    wrapped = Layout(state.text(), columns)
    (column, row) = wrapped.place_of(state.cursor)
    top_row = scrolled(state.top_row, row, wrapped.rows.size, max(height, 1))
    ui.canvas((edit frame) => {
      draw_rows(edit frame, state, wrapped, top_row)
      if has_focus { frame.cursor = (min(column, columns), row - top_row) }
    })

    state.top_row = top_row
  }))
}

// Returns the top row that shows the cursor's row with the least scrolling.
fn scrolled(top_row: Size, cursor_row: Size, row_count: Size, height: Size) -> Size {
  min(top_row, max(row_count - height, 0)).clamp(max(cursor_row - height + 1, 0), cursor_row)
}

fn draw_rows(edit frame: Frame, state: App, wrapped: Layout, top_row: Size) {
  for row, span in wrapped.rows[top_row..].first_items(frame.rows) {
    line = tui.without_line_break(state.text()[span.start..span.end])
    frame.put_row(0, row, tui.styled_runs(line, [], span.start))
  }
}

fn handle(edit state: App, event: tui.Event, columns: Size, height: Size) -> Bool {
  match event {
    :paste(text) => state.insert(text)
    :key(:char(c), :plain) => state.insert("{c}")
    // A terminal that doesn't mark pastes may send their line breaks as Ctrl-J.
    :key(:enter, :plain) | :key(:char('j'), :ctrl) => state.insert("\n")
    :key(:backspace, :plain) | :key(:char('h'), :ctrl) => state.delete_back()
    :key(:delete, :plain) => state.delete_forward()
    :key(:char('w'), :ctrl) => state.delete_word()
    :key(:left, :plain) => state.move_left()
    :key(:right, :plain) => state.move_right()
    :key(:up, :plain) => state.move_by_rows(-1, columns)
    :key(:down, :plain) => state.move_by_rows(1, columns)
    :key(:page_up, :plain) => state.move_by_rows(-height, columns)
    :key(:page_down, :plain) => state.move_by_rows(height, columns)
    :key(:home, :plain) => state.move_in_row(0, columns)
    :key(:end, :plain) => state.move_in_row(Size.largest(), columns)
    else => return false
  }

  true
}
