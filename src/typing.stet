part of app

pub fn App.move_to(edit self, offset: Size) {
  @cursor = offset
  @goal_column = none
  @suggestions = none
  @is_typing_word = false
}

fn App.previous_offset(self) -> Size {
  if @cursor == 0 { 0 } else { unicode.grapheme_start(@text(), @cursor - 1) }
}

fn App.next_offset(self) -> Size {
  @cursor + unicode.first_graphemes(@text()[@cursor..], 1).size
}

pub fn App.move_left(edit self) { @move_to(@previous_offset()) }

pub fn App.move_right(edit self) { @move_to(@next_offset()) }

// Moves down by so many rows, or up if that's negative, when the text is wrapped at `columns`.
pub fn App.move_by_rows(edit self, rows: Int, columns: Size) {
  wrapped = Layout(@text(), columns)
  (column, row) = wrapped.place_of(@cursor)
  goal = @goal_column else column
  @move_to(wrapped.offset_at(goal, (row + rows).clamp(0, wrapped.rows.size - 1)))
  @goal_column = goal
}

pub fn App.move_in_row(edit self, column: Size, columns: Size) {
  wrapped = Layout(@text(), columns)
  @move_to(wrapped.offset_at(column, wrapped.place_of(@cursor).1))
}

pub fn App.insert(edit self, typed: Str) {
  @replace(Span { start: @cursor, end: @cursor }, as_copy(typed))
}

pub fn App.delete_back(edit self) {
  @replace(Span { start: @previous_offset(), end: @cursor }, "")
}

pub fn App.delete_forward(edit self) { @replace(Span { start: @cursor, end: @next_offset() }, "") }

// Deletes back to the start of the word, or of the spaces and the word before them.
pub fn App.delete_word(edit self) {
  (before_spaces, _) = unicode.split_suffix_where(@text()[..@cursor], c => c.is_space())
  (before_word, _) = unicode.split_suffix_where(before_spaces, c => not c.is_space())
  @replace(Span { start: before_word.size, end: @cursor }, "")
}

fn App.replace(edit self, span: Span, replacement: Str) {
  if span.start == span.end and replacement.is_empty() { return }
  page = @page
  is_one_character = span.end - span.start <= 4 and replacement.char_count() <= 1
  extends_step = @is_typing_word and is_one_character and replacement is not " " | "\n"
  @change(
    extends_step: extends_step,
    (edit yearbook) => yearbook.type_over(page, span, replacement),
  )
  @move_to(span.start + replacement.size)
  @is_typing_word = is_one_character
  @suggest()
}

// Pasted text has its own line breaks and accents, and may have controls that no printer wants.
fn as_copy(typed: Str) -> Text {
  var text = ""
  for c in unicode.nfc(typed.replace("\r\n", "\n")).chars {
    match c {
      '\n' | '\r' | '\u{b}' | '\u{c}' | '\u{85}' | '\u{2028}' | '\u{2029}' => text.push('\n')
      '\t' => text.push(' ')
      else => if unicode.category(c) is not :control { text.push_char(c) }
    }
  }

  text
}
