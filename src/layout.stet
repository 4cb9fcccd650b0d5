// Wraps a page's text into rows, and converts between offsets and places on the screen.
import unicode
import extra/tui
import ./draft { Span }

// Each row has the space or the line break that it ends at. There's always at least one.
pub type Layout { text: Str, pub readonly rows: List<Span> }

pub fn Layout.new(text: Str, columns: Size) -> Layout {
  var rows = List<Span>(), start = 0
  for runs in tui.wrap([tui.Run { text }], columns) {
    end = start + runs.sum(run => run.text.size)
    if end > start { rows.push(Span { start, end }) }
    start = end
  }

  if rows.is_empty() or text.ends_with("\n") { rows.push(Span { start, end: start }) }
  Layout { text, rows }
}

// Returns the column and the row of the cursor at this offset.
pub fn Layout.place_of(self, offset: Size) -> (Size, Size) {
  row = @rows.partition_point(span => span.start <= offset) - 1
  (tui.display_width(@text[@rows[row].start..offset]), row)
}

// Returns the last offset in this row that isn't beyond the column.
pub fn Layout.offset_at(self, column: Size, row: Size) -> Size {
  span = @rows[row]
  is_last = row == @rows.size - 1
  var offset = span.start, width = 0
  for grapheme in unicode.graphemes(@text[span.start..span.end]) {
    width += tui.display_width(grapheme)

    // The end of a row is the start of the next.
    if width > column or not is_last and offset + grapheme.size == span.end { break }
    offset += grapheme.size
  }

  offset
}
