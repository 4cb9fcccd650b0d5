// The list of names that appears at the cursor.
import unicode
import extra/tui { Frame, Style }
import ./app { Suggestions }
import ./book { Book }
import ./tally

const max_rows = 6

// It goes below the cursor's row, or above it if there's more room there.
pub fn draw(edit frame: Frame, yearbook: Book, suggestions: Suggestions, cursor: (Int, Int)) {
  (column, row) = cursor
  students = suggestions.completion.students
  room_below = frame.rows - row - 1
  wanted = min(students.size, max_rows)
  is_below = room_below >= wanted or room_below >= row
  height = min(wanted, if is_below { room_below } else { row })
  if height <= 0 { return }

  // Showing the counts helps a writer to notice who still needs a mention.
  counts = tally.counts(yearbook)
  first = max(suggestions.selected - height + 1, 0)
  lines = students[first..first + height].map(id => {
    count: Text = if counts.get(id) is some(times) { "×{times}" } else { "not yet mentioned" }
    " {yearbook.roster.student(id).label()} · {count} "
  })

  width = min(lines.map(line => tui.display_width(line)).max() else 0, frame.columns)
  top = if is_below { row + 1 } else { row - height }
  for at, line in lines {
    is_selected = first + at == suggestions.selected
    style = Style { color: :white, background: :blue, reverse: is_selected, bold: is_selected }
    frame.put(min(column, frame.columns - width), top + at, unicode.fit(line, width), style)
  }
}
