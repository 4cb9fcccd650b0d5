// Writes generated rows as a file from the office.
import ./roster { Details }

// A file that repeats an ID is refused, so only the first row keeps it.
pub fn without_repeated_ids(rows: [Details]) -> List<Details> {
  var seen = Set<Text>()
  rows.map(row => if seen.add(row.school_id) { row } else { Details { ..row, school_id: "" } })
}

// There's a column for notes only if a row has one.
pub fn file_of(rows: [Details]) -> Text {
  has_notes = rows.any(row => not row.note.is_empty())
  var file = "id,first,last,preferred,grade"
  if has_notes { file.add(",note") }
  for row in rows {
    file.add("\n{row.school_id},{row.first},{row.last},{row.preferred},{row.grade}")
    if has_notes { file.add(",{row.note}") }
  }

  file
}
