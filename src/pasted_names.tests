// Names that have a word processor's hyphens and apostrophes.
import ./roster { Id }
import ./samples { book_with, choose, sample_book, shown, student }

test "a name with a non-breaking hyphen or a left quotation mark is replaced whole" {
  var yearbook = book_with(
    [student("Mary-Kate", "Olsen"), student("Sean", "O'Brien")],
    "Mary\u{2011}Kate Olsen met Sean O‘Brien.",
  )
  expect shown(yearbook) == "[Mary\u{2011}Kate Olsen?] met [Sean O‘Brien?]."
  for id in [Id(1), Id(2)] { choose(edit yearbook, id) }
  expect shown(yearbook) == "[Mary-Kate Olsen=1] met [Sean O'Brien=2]."
}

test "an en dash may be in a name or between two" {
  var yearbook = sample_book("Zoë O'Brien–Kowalski ran.")
  expect yearbook.query_count() == 1
  choose(edit yearbook, Id(7))
  expect shown(yearbook) == "[Zoë O'Brien-Kowalski=7] ran."
  expect shown(sample_book("Maya Chen met Bobby Diaz. The Chen–Diaz final was long."))
    == "[Maya Chen=1] met [Bobby Diaz=2]. The [Chen=1]–[Diaz=2] final was long."
}
