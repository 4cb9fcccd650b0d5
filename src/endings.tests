// Names that have a hyphen and an ordinary word after them, as "Chen-led" does.
import ./roster { Id }
import ./samples { book_of, book_with, maya, shown, student }

test "a name before a hyphen and a lower-case word counts, and is corrected" {
  var yearbook = book_of(["The Maya Chen-led band met a Chen-led choir and Chen-Lopez."])
  expect shown(yearbook) == "The [Maya Chen=1]-led band met a [Chen=1]-led choir and Chen-Lopez."
  yearbook.correct_student(maya, student("Maya", "Zheng"))
  expect shown(yearbook) == "The [Maya Zheng=1]-led band met a [Zheng=1]-led choir and Chen-Lopez."
}

test "a hyphenated name on the roster is read whole" {
  people = [student("Sara", "Min"), student("Min-jun", "Park")]
  expect shown(book_with(people, "Sara Min met Min-jun Park. Min-jun won."))
    == "[Sara Min=1] met [Min-jun Park=2]. [Min-jun=2] won."
}
