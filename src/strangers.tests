// Names that are only partly a student's, and what their queries take in.
import ./roster { Id }
import ./samples { ana, answer, book_of, book_with, shown, student }

test "a first name that particles join to a stranger's surname is queried with it" {
  var yearbook = book_of(["Ana de la Cruz met Ana del Rio."])
  expect shown(yearbook) == "[Ana de la Cruz=3] met [Ana del Rio?]."
  answer(edit yearbook, each => each is :not_a_student)
  yearbook.correct_student(ana, student("Anna", "de la Cruz"))
  expect shown(yearbook) == "[Anna de la Cruz=3] met (Ana del Rio)."
}

test "a surname that particles join to a stranger's first name is queried with it" {
  expect shown(book_with([student("Leo", "Rio")], "Leo Rio met Maria del Rio."))
    == "[Leo Rio=1] met [Maria del Rio?]."
}
