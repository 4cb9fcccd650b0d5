// Full names that have the preferred name in quotation marks.
import ./roster { Id }
import ./samples { bobby, book_of, shown, student }

test "a quoted preferred name is part of one full name, through its corrections" {
  var yearbook = book_of(["Robert “Bobby” Diaz scored. Diaz waved."])
  expect shown(yearbook) == "[Robert “Bobby” Diaz=2] scored. [Diaz=2] waved."
  yearbook.correct_student(bobby, student("Roberto", "Díaz", preferred: "Beto"))
  expect shown(yearbook) == "[Roberto “Beto” Díaz=2] scored. [Díaz=2] waved."
  yearbook.correct_student(bobby, student("Roberto", "Díaz"))
  expect shown(yearbook) == "[Roberto Díaz=2] scored. [Díaz=2] waved."
}
