// An answer replaces the whole of a wrong name, and leaves no piece of it behind.
import ./roster { Id, Student }
import ./samples { answer, book_with, choose, shown, student }

fn people() -> List<Student> {
  [student("Katelyn", "van der Berg"), student("Marcus", "King Jr.")]
}

test "the query on a misspelled surname takes in the word before it" {
  var yearbook = book_with(people(), "We saw Katie van der Burg win.")
  choose(edit yearbook, Id(1))
  expect shown(yearbook) == "We saw [Katelyn van der Berg=1] win."
}

test "the word before a misspelled surname can be set aside" {
  var yearbook = book_with(people(), "We saw Goalie van der Burg win.")
  answer(edit yearbook, each => each is :only(_))
  expect shown(yearbook) == "We saw (Goalie) [van der Burg?] win."
  choose(edit yearbook, Id(1))
  expect shown(yearbook) == "We saw (Goalie) [Katelyn van der Berg=1] win."
}

test "Jnr is a suffix" {
  var yearbook = book_with(people(), "I saw Marcus King, Jnr. win.")
  choose(edit yearbook, Id(2))
  expect shown(yearbook) == "I saw [Marcus King Jr.=2] win."
}
