// Misspelled full names that lack some of their capitals.
import ./roster { Id }
import ./samples { choose, sample_book, shown }

test "a misspelling of a long surname is queried in lower case" {
  expect shown(sample_book("Priya Raghunathan won. Priya ragunatan bowed. priya ragunathan left."))
    == "[Priya Raghunathan=12] won. [Priya ragunatan?] bowed. [priya ragunathan?] left."

  var yearbook = sample_book("Katelyn van der Berg won. Katelyn van den burg bowed.")
  expect yearbook.query_count() == 1
  choose(edit yearbook, Id(9))
  expect shown(yearbook) == "[Katelyn van der Berg=9] won. [Katelyn van der Berg=9] bowed."
}

test "an ordinary word isn't taken for a short surname" {
  expect shown(sample_book("Maya Chen won. Maya then left."))
    == "[Maya Chen=1] won. [Maya=1] then left."
}
