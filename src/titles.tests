// Bare names after words that may be an adult's title.
import ./samples { maya, sample_book, shown, student }

test "a bare name after Sgt. or coach is queried, and isn't corrected" {
  var yearbook = sample_book("Maya Chen hugged her father, Sgt. Chen, and thanked coach Chen.")
  rest = "hugged her father, Sgt. [Chen?], and thanked coach [Chen?]."
  expect shown(yearbook) == "[Maya Chen=1] {rest}"
  yearbook.correct_student(maya, student("Maya", "Cheng"))
  expect shown(yearbook) == "[Maya Cheng=1] {rest}"
}

test "miss is no title, and Coach is always one" {
  expect shown(sample_book("Maya Chen left. We will miss Chen, said Coach Chen."))
    == "[Maya Chen=1] left. We will miss [Chen=1], said Coach Chen."
}
