// Bare names after words that may be an adult's title.
import ./driver { Driver }
import ./roster { Form, Id }
import ./samples { book_with, choose, maya, sample_book, shown, student }

test "a bare name after Sgt. or coach is queried, and isn't corrected" {
  var yearbook = sample_book("Maya Chen hugged her father, Sgt. Chen, and thanked coach Chen.")
  rest = "hugged her father, Sgt. [Chen?], and thanked coach [Chen?]."
  expect shown(yearbook) == "[Maya Chen=1] {rest}"
  yearbook.correct_student(maya, student("Maya", "Cheng"))
  expect shown(yearbook) == "[Maya Cheng=1] {rest}"
}

test "miss is no title, and Coach is always one" {
  expect shown(sample_book("Maya Chen left. We will miss Chen, said Coach Chen."))
    == "[Maya Chen=1] left. We will miss [Chen=1], said Coach Chen."
}

const titles: List<Str> = [
  "Sgt.", "Lt.", "Capt.", "Fr.", "Sra.", "Mme.", "Supt.", "Sen.", "Drs.", "Sgt", "mr.", "mrs.",
  "ms.", "mx.", "dr.", "prof.", "rev.", "mr", "coach", "principal", "professor", "superintendent",
  "nurse", "officer", "vice-principal",
]

test "no bare name after such a title counts or is respelled unasked, and the title always stays" {
  title = each(titles)
  member = each(
    student("Robert", "Kowalski", preferred: "Bobby"),
    student("Ana", "de la Cruz"),
    student("Will", "Young"),
    student("Sukarno", ""),
  )
  (full, bare) = (member.full_name, member.spelled(each(Form.surname, Form.given, Form.first)))
  var yearbook = book_with([member], "{full} met {title} {bare}")
  expect shown(yearbook) == "[{full}=1] met {title} [{bare}?]"

  var corrected = copy yearbook
  corrected.correct_student(Id(1), student("Zed", "Zed"))
  expect shown(corrected) == "[Zed Zed=1] met {title} [{bare}?]"

  settled = "[{full}=1] met {title} [{full}=1]"
  expect Driver.of(yearbook).book_after("\t") == settled
  choose(edit yearbook, Id(1))
  expect shown(yearbook) == settled
}

test "a word that only ends the sentence before a name isn't its title" {
  before = each("the coach. ", "the coach\n", "the coach, ", "a stagecoach ", "Priya Sen. ")
  people = [student("Maya", "Chen"), student("Priya", "Sen")]
  expect shown(book_with(people, "Maya Chen met {before}Chen won")).ends_with("[Chen=1] won")
}
