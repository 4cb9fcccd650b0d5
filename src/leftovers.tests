// An answer replaces the whole of a wrong name, and leaves no piece of it behind.
import ./roster { Id, Student }
import ./samples { answer, book_with, choose, shown, student }

fn people() -> List<Student> {
  [student("Katelyn", "van der Berg"), student("Marcus", "King Jr.")]
}

test "the query on a misspelled surname takes in the word before it" {
  var yearbook = book_with(people(), "We saw Katie van der Burg win.")
  choose(edit yearbook, Id(1))
  expect shown(yearbook) == "We saw [Katelyn van der Berg=1] win."
}

test "the word before a misspelled surname can be set aside" {
  var yearbook = book_with(people(), "We saw Goalie van der Burg win.")
  answer(edit yearbook, each => each is :only(_))
  expect shown(yearbook) == "We saw (Goalie) [van der Burg?] win."
  choose(edit yearbook, Id(1))
  expect shown(yearbook) == "We saw (Goalie) [Katelyn van der Berg=1] win."
}

test "Jnr is a suffix" {
  var yearbook = book_with(people(), "I saw Marcus King, Jnr. win.")
  choose(edit yearbook, Id(2))
  expect shown(yearbook) == "I saw [Marcus King Jr.=2] win."
}

// A surname, and a misspelling of it.
const slips: List<(Str, Str)> = [
  ("van der Berg", "van der Burg"),
  ("van der Berg", "Van Der Berg"),
  ("van der Berg", "Berg"),
  ("Kowalski", "Kowalsky"),
  ("Kowalski", "del Kowalsky"),
  ("Nguyễn", "Nguyen"),
  ("O'Brien-Lee", "O'Brian-Lee"),
]

// The word before the surname is nobody's name, another student's, or a slip away from that.
test "a misspelled surname and the word before it are one query, whatever that word is" {
  (surname, slip) = each(slips)
  word = each("Goalie", "J.", "Ji-won", "Philippa", "Phillippa")
  members = [student("Bartholomew", surname), student("Philippa", "Ng")]
  above = each("", "Bartholomew {surname} and Philippa Ng, ")
  var yearbook = book_with(members, "{above}then {word} {slip} won")
  expect shown(yearbook).ends_with("then [{word} {slip}?] won")

  var parted = copy yearbook
  answer(edit parted, each => each is :only(_))
  expect parted.pages[0].draft.text == yearbook.pages[0].draft.text
  expect parted.query_count() == 1 and shown(parted).ends_with("[{slip.trim_prefix("del ")}?] won")

  choose(edit yearbook, Id(1))
  expect yearbook.pages[0].draft.text == "{above}then Bartholomew {surname} won"
}

test "a misspelled surname takes in no everyday word, and no other mention" {
  before =
    each("Then", "Senior", "said", "Goalie,", "Goalie.", "Marcus King Jr.", "Katelyn van der Berg")
  expect shown(book_with(people(), "{before} van der Burg")).ends_with(" [van der Burg?]")
}

test "a misspelled first name takes in nothing" {
  expect shown(book_with(people(), "Goalie Katelin won")) == "Goalie [Katelin?] won"
}

test "an answer leaves one suffix, whichever was typed" {
  suffixes = ["Jr.", "Jnr.", "Sr.", "Snr.", "II", "III", "IV"]
  (first, last) = each(("Marcus", "King"), ("Al", "Li"))
  right = each(suffixes)
  typed = "{each("{first} ", "")}{last}{each(" ", ", ")}{each(suffixes)}"
  name = "{first} {last} {right}"
  rest = each(".", " win")
  var yearbook =
    book_with([student(first, "{last} {right}")], "I saw {typed}{rest}".replace("..", "."))
  if yearbook.query_count() == 0 { return }
  choose(edit yearbook, Id(1))
  expect yearbook.pages[0].draft.text == "I saw {name}{rest}".replace("..", ".")
}
