// Surnames that are part of another student's, as "King" is of "King Jr.".
import ./roster { Id }
import ./samples { book_with, choose, shown, student }

test "a surname that another student has with a suffix is queried, and offers both" {
  var yearbook = book_with(
    [student("Sarah", "King"), student("Marcus", "King Jr.")],
    "Sarah King passed to Marcus King Jr., and King scored.",
  )
  expect shown(yearbook) == "[Sarah King=1] passed to [Marcus King Jr.=2], and [King?] scored."
  expect yearbook.pages[0].mentions[2].candidates() == [Id(1), Id(2)]

  var corrected = copy yearbook
  corrected.correct_student(Id(1), student("Sarah", "Kingsley"))
  expect shown(corrected) == "[Sarah Kingsley=1] passed to [Marcus King Jr.=2], and [King?] scored."

  choose(edit yearbook, Id(1))
  expect shown(yearbook)
    == "[Sarah King=1] passed to [Marcus King Jr.=2], and [Sarah King=1] scored."
}

test "a word of a longer surname is queried below it, and the longer one still links" {
  yearbook = book_with(
    [student("Luis", "Cruz"), student("Ana", "de la Cruz")],
    "Luis Cruz ran. Cruz met Ana de la Cruz. We saw Cruz beat de la Cruz.",
  )
  expect shown(yearbook)
    == "[Luis Cruz=1] ran. [Cruz=1] met [Ana de la Cruz=2]. We saw [Cruz?] beat [de la Cruz=2]."
}

test "half of a hyphenated surname is queried below it" {
  yearbook = book_with(
    [student("Tom", "Kowalski"), student("Zoë", "O'Brien-Kowalski")],
    "Tom Kowalski met Zoë O'Brien-Kowalski. Kowalski won.",
  )
  expect shown(yearbook) == "[Tom Kowalski=1] met [Zoë O'Brien-Kowalski=2]. [Kowalski?] won."
}
