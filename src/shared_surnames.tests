// Surnames that are part of another student's, as "King" is of "King Jr.".
import ./roster { Id }
import ./samples { book_with, choose, shown, student }

test "a surname that another student has with a suffix is queried, and offers both" {
  var yearbook = book_with(
    [student("Sarah", "King"), student("Marcus", "King Jr.")],
    "Sarah King passed to Marcus King Jr., and King scored.",
  )
  expect shown(yearbook) == "[Sarah King=1] passed to [Marcus King Jr.=2], and [King?] scored."
  expect yearbook.pages[0].mentions[2].candidates() == [Id(1), Id(2)]

  var corrected = copy yearbook
  corrected.correct_student(Id(1), student("Sarah", "Kingsley"))
  expect shown(corrected) == "[Sarah Kingsley=1] passed to [Marcus King Jr.=2], and [King?] scored."

  choose(edit yearbook, Id(1))
  expect shown(yearbook)
    == "[Sarah King=1] passed to [Marcus King Jr.=2], and [Sarah King=1] scored."
}

test "a word of a longer surname is queried below it, and the longer one still links" {
  yearbook = book_with(
    [student("Luis", "Cruz"), student("Ana", "de la Cruz")],
    "Luis Cruz ran. Cruz met Ana de la Cruz. We saw Cruz beat de la Cruz.",
  )
  expect shown(yearbook)
    == "[Luis Cruz=1] ran. [Cruz=1] met [Ana de la Cruz=2]. We saw [Cruz?] beat [de la Cruz=2]."
}

test "half of a hyphenated surname is queried below it" {
  yearbook = book_with(
    [student("Tom", "Kowalski"), student("Zoë", "O'Brien-Kowalski")],
    "Tom Kowalski met Zoë O'Brien-Kowalski. Kowalski won.",
  )
  expect shown(yearbook) == "[Tom Kowalski=1] met [Zoë O'Brien-Kowalski=2]. [Kowalski?] won."
}

// A bare name, and a longer surname that has it.
const overlaps: List<(Str, Str)> = [
  ("King", "King Jr."),
  ("King", "King, III"),
  ("Garcia", "Garcia Lopez"),
  ("Cruz", "de la Cruz"),
  ("Rashid", "al-Rashid"),
  ("O'Brien", "O'Brien-Kowalski"),
  ("Kowalski", "O'Brien\u{2011}Kowalski"),
  ("Garcia Lopez", "Garcia Lopez III"),
  ("De la Cruz", "de la Cruz III"),
]

test "a bare name counts for nobody, and stays as typed, while it may be part of another's surname" {
  (bare, longer) = each(overlaps)
  owner = each(student("Sarah", bare), student(bare, "Okafor"), student(bare, ""))
  other = "{each("Marcus", "Markus")} {longer}"
  var yearbook =
    book_with([owner, student("Marcus", longer)], "by {owner.full_name} and {other}, so {bare} won")
  expect yearbook.pages[0].mentions.last()?.candidates() == [Id(1), Id(2)]

  id = each(Id(1), Id(2))
  if each(true, false) {
    yearbook.correct_student(id, student("Zed", "Young"))
  } else {
    yearbook.remove_student(id)
  }

  expect shown(yearbook).ends_with(", so [{bare}?] won")
}

test "a bare name is linked if the other student is below it, or only has its letters" {
  (bare, longer) = each(overlaps)
  lookalike = each("{bare}sley", "Mc{bare}", "D'{bare}")
  people = [student("Sarah", bare), student("Marcus", longer), student("Philippa", lookalike)]
  expect shown(book_with(people, "Sarah {bare}, Philippa {lookalike}, {bare}, Marcus {longer}"))
    == "[Sarah {bare}=1], [Philippa {lookalike}=3], [{bare}=1], [Marcus {longer}=2]"
}

test "part of a surname is never linked to the student who has the whole" {
  (bare, longer) = each(overlaps)
  var yearbook =
    book_with([student("Sarah", bare), student("Marcus", longer)], "Marcus {longer}, so {bare} won")
  choose(edit yearbook, Id(2))
  expect shown(yearbook) == "[Marcus {longer}=2], so [Marcus {longer}=2] won"
}
