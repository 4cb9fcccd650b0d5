test "a preferred name leads, and the first name still counts as full" {
  bobby = Student(Details { first: "Robert", preferred: "Bobby", last: "Diaz" })
  expect Form.all.map(form => "{bobby.spelled(form)}") == [
    "Bobby Diaz",
    "Robert Diaz",
    `Robert "Bobby" Diaz`,
    "Robert “Bobby” Diaz",
    "Diaz",
    "Bobby",
    "Robert",
  ]
  expect Form.all.all(form => bobby.form_of(bobby.spelled(form)) == form)
  expect bobby.form_of("Bob Diaz") is none
}

test "a surname of several words can begin a sentence" {
  ana = Student(Details { first: "Ana", last: "de la Cruz" })
  expect ana.form_of("de la Cruz") == :surname and ana.form_of("De la Cruz") == :surname
  expect ana.form_of("Cruz") is none
}

test "a student can have one name" {
  expect Student(Details { first: "Sukarno" }).form_of("Sukarno") == :full
}

test "stray spaces go, and an accent becomes one character" {
  student = Student(Details { first: " Zoe\u{308}\u{a0}", last: "van  der\tBerg\n" })
  expect student.full_name == "Zoë van der Berg"
}

test "a name has to have letters" {
  expect Student(Details { first: " ", last: "Kim" }) fails NameProblem.no_first_name
  expect Student(Details { first: "Al", last: "Kim", preferred: "-" }) fails NameProblem.no_letters
}

test "a label tells namesakes apart" {
  expect Student(Details { first: "Al", last: "Kim" }).label() == "Al Kim"
  expect Student(Details { first: "Al", last: "Kim", grade: "9", note: "band" }).label()
    == "Al Kim (grade 9, band)"
}

test "a removed student's number isn't used again" {
  var roster = Roster.new()
  first = roster.add(Student(Details { first: "Al" }))
  roster.remove(first)
  expect roster.add(Student(Details { first: "Bo" })) != first
}

test "an invisible character makes no difference to a name, wherever it's put" {
  // A zero-width space, a soft hyphen, a byte order mark, a word joiner and every direction mark.
  invisible = each(
    "\u{200b}\u{ad}\u{feff}\u{2060}\u{61c}\u{200e}\u{200f}".char_list()
      + "\u{202a}\u{202b}\u{202c}\u{202d}\u{202e}\u{2066}\u{2067}\u{2068}\u{2069}".char_list()
  )
  var letters = "Zoe\u{308}  Ann ".char_list()
  letters.insert(each(0..=letters.size), invisible)
  typed = letters.map(c => "{c}").join("")
  expect Student(Details { first: typed, last: typed, preferred: typed })
    == Student(Details { first: "Zoë Ann", last: "Zoë Ann", preferred: "Zoë Ann" })
  expect Student(Details { first: "Al", last: "{invisible}" }).full_name == "Al"
}

test "the joiners that some scripts need stay in a name" {
  name = each("علی\u{200c}رضا", "ශ්\u{200d}රී")
  expect Student(Details { first: name }).full_name == name
}
