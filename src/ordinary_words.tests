// Names that are also ordinary words, from typing them to correcting them.
import ./book_json
import ./driver { Driver, ctrl, home, left }
import ./roster { Id, Student }
import ./samples { answer, book_with, choose, shown, student }

test "a name that's also a word is queried where it begins a sentence" {
  var yearbook = book_with(
    [student("Will", "Young")],
    "Will Young ran. Will we win? Young said yes. We thanked Young.",
  )
  expect shown(yearbook)
    == "[Will Young=1] ran. [Will?] we win? [Young?] said yes. We thanked [Young=1]."
  answer(edit yearbook, each => each is :not_a_student)
  choose(edit yearbook, Id(1))
  expect shown(yearbook)
    == "[Will Young=1] ran. (Will) we win? [Young=1] said yes. We thanked [Young=1]."
  yearbook.correct_student(Id(1), student("William", "Yung"))
  expect shown(yearbook)
    == "[William Yung=1] ran. (Will) we win? [Yung=1] said yes. We thanked [Yung=1]."
}

test "Tab settles a name that's also a word, and keeps it short" {
  var writer = Driver.of(book_with([student("Will", "Young")], "Will Young ran. "))
  expect writer.book_after("Young\t won. Wil\t sat.")
    == "[Will Young=1] ran. [Young=1] won. [Will Young=1] sat."
}

test "a mention that's corrected to an ordinary word stays linked" {
  var yearbook = book_with([student("Maya", "Chen")], "Maya Chen ran. Chen won.")
  yearbook.correct_student(Id(1), student("Maya", "Long"))
  expect shown(yearbook) == "[Maya Long=1] ran. [Long=1] won."
}

const ordinary: List<Str> = [
  "Will", "May", "Mark", "Grace", "Hope", "Faith", "Joy", "Art", "Chase", "Young", "Long", "Brown",
  "White", "Green", "Black", "Park", "King",
]

// A student who has this word as each kind of name.
fn students_called(word: Str) -> List<Student> {
  [
    student(word, "Okafor"),
    student("Imani", word),
    student("Imani", "Okafor", preferred: word),
    student(word, "Okafor", preferred: "Imani"),
    student(word, ""),
  ]
}

const sentence_breaks: List<Str> = [" ran. ", " ran!” ", "\n", " ran? (", " asked, “", ": \""]

test "an ordinary word neither counts nor is respelled, until the writer says that it's the name" {
  word = each(ordinary)
  member = each(students_called(word))
  (name, gap) = (member.full_name, each(sentence_breaks))
  var yearbook = book_with([member], "To {name}{gap}{word} it is, for {word}.")
  expect shown(yearbook) == "To [{name}=1]{gap}[{word}?] it is, for [{word}=1]."

  var corrected = copy yearbook
  corrected.correct_student(Id(1), student("Zed", "Zed", preferred: "Zed"))
  expect shown(corrected).contains("{gap}[{word}?] it is")

  choose(edit yearbook, Id(1))
  expect shown(book_json.decode(book_json.encode(yearbook)))
    == "To [{name}=1]{gap}[{word}=1] it is, for [{word}=1]."
}

test "a correction to any ordinary word keeps every link" {
  (word, kind) = (each(ordinary), each(0..5))
  before = students_called("Zed")[kind]
  after = students_called(word)[kind]
  var yearbook = book_with([before], "{before.full_name} ran. Zed won, said Zed.")
  yearbook.correct_student(Id(1), after)
  expect shown(yearbook) == "[{after.full_name}=1] ran. [{word}=1] won, said [{word}=1]."
}

test "a name that's been settled as one still follows the other rules for a bare name" {
  people = [student("Will", "Young"), student("Tom", "Young")]
  var writer = Driver.of(book_with(people, "Will Young ran. Young"))
  expect writer.book_after("{ctrl('n')}1") == "[Will Young=1] ran. [Young=1]"
  (keys, expected) = each(
    (" Adults", "[Will Young=1] ran. [Young Adults?]"),
    ("{left.repeat(5)}Mr. ", "[Will Young=1] ran. Mr. Young"),
    ("{left.repeat(5)}Wil ", "[Will Young=1] ran. [Wil Young?]"),
    ("{home}Tom Young and ", "[Tom Young=2] and [Will Young=1] ran. [Young?]"),
  )
  expect writer.book_after(keys) == expected
}

test "an ordinary word that couldn't be linked anyway is settled in full" {
  people = [student("Will", "Young"), student("Tom", "Young")]
  above = each("", "Will Young met Tom Young. ")
  var yearbook = book_with(people, "{above}Young won.")
  choose(edit yearbook, Id(2))
  expect yearbook.pages[0].draft.text == "{above}Tom Young won."
}

test "a misspelling of an ordinary word is settled with one answer" {
  var yearbook = book_with([student("Will", "Young")], "Will Young ran. Yuong won.")
  choose(edit yearbook, Id(1))
  expect shown(yearbook) == "[Will Young=1] ran. [Young=1] won."
}

test "a word is queried at the start of a quotation, after a colon and after a bullet" {
  var yearbook = book_with([student("Mai", "Her"), student("Will", "Young")], """
    Mai Her spoke. One fan said, "Her speech was great."
    Will Young agreed.
    Q: Will you be back?
    - Young players shone.
    """)
  expected = """
    [Mai Her=1] spoke. One fan said, "[Her?] speech was great."
    [Will Young=2] agreed.
    Q: [Will?] you be back?
    - [Young?] players shone.
    """
  expect shown(yearbook) == expected
  yearbook.correct_student(Id(1), student("Mai", "Herr"))
  yearbook.correct_student(Id(2), student("Wil", "Young"))
  expect shown(yearbook)
    == expected.replace("Mai Her", "Mai Herr").replace("Will Young", "Wil Young")
}

// An underscore stands for a space of any kind.
const openings: List<Str> = [
  "._",
  "!”_",
  "?_(",
  "._[",
  "._—_",
  ":_",
  ":_“",
  "…",
  "…_",
  "..._",
  ",_\"",
  ",_“",
  ",_'",
  ",_‘",
  ",_“‘",
  ",_«_",
  ",\"",
  "\n_",
  "\n-_",
  "\n_•_",
  "\n—",
  "\n*_",
  "\n>_“",
  "\n▪\u{fe0f}_",
  "\no_",
  "\n1._",
  "\n12)_",
  "\n(a)_",
]

test "no everyday or listed word counts, or is respelled, wherever a sentence may begin" {
  word = each("Her", "He", "Will", "Young")
  gap = each(openings).replace("_", each(" ", "  ", "\u{a0}", "\u{2009}", " \u{200b}"))
  var yearbook = book_with([student("Imani", word)], "Imani {word} said{gap}{word} it is")
  yearbook.correct_student(Id(1), student("Imani", "Zed"))
  expect shown(yearbook) == "[Imani Zed=1] said{gap}[{word}?] it is"
}

test "such a word is linked in the middle of a sentence" {
  word = each("Her", "Young")
  gap = each(
    " ",
    ", ",
    "; ",
    ",” ",
    ",\" ",
    ",' ",
    " “",
    " (",
    " — ",
    " Jr. & ",
    " (9) ",
    "\n- so ",
  )
  expect shown(book_with([student("Imani", word)], "Imani {word} said{gap}{word} won"))
    == "[Imani {word}=1] said{gap}[{word}=1] won"
}
