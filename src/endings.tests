// Names that have a hyphen and an ordinary word after them, as "Chen-led" does.
import ./book { Book }
import ./driver { Driver, left }
import ./roster { Id, Student }
import ./samples { book_of, book_with, choose, maya, shown, student }

test "a name before a hyphen and a lower-case word counts, and is corrected" {
  var yearbook = book_of(["The Maya Chen-led band met a Chen-led choir and Chen-Lopez."])
  expect shown(yearbook) == "The [Maya Chen=1]-led band met a [Chen=1]-led choir and Chen-Lopez."
  yearbook.correct_student(maya, student("Maya", "Zheng"))
  expect shown(yearbook) == "The [Maya Zheng=1]-led band met a [Zheng=1]-led choir and Chen-Lopez."
}

test "a hyphenated name on the roster is read whole" {
  people = [student("Sara", "Min"), student("Min-jun", "Park")]
  expect shown(book_with(people, "Sara Min met Min-jun Park. Min-jun won."))
    == "[Sara Min=1] met [Min-jun Park=2]. [Min-jun=2] won."
}

fn people() -> List<Student> {
  [
    student("Maya", "Chen"),
    student("Alexandra", "Kowalski"),
    student("Ana", "de la Cruz"),
    student("Minh Anh", "Nguyễn"),
    student("Zoë", "O'Brien-Lee"),
    student("Jo", "Min-jun"),
    student("Marcus", "King Jr."),
    student("Will", "Young"),
    student("Lin", "He"),
    student("Sukarno", ""),
  ]
}

const endings: List<Str> = ["-led", "-inspired", "-led-and-run", "-led Senior Club"]

// Names of each kind that's queried, after the student has been named or before.
fn page_about(member: Student, ending: Str) -> Text {
  (full, surname) = (member.full_name, member.spelled(:surname))
  slipped = "{surname[..surname.size - 1]}q{surname[surname.size - 1..]}"
  [
    "a {surname}{ending} day",
    "a {member.given_name} Angelou{ending} day",
    "{full}{ending} day. {member.capital_surname}{ending} day",
    "a {surname}{ending} day by Mr. {surname}{ending} day",
    "a {member.given_name} {slipped}{ending} day",
    "a {slipped}{ending} day",
    "a Goalie {surname}{ending} day",
  ].join(", ")
}

// The same page with " " + ending in place of each ending is read with no hyphens to think about.
fn expect_alike(hyphenated: Book, spaced: Book, ending: Str) {
  expect shown(hyphenated) == shown(spaced).replace(" {ending}", ending)
}

test "an ending changes nothing about the name before it, and always stays" {
  (member, ending) = (each(people()), each(endings))
  var hyphenated = book_with([member], page_about(member, ending))
  var spaced = book_with([member], page_about(member, " {ending}"))
  expect_alike(hyphenated, spaced, ending)
  while spaced.query_count() > 0 {
    choose(edit hyphenated, Id(1))
    choose(edit spaced, Id(1))
    expect_alike(hyphenated, spaced, ending)
  }

  corrected = each(student("Ed", "Li"), student("Ed", "Ng-wu"), student("Ed", ""))
  hyphenated.correct_student(Id(1), corrected)
  spaced.correct_student(Id(1), corrected)
  expect_alike(hyphenated, spaced, ending)
}

test "a hyphenated name, or a slip in one, never counts for someone who has its first half" {
  owner =
    each(student("Min-jun", "Park"), student("Jo", "Min-jun"), student("Jo", "Park", "Min-jun"))
  typed = each("Min-jun", "Min-jum", "Min-jn", "Min-juun", "Min-ujn")
  above = each("", "{owner.full_name}, ")
  yearbook = book_with([student("Sara", "Min"), owner], "Sara Min, {above}and {typed} won")
  expect yearbook.pages[0].mentions.count(mention => mention.student() == Id(1)) == 1
  expect not shown(yearbook).contains("]-")
}

test "a misspelled full name is read with its hyphens" {
  people = [student("Sara", "Min"), student("Min-jun", "Park"), student("Bo", "Lee-Wang")]
  typed = each("Min-joon Park", "Min-jun Prak", "Bo Lee-wang", "Sa-ra Min")
  expect shown(book_with(people, "Sara Min met {typed}.")) == "[Sara Min=1] met [{typed}?]."
}

test "a full name keeps its ending beside a longer one, unless that's one slip away and unchosen" {
  people = [
    student("Maria", "Garcia"),
    student("Maria", "Garcia Lopez"),
    student("Al", "Kim Lee"),
    student("Al", "Kim"),
  ]
  var writer = Driver.of(book_with(people, "Maria Garcia-led, Al Kim-led, "))
  expect writer.book_after("Al Kim\t-led") == "[Maria Garcia=1]-led, [Al Kim-led?], [Al Kim=4]-led"
}

test "a name that's corrected to a slip away from a longer one, with its ending, is queried" {
  var yearbook = book_with([student("Al", "Ng"), student("Jo", "Kim Lee")], "an Al Ng-led day")
  yearbook.correct_student(Id(1), student("Al", "Kim"))
  expect shown(yearbook) == "an [Al Kim-led?] day"
}

test "a first name takes no ending, and a stranger's hyphenated name is still a stranger's" {
  expect shown(book_of(["Dana Kim, a Dana-led day, Ji-won Kim, First-year Kim, anti-Kim, Kim-2"]))
    == "[Dana Kim=6], a Dana-led day, [Ji-won Kim?], [First-year Kim?], anti-Kim, [Kim-2?]"
}

test "a name isn't found in the start of a longer ending" {
  expect shown(book_with([student("Jo", "Min-ju")], "Jo Min-ju, Jo Min-juliana"))
    == "[Jo Min-ju=1], [Jo Min?]-juliana"
}

test "a change to the roster doesn't drop a mention by reading its hyphen another way" {
  var yearbook = book_with([student("Sara", "Min")], "Sara Min, Min-jum")
  _ = yearbook.add_student(student("Min-jun", "Park"))
  expect shown(yearbook) == "[Sara Min=1], [Min?]-jum"

  yearbook = book_with(
    [student("Sara", "Min"), student("Min-jun", "Park")],
    "Sara Min, Min-jun Park, Min-jun",
  )
  yearbook.remove_student(Id(2))
  expect shown(yearbook) == "[Sara Min=1], [Min-jun Park?], [Min-jun?]"
}

test "an answer or a completion takes in the rest of a name that has an ending" {
  var yearbook = book_with([student("Minh Anh", "Nguyễn")], "a Minh Nguyen-led day")
  choose(edit yearbook, Id(1))
  expect shown(yearbook) == "a [Minh Anh Nguyễn=1]-led day"
  expect Driver(["May Chen-led"]).book_after("{left.repeat(9)}\t") == "[Maya Chen=1]-led"
}

test "a stranger whose first name begins with a student's surname is queried" {
  var yearbook = book_with([student("Sara", "Min")], "Sara Min met Min-ho Lee.")
  expect shown(yearbook) == "[Sara Min=1] met [Min?]-ho Lee."
  yearbook.correct_student(Id(1), student("Sara", "Ming"))
  expect shown(yearbook) == "[Sara Ming=1] met [Min?]-ho Lee."
  expect shown(book_with([student("Sara", "Min")], "Sara Min joined a Min-led team."))
    == "[Sara Min=1] joined a [Min=1]-led team."
}

test "no bare surname counts unasked before its ending and a capitalized word, which both stay" {
  member = each(people())
  (full, surname) = (member.full_name, member.spelled(:surname))
  after = each("led Tigers", "ho Park", "led-and-run Club", "ho van Dyke", "ho So-yeon")
  rest = "{each("-", "\u{2011}", "–")}{after}"
  var yearbook = book_with([member], "{full} and the {surname}{rest}")
  expect shown(yearbook) == "[{full}=1] and the [{surname}?]{rest}"

  var corrected = copy yearbook
  corrected.correct_student(Id(1), student("Ed", "Li"))
  expect corrected.pages[0].draft.text == "Ed Li and the {surname}{rest}"

  choose(edit yearbook, Id(1))
  expect shown(yearbook) == "[{full}=1] and the [{full}=1]{rest}"
  expect shown(book_of(["Maya Chen{rest}"])) == "[Maya Chen=1]{rest}"
}

test "an everyday word or a new sentence after an ending leaves its surname linked" {
  rest = each(" Friday", " Senior Night", ". Tigers", ", Tigers", "\nTigers")
  expect shown(book_of(["Maya Chen, Chen-led{rest}"])) == "[Maya Chen=1], [Chen=1]-led{rest}"
}

test "neither half of such a stranger's name counts for a student" {
  members = [student("Sara", "Min"), student("Bo", "Lee")]
  var yearbook = book_with(members, "Sara Min, Bo Lee, Min-ho Lee")
  expect shown(yearbook).ends_with(", [Min?]-ho [Lee?]")
  samples.answer(edit yearbook, each => each is :not_a_student)
  expect shown(yearbook).ends_with(", (Min)-ho [Lee?]")
}
