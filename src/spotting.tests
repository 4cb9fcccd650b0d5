import ./roster { Details, Form, Roster, Student }
import ./samples { roster_of, school, student }

fn shown_in(students: Roster, page: Draft) -> Text {
  spot(NameIndex(students), page)
    .map(sighting => match sighting.kind {
      :spelled(_) => "{sighting.text}"
      :doubtful(query) => "{sighting.text}? {query.reason.name}"
      :left_alone => "({sighting.text})"
    })
    .join(" | ")
}

fn shown(text: Str) -> Text { shown_in(school(), Draft(text)) }

test "full names, preferred names and surnames of several words are found" {
  expect shown("Bobby Diaz, or Robert Diaz, passes to Ana de la Cruz.")
    == "Bobby Diaz | Robert Diaz | Ana de la Cruz"
  expect shown("De la Cruz's goal, said de la Cruz") == "De la Cruz | de la Cruz"
  expect shown("(Zoë O'Brien-Kowalski’s)") == "Zoë O'Brien-Kowalski"
}

test "a name inside a longer word isn't one" { expect shown("Kimono Banana chen") == "" }

test "the longest name wins" {
  students = roster_of([student("Maria", "Garcia"), student("Maria", "Garcia Lopez")])
  expect shown_in(students, Draft("Maria Garcia Lopez, Maria Garcia"))
    == "Maria Garcia Lopez | Maria Garcia"
}

test "a surname after a title is an adult's" {
  expect shown("Mr. Kim, Coach Chen and Dr. Pat Kim") == ""
  expect shown("She thanked the coach. Kim smiled.") == "Kim"
}

test "a short name beside another capitalized word may be someone else's" {
  expect shown("Pat Kim read Maya Angelou.") == "Pat Kim? stranger | Maya Angelou? stranger"
  expect shown("Dana Maya Chen") == "Dana | Maya Chen"
  expect shown("Then Kim, Chen and Senior Diaz") == "Kim | Chen | Diaz"
}

test "an everyday word is only queried if a student of that name is on the page" {
  expect shown("He won.") == ""
  expect shown("Lin He won. He was glad, said He.") == "Lin He | He? everyday | He"
}

test "words that the writer has left alone stay so, until they're part of a full name" {
  var page = Draft("Chen Park")
  page.mark(Span { start: 0, end: 4 }, :not_a_student)
  expect shown_in(school(), page) == "(Chen)"
  page.replace(Span { start: 0, end: 0 }, "Maya ")
  expect shown_in(school(), page) == "Maya Chen"
}

test "names with odd punctuation are found" {
  member = each(
    student("J.R.", "Smith, Jr."),
    student("'Aukai", "Ka'ai"),
    student("Andre'", "St. John"),
    student("王", "小明"),
    student("Sukarno", ""),
  )
  expect shown_in(roster_of([member]), Draft("by {member.full_name} and")) == member.full_name
}

test "any student's full name is found" (details: Details) {
  member = Student(details) catch _ { return }
  form = each(Form.full, Form.formal)
  expect shown_in(roster_of([member]), Draft(member.spelled(form))) == member.spelled(form)
}
