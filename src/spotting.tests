import json
import ./roster { Details, Form, Roster, Student }
import ./samples { roster_of, school, student }

// A sighting is shown as its words, with its reason if it's doubtful.
fn spotted_in(students: Roster, page: Draft) -> Text {
  spot(NameIndex(students), page)
    .map(sighting => match sighting.kind {
      :spelled(_) => "{sighting.text}"
      :doubtful(query) => "{sighting.text}? {query.reason.name}"
      :left_alone => "({sighting.text})"
    })
    .join(" | ")
}

fn spotted(text: Str) -> Text { spotted_in(school(), Draft(text)) }

test "full names, preferred names and surnames of several words are found" {
  expect spotted("Bobby Diaz, or Robert Diaz, passes to Ana de la Cruz.")
    == "Bobby Diaz | Robert Diaz | Ana de la Cruz"
  expect spotted("De la Cruz's goal, said de la Cruz") == "De la Cruz | de la Cruz"
  expect spotted("(Zoë O'Brien-Kowalski’s)") == "Zoë O'Brien-Kowalski"
}

test "a name inside a longer word isn't one" { expect spotted("Kimono Banana chen") == "" }

test "the longest name wins" {
  students = roster_of([student("Maria", "Garcia"), student("Maria", "Garcia Lopez")])
  expect spotted_in(students, Draft("Maria Garcia Lopez, Maria Garcia"))
    == "Maria Garcia Lopez | Maria Garcia"
}

test "a surname after a title is an adult's" {
  expect spotted("Mr. Kim, Coach Chen and Dr. Pat Kim") == ""
  expect spotted("She thanked the coach. Kim smiled.") == "Kim"
}

test "a short name beside another capitalized word may be someone else's" {
  expect spotted("Pat Kim read Maya Angelou.") == "Pat Kim? stranger | Maya Angelou? stranger"
  expect spotted("Dana Maya Chen") == "Dana | Maya Chen"
  expect spotted("Then Kim, Chen and Senior Diaz") == "Kim | Chen | Diaz"
}

test "an everyday word is only queried if a student of that name is on the page" {
  expect spotted("He won.") == ""
  expect spotted("Lin He won. He was glad, said He.") == "Lin He | He? everyday | He"
}

test "words that the writer has left alone stay so, until they're part of a full name" {
  var page = Draft("Chen Park")
  page.mark(Span { start: 0, end: 4 }, :not_a_student)
  expect spotted_in(school(), page) == "(Chen)"
  page.replace(Span { start: 0, end: 0 }, "Maya ")
  expect spotted_in(school(), page) == "Maya Chen"
}

test "names with odd punctuation are found" {
  member = each(
    student("J.R.", "Smith, Jr."),
    student("'Aukai", "Ka'ai"),
    student("Andre'", "St. John"),
    student("王", "小明"),
    student("Sukarno", ""),
  )
  expect spotted_in(roster_of([member]), Draft("by {member.full_name} and")) == member.full_name
}

test "punctuation at the start of a name makes it the longer one" {
  students = roster_of([student("Aukai", "Lee"), student("'Aukai", "Lee")])
  expect spotted_in(students, Draft("'Aukai Lee, Aukai Lee")) == "'Aukai Lee | Aukai Lee"
}

test "any student's full name is found" (details: Details) {
  member = Student(details) catch _ { return }
  name = member.spelled(each(Form.full, Form.formal, Form.straight, Form.curly))
  query = if words.split(name) is [word] and word.is_everyday { "? everyday" } else { "" }
  expect spotted_in(roster_of([member]), Draft(name)) == "{name}{query}"
}

test "a name of hundreds of hyphenated words is found without a search of every run of them" {
  member = student("Li-z-@".repeat(400), "Ng")
  expect spotted_in(roster_of([member]), Draft(member.full_name)) == member.full_name
}

test "a misspelled full name is queried as a whole" {
  typed = each(
    "Maya Chne",
    "Mya Chenn",
    "maya chen",
    "MAYA CHEN",
    "MayaChen",
    "MayaqChen",
    "Maya hen",
    "Maya  Chen",
    "Maya J. Chen",
    "Bobbie Diaz",
    "Ana De La Cruz",
    "Ana Delacruz",
    "Ana de la Crux",
    "Ana Cruz",
    "Zoe O'Brien-Kowalski",
    "Zoë O’Brien-Kowalski",
    "Zoë OBrien Kowalsky",
    "Zoë Kowalski",
  )
  expect spotted("Then {typed}'s turn came.") == "{typed}? near_miss"
}

test "a surname that's slightly off is queried if it's long or its student is on the page" {
  expect spotted("Chan won.") == ""
  expect spotted("Maya Chen won. Then Chan sat.") == "Maya Chen | Chan? near_miss"
  expect spotted("said Kowalsky and Zoe") == "Kowalsky? near_miss | Zoe? near_miss"
  expect spotted("Ana de la Cruz, de la Crux, De La Cruz, Cruz")
    == "Ana de la Cruz | de la Crux? near_miss | De La Cruz? near_miss | Cruz? near_miss"
}

test "a misspelled surname is queried before a full name, and if its last word has no capital" {
  (text, expected) = each(
    ("Maya Chen gave Chne Dana Kim's hat", "Maya Chen | Chne? near_miss | Dana Kim"),
    ("Ana de la Cruz, said de la cruz", "Ana de la Cruz | de la cruz? near_miss"),
    ("Ana de la Cruz, said de laqCruz", "Ana de la Cruz | de laqCruz? near_miss"),
  )
  expect spotted(text) == expected
}

test "a near miss doesn't swallow the words around a name" {
  expect spotted("A Maya Chen photo. In Dana Kim I trust.") == "Maya Chen | Dana Kim"
  expect spotted("in the U.S. Maya Chen, Jr. Class President") == "Maya Chen"
  expect spotted("Maya then left.") == "Maya"
  expect spotted("A Maya Chne photo") == "Maya Chne? near_miss"
  students = roster_of([student("Theo", "Morgan"), student("Morgan", "Lee")])
  expect spotted_in(students, Draft("Thea Morgan Lee. Then Morgan sat.")) == "Morgan Lee | Morgan"
}

test "a longer name that's misspelled isn't taken for a shorter one" {
  students = roster_of([student("Maria", "Garcia"), student("Maria", "Garcia López")])
  [sighting] = spot(NameIndex(students), Draft("Maria Garcia Lopez")) else panic("there's one")
  expect sighting.kind
    == :doubtful(Query { reason: :near_miss, choices: [Name { student: Id(2), form: :full }] })
  expect sighting.core == Span { start: 0, end: 12 }
}

test "a surname isn't cut off from a first name that looks misspelled" {
  expect spotted("Dana Kim thanked Roberta Kim.") == "Dana Kim | Roberta Kim? stranger"
}

test "answers that overlap, as in a book.json that was edited by hand, don't make sightings that do" {
  page = json.decode<Draft>("""
    \{"text": "Maya Chen", "marks": [
      \{"span": \{"start": 0, "end": 9}, "decision": "not_a_student"},
      \{"span": \{"start": 5, "end": 9}, "decision": \{"student": 1}}
    ]}
    """)
  expect spotted_in(school(), page) == "(Maya Chen)"
}
