// A small school for the tests to share.
import ./book { Answer, Book }
import ./draft { Draft }
import ./linking { Mention }
import ./roster { Details, Id, Roster, Student }
import ./roster_csv

pub const maya = Id(1)
pub const bobby = Id(2)
pub const ana = Id(3)
pub const older_alex = Id(4)
pub const younger_alex = Id(5)
pub const dana = Id(6)

pub fn student(first: Str, last: Str, preferred: Str = "", grade: Str = "") -> Student {
  Student(Details { first, last, preferred, grade }) catch _ { panic("a test's names are valid") }
}

pub fn students() -> List<Student> {
  [
    student("Maya", "Chen", grade: "11"),
    student("Robert", "Diaz", preferred: "Bobby", grade: "12"),
    student("Ana", "de la Cruz", grade: "10"),
    student("Alex", "Kim", grade: "12"),
    student("Alex", "Kim", grade: "9"),
    student("Dana", "Kim", grade: "10"),
    student("Zoë", "O'Brien-Kowalski", grade: "9"),
    student("Lin", "He", grade: "11"),
  ]
}

pub fn roster_of(members: [Student]) -> Roster {
  var school = Roster.new()
  for member in members { _ = school.add(member) }
  school
}

pub fn school() -> Roster { roster_of(students()) }

pub fn book_of(texts: [Str]) -> Book { Book(school(), texts.map(text => Draft(text))) }

pub fn book_with(members: [Student], text: Str) -> Book { Book(roster_of(members), [Draft(text)]) }

// A roster as the office sends it. Its students get the numbers 1 to 5.
pub const office_file = """
  id,first,preferred,last,grade
  101,Maya,,Chen,11
  102,Robert,Bobby,Diaz,12
  103,Alex,,Kim,12
  104,Alex,,Kim,9
  105,Zoe,,Novak,10

  """

// Here there are two Bobby Diazes as well.
pub const namesakes_file = """
  id,first,preferred,last,grade
  101,Maya,,Chen,11
  102,Robert,Bobby,Diaz,12
  103,Alex,,Kim,12
  104,Alex,,Kim,9
  106,Bobby,,Diaz,K

  """

pub fn imported(file: Str, text: Str = "") -> Book {
  var yearbook = book_with([], text)
  yearbook.enroll(roster_csv.read(file))
  yearbook
}

pub const sample_file: [u8] = embed "../sample-roster.csv"

// A book with the roster that README.md has the reader try.
pub fn sample_book(text: Str) -> Book { imported(sample_file.utf8_lossy(), text) }

fn first_query(yearbook: Book) -> Mention {
  yearbook.pages[0].mentions.first_where(each => each.status is :queried(_))
    else panic("there's a query")
}

// Gives the first query on the first page the first answer on offer that's wanted.
pub fn answer(edit yearbook: Book, is_wanted: fn(Answer) -> Bool) {
  mention = first_query(yearbook)
  offered = yearbook.answers_for(mention).filter(each => is_wanted(each))
  expect not offered.is_empty()
  _ = yearbook.settle(0, mention.span, offered[0])
}

// Gives that query its answer at this position.
pub fn answer_at(edit yearbook: Book, position: Size) {
  mention = first_query(yearbook)
  _ = yearbook.settle(0, mention.span, yearbook.answers_for(mention)[position])
}

pub fn choose(edit yearbook: Book, id: Id) {
  answer(edit yearbook, each => each is :student(name) and name.student == id)
}

// Shows a link as [Maya Chen=1], a query as [Chen?] and what's left alone as (Chen). A slash comes
// between pages.
pub fn shown(yearbook: Book) -> Text {
  yearbook.pages
    .map(page => {
      var text = "", done = 0
      for mention in page.mentions {
        text.add(page.draft.text[done..mention.span.start])
        text.add(match mention.status {
          :linked(name) => "[{mention.text}={Int(name.student)}]"
          :queried(_) => "[{mention.text}?]"
          :left_alone => "({mention.text})"
        })

        done = mention.span.end
      }

      text + page.draft.text[done..]
    })
    .join(" / ")
}
