// The book as it's saved. Mentions aren't, since they follow from the drafts and the roster.
import json { Json }
import ./book { Book, Minimum }
import ./draft { Draft }
import ./roster { Details, Id, Record, Roster, Student }

data SavedStudent { id: Id, details: Details, imported: Record? = none }
data SavedBook { minimum: Minimum, next_id: Size, students: List<SavedStudent>, pages: List<Draft> }
SavedBook is Json { is_saved = true }

pub type Damage = not_json(json.Error) | bad_student(Id) | bad_mark(page: Int)

pub Damage is Shown {
  fn text(self) -> LogLine {
    match self {
      :not_json(error) => "{error}"
      :bad_student(id) => "student {Int(id)} has a bad name or number"
      :bad_mark(page) => "page {page} has a mark outside its text"
    }
  }
}

pub fn encode(yearbook: Book) -> Text {
  json.pretty(json.encode(SavedBook {
    minimum: yearbook.minimum,
    next_id: yearbook.roster.next_id,
    students: yearbook.roster.students.map((id, student) => SavedStudent {
      id,
      details: student.details,
      imported: yearbook.roster.records.get(id),
    }),
    pages: yearbook.pages.map(page => page.draft),
  }))
}

pub fn decode(bytes: [u8]) -> Book {
  saved = json.decode_saved<SavedBook>(bytes) catch e { fail Damage.not_json(e) }
  var school = Roster.new(saved.next_id)
  for entry in saved.students {
    student = Student.restored(entry.details) catch _ { fail Damage.bad_student(entry.id) }
    if not school.restore(entry.id, student) { fail Damage.bad_student(entry.id) }
    if entry.imported is some(record) { school.remember(entry.id, record) }
  }

  for at, page in saved.pages {
    if page.marks.any(mark => page.text.slice(mark.span.start, mark.span.end) is none) {
      fail Damage.bad_mark(at + 1)
    }
  }

  Book(school, saved.pages, saved.minimum)
}
