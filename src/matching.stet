// Works out which student each row of a newer roster is about.
import ./roster { Details, Id, Record, Roster, Row }

// The position of each matched student's row.
pub type Matches = Map<Id, Size>

pub fn match_rows(school: Roster, rows: [Row]) -> Matches {
  var matches = Matches()
  for at, row in rows {
    if school.by_school_id.get(row.student.details.school_id) is some(id) { matches[id] = at }
  }

  match_sole_fits(edit matches, school, rows, (_, _) => true)

  // A column that's absent says nothing, so it mustn't favor a namesake who has a blank there.
  given = Clue.all.filter(clue => rows.any(row => not clue.of(row.student.details).is_empty()))
  match_sole_fits(
    edit matches,
    school,
    rows,
    (row, id) => given.all(clue => agrees(school, id, row, clue)),
  )
  matches
}

// Matches a row and a student who are both left, if each fits only the other.
fn match_sole_fits(
  edit matches: Matches,
  school: Roster,
  rows: [Row],
  also_fits: fn(Row, Id) -> Bool,
) {
  left = Unmatched(school, matches)
  taken = Set.of(matches.values())
  var row_counts = Map<Id, Int>(), sole_fits = Matches()
  for at, row in rows {
    if taken.has(at) { continue }
    ids = left.fitting(row).filter(id => also_fits(row, id))
    for id in ids { row_counts.increment(id) }
    if ids is [only] { sole_fits[only] = at }
  }

  for id, at in sole_fits {
    if row_counts[id] == 1 { matches[id] = at }
  }
}

// What tells namesakes apart.
type Clue = preferred | grade | note

fn Clue.of(self, details: Details) -> Str {
  match self {
    :preferred => details.preferred
    :grade => details.grade
    :note => details.note
  }
}

// Whether the student has what the row says, now or as last imported.
fn agrees(school: Roster, id: Id, row: Row, clue: Clue) -> Bool {
  said = clue.of(row.student.details)
  if said == clue.of(school.student(id).details) { return true }

  record = school.records.get(id) else return false
  said == clue.of(record.details)
    or clue is :note and not said.is_empty() and has_notes(record, row)
}

// A file may have the homeroom of "band, C2" without the rest.
fn has_notes(record: Record, row: Row) -> Bool {
  row.notes.all(cell => cell.text.is_empty() or record.notes.has(cell))
}

// The students who have no row, by their names now and as last imported.
pub type Unmatched { school: read Roster, by_name: Map<(Text, Text), List<Id>> }

pub fn Unmatched.new(school: Roster, matches: Matches) -> Unmatched {
  var by_name = Map<(Text, Text), List<Id>>()
  for id, student in school.students {
    if matches.has(id) { continue }
    name = name_of(student.details)
    by_name.get_or_insert(name, []).push(id)
    if school.records.get(id) is some(record) and name_of(record.details) != name {
      by_name.get_or_insert(name_of(record.details), []).push(id)
    }
  }

  Unmatched { school, by_name }
}

// An older book may have kept invisible characters that are now dropped from the same file.
fn name_of(details: Details) -> (Text, Text) {
  (roster.visible(details.first), roster.visible(details.last))
}

// Returns those who have this row's name, and no other ID than it has.
pub fn Unmatched.fitting(self, row: Row) -> List<Id> {
  said = row.student.details
  namesakes = @by_name.get(name_of(said)) else return []
  namesakes.filter(id => {
    school_id = @school.student(id).details.school_id
    said.school_id.is_empty() or school_id.is_empty() or said.school_id == school_id
  })
}
