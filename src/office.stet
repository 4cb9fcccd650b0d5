part of roster

// A cell of one of the columns that a student's note is made from, such as the homeroom.
pub data NoteCell { column: Text, text: Text }

// What one line of the office's file says about a student.
pub type Row { pub readonly student: Student, pub readonly notes: List<NoteCell> }

pub fn Row.new(typed: Details, cells: [NoteCell]) -> Row {
  notes = cells.map(cell => NoteCell { ..cell, text: tidy(cell.text) })
  Row { student: Student(Details { ..typed, note: joined(notes) }), notes }
}

fn joined(notes: [NoteCell]) -> Text {
  notes.map(cell => cell.text).filter(text => not text.is_empty()).join(", ")
}

// What the office last said about a student. A field is blank if it has never said.
pub data Record { details: Details = Details { first: "" }, notes: List<NoteCell> = [] }

fn latest(was: Str, said: Str) -> Text {
  if said.is_empty() { was } else { said }
}

fn Record.updated(self, row: Row) -> Record {
  said = row.student.details
  is_repeated = said.note == @details.note
  notes = if is_repeated { row.notes } else { merged(@notes, row.notes) }
  details = Details {
    first: said.first,
    last: latest(@details.last, said.last),
    preferred: latest(@details.preferred, said.preferred),
    grade: latest(@details.grade, said.grade),
    note: if is_repeated or said.note.is_empty() { @details.note } else { joined(notes) },
    school_id: latest(@details.school_id, said.school_id),
  }

  Record { details, notes }
}

// Each column keeps its text until the file has another for it, or has that text in another column.
fn merged(was: [NoteCell], said: [NoteCell]) -> List<NoteCell> {
  var notes = was.map(cell => if said.any(each => each.text == cell.text) {
    NoteCell { ..cell, text: "" }
  } else {
    cell
  })

  for at, cell in said {
    if notes.find_where(each => each.column == cell.column) is some(place) {
      notes[place].text = latest(notes[place].text, cell.text)
    } else {
      notes.insert(at, cell)
    }
  }

  notes
}

pub fn Roster.last_said(self, id: Id) -> Record { @records.get(id) else Record {} }

fn proposal(ours: Str, was: Str, now: Str) -> Text {
  if now == was { ours } else { now }
}

// A field is the file's if that says something new, and otherwise stays ours.
spec fn follows(field: Str, ours: Str, remembered: Str, said: Str) -> Bool {
  field == if said.is_empty() or said == remembered { ours } else { said }
}

spec fn follows_row(now: Details, ours: Details, remembered: Details, said: Details) -> Bool {
  follows(now.first, ours.first, remembered.first, said.first)
    and follows(now.last, ours.last, remembered.last, said.last)
    and follows(now.preferred, ours.preferred, remembered.preferred, said.preferred)
    and follows(now.grade, ours.grade, remembered.grade, said.grade)
    and (now.note == ours.note or not said.note.is_empty() and said.note != remembered.note)
}

// Returns a student's details with the corrections that this row proposes. An ID isn't one.
pub fn Roster.proposed(self, id: Id, row: Row) -> Details {
  require @students.has(id)

  claim follows_row(result, @students[id].details, @last_said(id).details, row.student.details)

  ours = @student(id).details
  record = @last_said(id)
  was = record.details
  now = record.updated(row).details
  Details {
    first: proposal(ours.first, was.first, now.first),
    last: proposal(ours.last, was.last, now.last),
    preferred: proposal(ours.preferred, was.preferred, now.preferred),
    grade: proposal(ours.grade, was.grade, now.grade),
    note: proposal(ours.note, was.note, now.note),
    school_id: ours.school_id,
  }
}

// What becomes of a student who's matched with a row.
pub spec fn has_taken(
  now: Details,
  ours: Details,
  remembered: Details,
  said: Details,
  is_declined: Bool,
) -> Bool {
  now.school_id == (if said.school_id.is_empty() { ours.school_id } else { said.school_id })
    and if is_declined {
      now == Details { ..ours, school_id: now.school_id }
    } else {
      follows_row(now, ours, remembered, said)
    }
}

// A student takes their row's ID and has the row remembered, even if its corrections are declined.
pub fn Roster.take_row(edit self, id: Id, row: Row, is_declined: Bool = false) {
  require @students.has(id) and @clash(row.student, except: id) is none

  claim @next_id == old @next_id
  claim @students.get(id) is some(now)
    and has_taken(
      now.details,
      (old @students)[id].details,
      (old self).last_said(id).details,
      row.student.details,
      is_declined,
    )
  claim every other: Id {
    other == id
      or @students.get(other) == (old @students).get(other)
        and @records.get(other) == (old @records).get(other)
  }

  var details = if is_declined { copy @student(id).details } else { @proposed(id, row) }
  details.school_id = latest(details.school_id, row.student.details.school_id)
  @correct(id, Student.of(details))
  @remember(id, @last_said(id).updated(row))
}

pub fn Roster.enroll(edit self, row: Row) {
  claim @next_id > old @next_id
  claim every other: Id {
    Int(other) >= old @next_id or @students.get(other) == (old @students).get(other)
  }

  id = @add(row.student)
  @remember(id, Record {}.updated(row))
}

pub fn Roster.remember(edit self, id: Id, take record: Record) { @records[id] = record }
