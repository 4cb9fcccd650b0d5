// Reads a roster from a spreadsheet's export.
import csv
import system
import ./roster { Details, NoteCell, Row }
import ./words

pub type Problem =
  | not_utf8
  | not_csv(csv.ParseError)
  | no_name_columns
  | no_students
  | bad_name(line: Int, roster.NameProblem)
  | repeated_id(line: Int, earlier_line: Int)

pub Problem is Shown {
  fn text(self) -> LogLine {
    match self {
      :not_utf8 => "it isn't UTF-8, so accents would be lost. Save it as CSV UTF-8"
      :not_csv(error) => system.unquoted_line(error.text())
      :no_name_columns => "its first row needs the headings first and last"
      :no_students => "it has no students"
      :bad_name(line, problem) => "line {line}: {problem.message}"
      :repeated_id(line, earlier) => "line {line}: that ID is on line {earlier} too"
    }
  }
}

// Headings are compared without their case and spaces. Other columns are ignored.
table Column | headings: Str {
  first      | "first firstname givenname forename"
  last       | "last lastname surname familyname"
  preferred  | "preferred preferredname preferredfirstname nickname"
  grade      | "grade gradelevel year"
  note       | "note notes homeroom"
  school_id  | "id studentid studentnumber"
}

pub fn read(bytes: [u8]) -> List<Row> {
  text = bytes.utf8() else fail Problem.not_utf8
  var rows = csv.named_reader(text, csv.guess_separator(text)) catch e { fail Problem.not_csv(e) }
  places = Map.of(Column.all, column => (column, places_of(column, rows.names)))
  if places[:first].is_empty() or places[:last].is_empty() { fail Problem.no_name_columns }

  var students = List<Row>(), id_lines = Map<Text, Int>()
  while (rows.next() catch e { fail Problem.not_csv(e) }) {
    if rows.row.all(each => each.is_blank()) { continue }
    details = Details {
      first: cell(rows.row, places[:first]),
      last: cell(rows.row, places[:last]),
      preferred: cell(rows.row, places[:preferred]),
      grade: cell(rows.row, places[:grade]),
      school_id: cell(rows.row, places[:school_id]),
    }

    notes = note_cells(rows.names, rows.row, places[:note])
    row = Row(details, notes) catch e { fail Problem.bad_name(rows.line, e) }
    school_id = row.student.details.school_id
    if id_lines.get(school_id) is some(earlier) { fail Problem.repeated_id(rows.line, earlier) }
    if not school_id.is_empty() { id_lines[school_id] = rows.line }
    students.push(row)
  }

  if students.is_empty() { fail Problem.no_students }
  students
}

fn places_of(column: Column, headings: [Text]) -> List<Size> {
  var places = List<Size>()
  for at, heading in headings {
    if column.headings.words().has(words.key_of(heading)) { places.push(at) }
  }

  places
}

fn cell(row: [Text], places: [Size]) -> Text {
  if places.first() is some(at) { row[at] } else { "" }
}

// A column is known by its kind and its place among those of that kind, as in "note 2".
fn note_cells(headings: [Text], row: [Text], places: [Size]) -> List<NoteCell> {
  var counts = Map<Text, Int>()
  places.map(at => {
    kind = if words.key_of(headings[at]) == "homeroom" { "homeroom" } else { "note" }
    counts.increment(kind)
    NoteCell { column: "{kind} {counts[kind]}", text: row[at] }
  })
}
