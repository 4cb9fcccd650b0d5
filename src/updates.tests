// Generated books, fixes, newer rosters and reviews, checked against the rules that must hold.
import ./book { Book }
import ./book_json
import ./draft { Span }
import ./driver { Driver, ctrl, down, escape, reviewing, up }
import ./roster { Details, Id, Student }
import ./roster_changes
import ./roster_csv
import ./roster_files { file_of, without_repeated_ids }
import ./samples
import ./sessions
import ./tally

// These are few, so that students often share them or swap them.
const first_names: List<Str> = ["Alex", "Lee", "Will"]
const surnames: List<Str> = ["Kim", "Lee", ""]
const preferred_names: List<Str> = ["", "", "Alex"]
const grades: List<Str> = ["9", "10", ""]

type Pick = Int where 0 <= it <= 2

data Line { id: Pick?, first: Pick, last: Pick, preferred: Pick, grade: Pick }
type Lines = List<Line> where 1 <= it.size <= 4

fn rows_of(lines: [Line]) -> List<Details> {
  without_repeated_ids(lines.map(line => Details {
    first: first_names[line.first],
    last: surnames[line.last],
    preferred: preferred_names[line.preferred],
    grade: grades[line.grade],
    school_id: line.id.map(number => "{number}") else "",
  }))
}

// Each student is named in full and by each bare name, and the first few queries are answered. A
// second page names them with their grades.
fn book_about(lines: [Line], answers: Pick) -> Book {
  file = file_of(rows_of(lines))
  sentences = roster_csv.read(file).map(row => {
    student = row.student
    "{student.full_name} saw {student.details.first} and {student.spelled(:surname)}."
  })

  var yearbook = samples.imported(file, sentences.join(" "))
  captions = roster_csv.read(file).map(row => {
    student = row.student
    "{student.full_name} ({student.details.grade}) saw {student.spelled(:surname)}."
  })

  yearbook.insert_page(1)
  yearbook.type_over(1, Span { start: 0, end: 0 }, captions.join(" "))
  for _ in 0..answers {
    if yearbook.pages[0].query_count() > 0 { samples.answer(edit yearbook, _ => true) }
  }

  yearbook
}

// Calls every undecided row new, and applies the review if there is one.
fn Driver.finish(edit self) -> Book {
  if @state.review is not none { _ = @press("{driver.home}nnnna") }
  expect @state.review is none
  @state.book
}

table Step    | keys: Text {
  go_down     | down
  go_up       | up
  pair        | "p\r"
  pair_second | "p{down}\r"
  call_new    | "n"
  split       | "s"
  decline     | "d"
  remove      | "r"
}

type Steps = List<Step> where it.size <= 12

test "no review does harm, and one undo takes it back" (
  older: Lines,
  answers: Pick,
  newer: Lines,
  steps: Steps,
) {
  before = book_about(older, answers)
  var writer = reviewing(before, file_of(rows_of(newer)))
  for step in steps {
    if writer.state.review is none { break }
    _ = writer.press(step.keys)
    if writer.state.pairing is not none { _ = writer.press(escape) }
  }

  removed = writer.state.review?.removed else Set()
  after = writer.finish()
  known = before.roster.students.keys()
  expect known.all(id => after.roster.students.has(id) != removed.has(id))

  renamed = known.filter(
    id => after.roster.students.get(id) is some(student)
      and student.curly_name != before.roster.student(id).curly_name
  )
  roster_changes.expect_no_harm(before, after, renamed)
  sessions.expect_rules_hold(after)
  expect book_json.decode(book_json.encode(after)).roster == after.roster

  _ = writer.press(ctrl('z'))
  expect book_json.encode(writer.state.book) == book_json.encode(before)
}

// A new student's number does depend on the order, so students go by their details here.
fn outcome(yearbook: Book) -> (Text, Int, List<Text>) {
  counts = tally.counts(yearbook)
  listed =
    yearbook.roster.students.map((id, student) => "{student.details} {counts.get(id) else 0}")
  (yearbook.pages.map(page => page.draft.text).join("\n"), yearbook.query_count(), listed.sorted())
}

test "the order of the rows never affects the copy or the counts" (
  older: Lines,
  answers: Pick,
  newer: Lines,
  swaps: [u8; 4],
) {
  before = book_about(older, answers)
  var rows = rows_of(newer)
  var first = reviewing(before, file_of(rows))
  for at in 0..rows.size { rows.swap(at, Int(swaps[at]) % rows.size) }

  var second = reviewing(before, file_of(rows))
  expect outcome(first.finish()) == outcome(second.finish())
}

test "a file that repeats what the office said undoes no fix" (
  lines: Lines,
  seat: Pick,
  fix: Line,
) {
  var before = book_about(lines, 0)
  id = Id(seat % lines.size + 1)
  before.correct_student(id, Student(Details {
    ..before.roster.student(id).details,
    first: first_names[fix.first],
    last: surnames[fix.last],
    preferred: preferred_names[fix.preferred],
    grade: grades[fix.grade],
  }))

  var writer = reviewing(before, file_of(rows_of(lines)))
  after = writer.finish()
  expect before.roster.students.all((known, student) => after.roster.students.get(known) == student)
}
