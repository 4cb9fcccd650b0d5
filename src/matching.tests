import ./roster { Student }
import ./roster_csv
import ./roster_files { file_of, without_repeated_ids }
import ./samples { imported, office_file, student }

// The number of the student whom each row matches, or 0.
fn matched(school: Roster, file: Str) -> List<Int> {
  rows = roster_csv.read(file)
  var numbers = List.filled(rows.size, 0)
  for id, at in match_rows(school, rows) {
    expect numbers[at] == 0
    numbers[at] = Int(id)
  }

  numbers
}

test "an ID comes before a name, and two different IDs never match" {
  file = "id,first,last\n105,Maya,Chen\n107,Robert,Diaz\n,Zoe,Novak"
  expect matched(imported(office_file).roster, file) == [5, 0, 0]
}

test "a name is matched exactly, as it is now or as it was last imported" {
  var yearbook = imported("first,last\nZoe,Nowak")
  yearbook.correct_student(Id(1), student("Zoë", "Novak"))
  (name, number) = each(("Zoe,Nowak", 1), ("Zoë,Novak", 1), ("Zoe,Novak", 0), ("zoe,Nowak", 0))
  expect matched(yearbook.roster, "first,last\n{name}") == [number]
  expect matched(yearbook.roster, "first,last\nZoe,Nowak\nZoë,Novak") == [0, 0]
}

test "namesakes are told apart by their other details, but not by who's left over" {
  school = imported(office_file).roster
  expect matched(school, "first,last,grade\nAlex,Kim,9\nAlex,Kim,12") == [4, 3]
  expect matched(school, "first,last,grade\nAlex,Kim,10\nAlex,Kim,12") == [0, 3]
  expect matched(school, "id,first,last,grade\n,Alex,Kim,10\n103,Alex,Kim,12") == [4, 3]
}

test "a blank cell tells namesakes apart, but an absent column doesn't" {
  file = "first,last,grade,notes,homeroom\nAl,Li,9,,\nAl,Li,9,band,C2\nAl,Li,12,choir,B4"
  school = imported(file).roster
  expect matched(school, file) == [1, 2, 3]
  expect matched(school, "first,last,grade\nAl,Li,9\nAl,Li,12") == [0, 3]
  expect matched(school, "first,last,homeroom\nAl,Li,B4\nAl,Li,C2") == [3, 2]
}

test "a name that was saved with an invisible character still matches its row" {
  school = samples.roster_of([Student.restored(Details { first: "Maya\u{200b}", last: "Chen" })])
  expect matched(school, "first,last\nMaya\u{200b},Chen") == [1]
}

type Digit = Int where 0 <= it <= 1
type Number = Int where 1 <= it <= 4

data Line { id: Number?, name: Digit, preferred: Digit, grade: Digit, note: Digit }
type Lines = List<Line> where 1 <= it.size <= 5

fn rows_of(lines: [Line]) -> List<Details> {
  without_repeated_ids(lines.map(line => Details {
    first: "Al",
    last: "K{line.name}",
    preferred: "P{line.preferred}",
    grade: "{line.grade}",
    note: "{line.note}",
    school_id: line.id.map(number => "{number}") else "",
  }))
}

fn fits_at_step(step: Int, row: Details, known: Details) -> Bool {
  (id, known_id) = (row.school_id, known.school_id)
  by_name = row.last == known.last and (id == "" or known_id == "" or id == known_id)
  match step {
    1 => id != "" and id == known_id
    2 => by_name
    else => by_name and Details { ..row, school_id: "" } == Details { ..known, school_id: "" }
  }
}

test "matching agrees with a plain model" (older: Lines, newer: Lines) {
  (known, rows) = (rows_of(older), rows_of(newer))
  var expected = List.filled(rows.size, 0)
  for step in 1..=3 {
    var pairs = List<(Int, Int)>()
    for at, row in rows {
      for seat, line in known {
        is_left = expected[at] == 0 and not expected.has(seat + 1)
        if is_left and fits_at_step(step, row, line) { pairs.push((at, seat + 1)) }
      }
    }

    for (at, number) in pairs {
      if pairs.count(pair => pair.0 == at or pair.1 == number) == 1 { expected[at] = number }
    }
  }

  expect matched(imported(file_of(known)).roster, file_of(rows)) == expected
}
