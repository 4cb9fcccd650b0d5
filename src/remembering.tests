// What the book remembers of the office's rows, and what a later row proposes.
import ./book_json
import ./roster { Details, Id, Roster, Row }
import ./roster_csv
import ./samples { imported, student }

const zoe = Id(1)

fn row(file: Str) -> Row { roster_csv.read(file)[0] }

fn school_from(file: Str) -> Roster { imported(file).roster.value }

test "a fix lasts until the office says something new, and a declined row isn't proposed again" {
  var school = school_from("first,last,grade\nZoe,Novak,10")
  school.correct(zoe, student("Zoë", "Novak", grade: "10"))
  school.take_row(zoe, row("first,last,grade\nZoe,Novak,11"))
  expect school.student(zoe).label() == "Zoë Novak (grade 11)"

  zoey = row("id,first,last\n105,Zoey,Novak")
  expect school.proposed(zoe, zoey).first == "Zoey"
  school.take_row(zoe, zoey, is_declined: true)
  kept = Details { first: "Zoë", last: "Novak", grade: "11", school_id: "105" }
  expect school.student(zoe).details == kept and school.proposed(zoe, zoey) == kept
}

test "a blank cell or an absent column erases nothing" {
  headings = "id,first,preferred,last,grade,note"
  before = school_from("{headings}\n105,Zoe,Zo,Novak,10,band")
  var school = copy before
  school.take_row(zoe, row(each("{headings}\n,Zoe,,,,", "first,last\nZoe,")))
  expect school == before
}

test "a note and a homeroom are each kept until the file has another" {
  (headings, cells, expected) = each(
    ("homeroom", "D1", "band, D1"),
    ("notes,homeroom", ",D1", "band, D1"),
    ("Note", "choir", "choir, C2"),
    ("homeroom,notes", "C2,band", "band, C2"),
    ("notes,homeroom,note", ",,twin", "band, C2, twin"),
    ("notes,homeroom", "C2,", "C2"),
  )
  school = school_from("first,last,notes,homeroom\nZoe,Novak,band,C2")
  expect school.proposed(zoe, row("first,last,{headings}\nZoe,Novak,{cells}")).note == expected
}

test "what's remembered is saved, and goes with a student who's removed" {
  var yearbook = imported("first,last,homeroom\nZoe,Novak,C2\nAl,Kim,B4")
  yearbook.remove_student(Id(2))
  expect yearbook.roster.records.keys() == [zoe]
  expect book_json.decode(book_json.encode(yearbook)).roster == yearbook.roster
}

test "a fixed note lasts even if the office repeats its own in other columns" {
  var school = school_from("first,last,notes,homeroom\nZoe,Novak,band,C2")
  school.correct(zoe, roster.Student(Details { first: "Zoe", last: "Novak", note: "twin" }))
  expect school.proposed(zoe, row("first,last,note\nZoe,Novak,\"band, C2\"")).note == "twin"
}
