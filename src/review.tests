import ./book { Book }
import ./roster_csv
import ./samples { imported, office_file, shown }

fn review_of(yearbook: Book, file: Str) -> Review { Review(yearbook.roster, roster_csv.read(file)) }

fn applied(take yearbook: Book, review: Review) -> Text {
  var updated = yearbook
  updated.change_roster(review.updated_roster())
  shown(updated)
}

fn labels(review: Review) -> List<Text> {
  review.updated_roster().students.map((_, student) => student.label())
}

test "students who swap surnames keep their mentions, whichever way the rows are ordered" {
  yearbook = imported(office_file, "Maya Chen met Zoe Novak. Chen thanked Novak.")
  file = office_file.replace("Maya,,Chen", "Maya,,Novak").replace("Zoe,,Novak", "Zoe,,Chen")
  var lines = file.lines()
  if each(false, true) { lines[1..].reverse() }
  expect applied(yearbook, review_of(yearbook, lines.join("\n")))
    == "[Maya Novak=1] met [Zoe Chen=5]. [Novak=1] thanked [Chen=5]."
}

test "a namesake with another ID is new, and doesn't get a removed student's mentions" {
  yearbook = imported(office_file, "Maya Chen ran.")
  var review = review_of(yearbook, office_file.replace("101,Maya,,Chen,11", "107,Maya,,Chen,9"))
  expect review.entries == [:added(0), :missing(Id(1))]
  review.toggle_removed(Id(1))
  expect applied(yearbook, review) == "[Maya Chen?] ran."
}

test "a missing student stays unless they're marked, and an addition can be declined" {
  var review = review_of(imported("first,last\nAl,Li"), "first,last\nBo,Ng")
  expect labels(review) == ["Al Li", "Bo Ng"]
  for expected in [0, 2] {
    review.toggle_removed(Id(1))
    review.toggle_declined(0)
    expect labels(review).size == expected
  }
}

test "pairing takes back a decline and a mark for removal" {
  var review = review_of(imported("first,last\nAl,Li"), "first,last\nAl,Lee")
  review.toggle_removed(Id(1))
  review.toggle_declined(0)
  review.pair(0, Id(1))
  expect review.entries == [:corrected(Id(1))] and labels(review) == ["Al Lee"]
}

test "a match can be split unless it was made by ID" {
  yearbook = imported("id,first,last,grade\n7,Al,Li,12")
  expect not review_of(yearbook, "id,first,last,grade\n7,Al,Li,9").allows(:split, :corrected(Id(1)))

  var review = review_of(yearbook, "first,last,grade\nAl,Li,9")
  expect review.allows(:split, :corrected(Id(1)))
  row = review.split(Id(1))
  expect review.entries == [:undecided(0), :missing(Id(1))]
  review.call_new(row)
  expect labels(review) == ["Al Li (grade 12)", "Al Li (grade 9)"]
}

test "a pair in which only the ID differs stays on the list, and takes that ID" {
  var review = review_of(imported("id,first,last\n7,Al,Li"), "id,first,last\n8,Al,Li")
  review.pair(0, Id(1))
  expect review.entries == [:paired(Id(1))] and review.totals().unchanged == 1
  expect review.updated_roster().by_school_id.keys() == ["8"]
}
