import ./driver { Driver, ctrl }
import ./reports
import ./samples

fn labels(text: Str) -> List<Text> { read(text).map(row => row.student.label()) }

test "columns are found by their headings, in any order" {
  expect labels(
    "\u{feff}ID,Last Name,First Name,Nickname,Grade,Homeroom\r\n7,Diaz,Robert,Bobby,12,B2\r\n"
  ) == ["Bobby Diaz (grade 12, B2)"]
  expect labels("first;surname\nAna;de la Cruz\n;\nSukarno;\n") == ["Ana de la Cruz", "Sukarno"]
  expect labels("first,last\nAl,\"King, Jr.\"\n") == ["Al King, Jr."]
}

test "two rows with one name are two students" {
  expect labels("first,last\nAlex,Kim\nAlex,Kim\n") == ["Alex Kim", "Alex Kim"]
}

test "a roster that can't be trusted is refused whole" {
  expect read(concat(["first,last\nZo", [0xeb], ",Li"])) fails Problem.not_utf8
  expect read("name\nMaya Chen\n") fails Problem.no_name_columns
  expect read("first,last\n") fails Problem.no_students
  expect read("first,last\nAl,King, Jr.\n") fails Problem.not_csv(_)
  expect read("first,last\nAl,Kim\n,Lee\n") fails Problem.bad_name(3, :no_first_name)
}

test "any bytes give students or a problem" (bytes: List<u8>) {
  _ = read(concat(["first,last\n", bytes])) catch _ { return }
}

test "a zero-width space doesn't spoil a name, and namesakes keep their notes and homerooms" {
  file =
    "first,last,grade,notes,homeroom\nAlex,Kim,9,,B4\nAlex,Kim,9,band,C2\nMaya\u{200b},Chen,11,,\n"
  var writer = Driver.of(samples.imported(file, "Maya Chen met Alex Kim."))
  asked = writer.press(ctrl('n'))
  expect samples.shown(writer.state.book) == "[Maya Chen=3] met [Alex Kim?]."
  expect asked.contains("Alex Kim (grade 9, B4)") and asked.contains("Alex Kim (grade 9, band, C2)")
}

test "every note and homeroom is kept, in column order and without the blanks" {
  headings = each("notes,homeroom,note", "Homeroom,Note,Notes")
  cells = [each("", " ", "band "), each("", "B4"), each("", "\"twin, older\"")]
  [row] = read("first,last,{headings}\nAl,Kim,{cells.join(",")}\n") else panic("there's one")
  kept =
    cells.map(text => "{text.trim_chars(ascii_set(" \""))}").filter(text => not text.is_empty())
  expect row.student.details.note == kept.join(", ")
}

test "an ID is optional, trimmed and compared exactly" {
  file = "{each("id", "Student ID", "student number")},first,last\n a1 ,Al,\nA1,Bo,\n,Cy,\n ,Di,\n"
  expect read(file).map(row => row.student.details.school_id) == ["a1", "A1", "", ""]
  expect read("{file}a1\u{a0},Ed,\n") fails Problem.repeated_id(6, 2)
}

test "a file may have tabs, longer headings and a column that's ignored" {
  file = "Family Name\tGiven Name\tPreferred First Name\tGrade Level\tLocker\nDiaz\tRobert\tBobby\t12\t77\n"
  expect reports.too_rare_text(samples.imported(file))
    == "Fewer than 3 mentions: 1 of 1 student\n\n0  Bobby Diaz (grade 12)\n"
}

test "only the first of several ID columns is used" {
  yearbook = samples.imported("student number,first,last,id\n501,Maya,Chen,7\n502,Dana,Kim,7\n")
  expect yearbook.roster.students.map((_, student) => student.details.school_id) == ["501", "502"]
}
