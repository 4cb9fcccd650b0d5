import ./book { Book }
import ./book_json
import ./driver { Driver, backspace, ctrl, down, end, escape, reviewing }
import ./samples { imported, office_file }

// Types the keys, and returns the screen's words without its borders.
fn Driver.words_after(edit self, typed: Str) -> Text {
  @press(typed).replace("│", " ").replace("─", " ").words().list().join(" ")
}

const meeting = "Maya Chen met Bobby Diaz. Chen waved to Priya Shah."

fn newer_file() -> Text {
  office_file.replace("Chen", "Cheng").replace("102,Robert,Bobby,Diaz,12\n", "")
    + "106,Priya,,Shah,9\n"
}

test "an update is listed, applied, and taken back by one undo" {
  var writer = reviewing(imported(office_file, meeting), newer_file())
  saved = book_json.encode(writer.state.book)
  listed = writer.words_after("")
  expect listed.contains(
    [
      "0 undecided, 1 corrected, 1 new, 1 missing, 3 unchanged",
      "Corrected Maya Chen (grade 11), ID 101, no. 1, 2 mentions",
      "surname: Chen → Cheng",
      "New Priya Shah (grade 9), ID 106",
      "Missing Robert “Bobby” Diaz (grade 12), ID 102, no. 2, 1 mention stays",
    ].join(" ")
  )

  expect writer.book_after("a")
    == "[Maya Cheng=1] met [Bobby Diaz=2]. [Cheng=1] waved to [Priya Shah=6]."

  _ = writer.press(ctrl('z'))
  expect book_json.encode(writer.state.book) == saved
  expect reviewing(writer.state.book, newer_file()).words_after("") == listed
}

test "nothing changes the book during a review, and Esc leaves it as it was" {
  var writer = reviewing(imported(office_file, meeting), newer_file())
  listed = writer.press("")
  for letter in "nprtezy".bytes { expect writer.press("{ctrl(letter)}x") == listed }
  expect writer.press(escape).contains("The update was cancelled")
  expect writer.state.revision == 0 and writer.press("!").contains("Shah.!")
}

// This is how a book was saved before students had school IDs or remembered rows.
fn older_book(surname: Str) -> Book {
  book_json.decode("""
    \{"minimum": 3, "next_id": 6, "students": [
      \{"id": 1, "details": \{"first": "Maya", "last": "Chen", "grade": "11"}},
      \{"id": 2, "details":
        \{"first": "Robert", "last": "Diaz", "preferred": "Bobby", "grade": "12", "note": ""}},
      \{"id": 3, "details": \{"first": "Alex", "last": "Kim", "grade": "12"}},
      \{"id": 4, "details": \{"first": "Alex", "last": "Kim", "grade": "9"}},
      \{"id": 5, "details": \{"first": "Zoe", "last": "{surname}", "grade": "10"}}
     ], "pages": [\{"text": "Zoe {surname} sang.", "marks": []}]}
    """)
}

test "a file with nothing to review is applied at once, and can be undone" {
  var writer = reviewing(older_book("Novak"), office_file)
  expect writer.press("").contains("nothing to review")
  expect school_ids(writer) == ["101", "102", "103", "104", "105"]
  _ = writer.press(ctrl('z'))
  expect school_ids(writer) == ["", "", "", "", ""]
}

fn school_ids(writer: Driver) -> List<Text> {
  writer.state.book.roster.students.map((_, student) => student.details.school_id)
}

test "a long review scrolls" {
  file = office_file + List.filled_by(50, at => ",Al,,Li{at},9\n").join("")
  var writer = reviewing(imported(office_file), file)
  expect not writer.press("").contains("Li49") and writer.press(end).contains("Li49")
}

test "a missing student who's marked for removal stays in the copy, and is queried" {
  var writer = reviewing(imported(office_file, meeting), newer_file())
  expect writer.words_after("{end}r").contains("1 mention remove")
  expect writer.book_after("a")
    == "[Maya Cheng=1] met [Bobby Diaz?]. [Cheng=1] waved to [Priya Shah=6]."
}

test "the keys that work on the selected entry are shown, and no other does anything" {
  (place, offered, others) = each(
    (0, "d decline", "pnsr"),
    (1, "p pair with a missing student d decline", "nsr"),
    (2, "r remove", "pnsd"),
  )
  var writer = reviewing(imported(office_file, meeting), newer_file())
  listed = writer.words_after(down.repeat(place))
  expect listed.ends_with("↑↓ choose {offered} a apply all Esc cancel")
  expect writer.words_after(others) == listed
}

test "an addition can be declined" {
  var writer = reviewing(imported(office_file, "Priya Shah"), newer_file())
  expect writer.words_after("{down}d").contains("ID 106 declined")
  expect writer.book_after("a") == "Priya Shah"
}

test "a fix by hand lasts, and a declined correction isn't proposed again" {
  var writer = Driver.of(imported(office_file, "Zoe Novak sang."))
  _ = writer.press("{ctrl('r')}zoe\r{backspace}ë\r")

  file = office_file
    .replace("preferred,", "")
    .replace("Bobby", "")
    .replace(",,", ",")
    .replace("Novak,10", "Novak,11")
  writer = reviewing(book_json.decode(book_json.encode(writer.state.book)), file)
  listed = writer.press("")
  expect listed.contains("1 corrected")
    and listed.contains("grade: 10 → 11")
    and listed.count("→") == 1
  expect writer.book_after("a") == "[Zoë Novak=5] sang."
  expect writer.state.book.roster.student(samples.bobby).full_name == "Bobby Diaz"

  writer = reviewing(writer.state.book, file.replace("Zoe", "Zoey"))
  expect writer.press("").contains("first name: Zoë → Zoey")
  expect writer.book_after("da") == "[Zoë Novak=5] sang."
  expect reviewing(writer.state.book, file.replace("Zoe", "Zoey"))
    .press("")
    .contains("nothing to review")
}

test "a new row can be paired with an older book's missing student" {
  var writer = reviewing(older_book("Nowak"), office_file)
  expect writer.words_after("").contains(
    "0 corrected, 1 new, 1 missing, 4 unchanged New Zoe Novak (grade 10), ID 105 Missing Zoe Nowak"
  )
  expect writer.book_after("p\ra") == "[Zoe Novak=5] sang."
  expect school_ids(writer) == ["101", "102", "103", "104", "105"]
}

test "a missing student can be searched for, and Esc goes back to the review" {
  var writer = reviewing(imported(office_file, "Zoe Novak"), "first,last\nZoe,Stone\nMaya,Chen")
  expect writer.press("pchen\r").contains("No missing student was found.")
  expect writer.press(escape).contains("1 new, 4 missing")
  expect writer.book_after("p{each("novak", "105", down.repeat(3))}\ra") == "[Zoe Stone=5]"
}

fn moved_namesakes() -> Driver {
  headings = "first,last,grade,homeroom"
  var yearbook =
    imported("{headings}\nAlex,Kim,9,B4\nAlex,Kim,9,C2", "Alex Kim ran. Alex Kim sang.")
  samples.choose(edit yearbook, Id(1))
  reviewing(yearbook, "{headings}\nAlex,Kim,9,D1\nAlex,Kim,9,D2")
}

test "undecided rows have to be settled before applying, and an answer follows its pair" {
  var writer = moved_namesakes()
  expect writer.press("a").contains("Not applied: 2 rows are undecided.")
  expect writer.state.revision == 0

  expect writer.press("{down}p\r").contains("note: B4 → D2")
  expect writer.book_after("{driver.up}p\ra") == "[Alex Kim=1] ran. [Alex Kim?] sang."
  expect writer.state.book.roster.students.map((_, student) => student.details.note) == ["D2", "D1"]
}

test "a pair can be split, and an undecided row called new" {
  var writer = moved_namesakes()
  expect writer.press("p\r").contains("1 undecided, 1 corrected, 0 new, 1 missing")
  expect writer.press("{down}s").contains("2 undecided, 0 corrected, 0 new, 2 missing")
  expect writer.press("nn").contains("0 undecided, 0 corrected, 2 new, 2 missing")
}

test "a review can be drawn on a tiny terminal" {
  var writer = moved_namesakes()
  writer.session.resize((each(0, 1, 5, 20), each(0, 1, 4, 7)))
  _ = writer.press("p")
  expect writer.state.pairing is not none
}
