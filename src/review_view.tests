import ./book { Book }
import ./book_json
import ./driver { Driver, ctrl, end, escape }
import ./roster_csv
import ./samples { imported, office_file }

fn reviewing(take yearbook: Book, file: Str) -> Driver {
  var writer = Driver.of(yearbook)
  writer.state.take_in(roster_csv.read(file))
  writer
}

// Types the keys, and returns the screen's words without its borders.
fn Driver.words_after(edit self, typed: Str) -> Text {
  @press(typed).replace("│", " ").replace("─", " ").words().list().join(" ")
}

const meeting = "Maya Chen met Bobby Diaz. Chen waved to Priya Shah."

fn newer_file() -> Text {
  office_file.replace("Chen", "Cheng").replace("102,Robert,Bobby,Diaz,12\n", "")
    + "106,Priya,,Shah,9\n"
}

test "an update is listed, applied, and taken back by one undo" {
  var writer = reviewing(imported(office_file, meeting), newer_file())
  saved = book_json.encode(writer.state.book)
  listed = writer.words_after("")
  expect listed.contains(
    [
      "0 undecided, 1 corrected, 1 new, 1 missing, 3 unchanged",
      "Corrected Maya Chen (grade 11), ID 101, no. 1, 2 mentions",
      "surname: Chen → Cheng",
      "New Priya Shah (grade 9), ID 106",
      "Missing Robert “Bobby” Diaz (grade 12), ID 102, no. 2, 1 mention stays",
    ].join(" ")
  )

  expect writer.book_after("a")
    == "[Maya Cheng=1] met [Bobby Diaz=2]. [Cheng=1] waved to [Priya Shah=6]."

  _ = writer.press(ctrl('z'))
  expect book_json.encode(writer.state.book) == saved
  expect reviewing(writer.state.book, newer_file()).words_after("") == listed
}

test "nothing changes the book during a review, and Esc leaves it as it was" {
  var writer = reviewing(imported(office_file, meeting), newer_file())
  listed = writer.press("")
  for letter in "nprtezy".bytes { expect writer.press("{ctrl(letter)}x") == listed }
  expect writer.press(escape).contains("The update was cancelled")
  expect writer.state.revision == 0 and writer.press("!").contains("Shah.!")
}

test "a file with nothing to review is applied at once, and can be undone" {
  students = roster_csv.read(office_file.replace("id,", "ignored,")).map(row => row.student)
  var writer = reviewing(samples.book_with(students, "Zoe Novak sang."), office_file)
  expect writer.press("").contains("nothing to review")
  expect school_ids(writer) == ["101", "102", "103", "104", "105"]
  _ = writer.press(ctrl('z'))
  expect school_ids(writer) == ["", "", "", "", ""]
}

fn school_ids(writer: Driver) -> List<Text> {
  writer.state.book.roster.students.map((_, student) => student.details.school_id)
}

test "a long review scrolls" {
  file = office_file + List.filled_by(50, at => ",Al,,Li{at},9\n").join("")
  var writer = reviewing(imported(office_file), file)
  expect not writer.press("").contains("Li49") and writer.press(end).contains("Li49")
}
