// Random sessions at the keyboard, checked against the rules after every step.
import ./book_json
import ./driver { Driver, ctrl, down, escape }
import ./roster_changes
import ./samples
import ./sessions { Steps }

test "no keys break a rule, and all that they do can be saved and undone" (steps: Steps) {
  var writer = Driver(sessions.first_pages)
  original = book_json.encode(writer.state.book)
  for step in steps {
    before = writer.state
    screen = writer.press(step.keys)
    yearbook = writer.state.book
    sessions.expect_rules_hold(yearbook)
    expect reports.copy_text(yearbook) == sessions.model_copy(yearbook)
    expect reports.too_rare_text(yearbook) == sessions.model_too_rare(yearbook)
    expect screen.contains(" {sessions.unmentioned_count(yearbook)} unmentioned")

    if yearbook.roster != before.book.roster and step is not :undo | :redo {
      corrected = before.book.roster.students.keys().filter(
        id => yearbook.roster.students.get(id) is some(student)
          and student != before.book.roster.student(id)
      )
      roster_changes.expect_no_harm(before.book, yearbook, corrected)
    }

    // A change that kept its revision would never be saved.
    expect writer.state.revision > before.revision
      or book_json.encode(yearbook) == book_json.encode(before.book)
  }

  saved = book_json.encode(writer.state.book)
  expect samples.shown(book_json.decode(saved)) == samples.shown(writer.state.book)

  _ = writer.press(escape)
  while not writer.press(ctrl('z')).contains("nothing to undo") {}
  expect book_json.encode(writer.state.book) == original
}

test "after any keys, the tally screen has the students who are mentioned too rarely" (
  steps: Steps,
) {
  var writer = Driver(sessions.first_pages, (120, 60))
  for step in steps { _ = writer.press(step.keys) }

  screen = writer.press("{escape}{ctrl('t')}")
  expected = sessions.model_too_rare(writer.state.book).lines()
  expect screen.contains(expected[0])

  rows = screen.lines().map(line => line.replace("│", " ").words().list().join(" "))
  expect rows
      .filter(line => begins_with_count(line))
      .map(row => row.replace(" not yet mentioned", ""))
    == expected
      .filter(line => begins_with_count(line))
      .map(line => line.replace("  ", " ").replace(", on ", " "))
}

fn begins_with_count(line: Str) -> Bool { line.get(0) is some('0'..='9') }

test "every screen can be drawn on a tiny terminal" {
  var writer = Driver(["Dana Kim met Alex Kim. Kim"], (each(0, 1, 5, 20), each(0, 1, 4, 7)))
  for keys in [" Al", down, ctrl('n'), ctrl('p'), ctrl('t'), ctrl('r'), "\r"] {
    _ = writer.press(keys)
  }

  expect writer.state.form is not none
}
