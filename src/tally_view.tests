import ./driver { Driver, ctrl }
import ./samples { sample_book }

test "the title bar counts the students who aren't mentioned, and the queries" {
  var writer = Driver([""])
  expect writer.press("").contains("8 unmentioned")
  expect writer.press("Maya Chen and Alex Kim.").contains("1 open query, 7 unmentioned")
}

test "the tally lists who's short of the minimum, which can be changed" {
  var writer = Driver(["Maya Chen", "Maya Chen"])
  screen = writer.press(ctrl('t'))
  expect screen.contains("Fewer than 3 mentions: 8 of 8") and screen.contains("pages 1, 2")
  expect not writer.press("-").contains("Maya")
  expect writer.press("---").contains("Fewer than 1 mention: 7 of 8")
  expect writer.press("++").contains("Maya")
}

test "= raises the minimum, as + does" {
  expect Driver.of(sample_book("")).press("{ctrl('t')}=").contains("Fewer than 4 mentions")
}

test "undo takes back the last 500 changes to the minimum, and no more" {
  var writer = Driver.of(sample_book(""))
  expect writer.press(ctrl('t') + "+".repeat(501)).contains("Fewer than 504 mentions")

  undone = writer.press(ctrl('z').repeat(500))
  expect undone.contains("Fewer than 4 mentions") and not undone.contains("nothing to undo")

  refused = writer.press(ctrl('z'))
  expect refused.contains("Fewer than 4 mentions") and refused.contains("There's nothing to undo.")
}
