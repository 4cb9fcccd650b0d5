import ./driver { Driver, ctrl }

test "the title bar counts the students who aren't mentioned, and the queries" {
  var writer = Driver([""])
  expect writer.press("").contains("8 unmentioned")
  expect writer.press("Maya Chen and Alex Kim.").contains("1 open query, 7 unmentioned")
}

test "the tally lists who's short of the minimum, which can be changed" {
  var writer = Driver(["Maya Chen", "Maya Chen"])
  screen = writer.press(ctrl('t'))
  expect screen.contains("Fewer than 3 mentions: 8 of 8") and screen.contains("pages 1, 2")
  expect not writer.press("-").contains("Maya")
  expect writer.press("---").contains("Fewer than 1 mention: 7 of 8")
  expect writer.press("++").contains("Maya")
}
