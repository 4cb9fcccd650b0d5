test "a sentence starts at the top, on a new line or after a stop" {
  before = each("", "a\n", "a. ", "“Go!” ", "a? (")
  expect starts_sentence(before, before.size)
}

expect not starts_sentence("said ", 5) and not starts_sentence("“Go,” ", 10)
