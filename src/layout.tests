fn rows_of(text: Str, columns: Size) -> List<Text> {
  Layout(text, columns).rows.map(span => "{text[span.start..span.end]}")
}

expect rows_of("", 9) == [""]
expect rows_of("one two three\n\nfour\n", 9) == ["one two ", "three\n", "\n", "four\n", ""]

test "a wide character takes two columns" {
  wrapped = Layout("a王b\nlonger", 9)
  expect wrapped.place_of(4) == (3, 0)
  expect [0, 1, 2, 3, 4, 9].map(column => wrapped.offset_at(column, 0)) == [0, 1, 1, 4, 5, 5]
  expect wrapped.offset_at(9, 1) == 12
}

test "every place on the screen is in its own row" (text: Text, columns: u8, column: u8) {
  wrapped = Layout(text, columns)
  for row in 0..wrapped.rows.size {
    expect wrapped.place_of(wrapped.offset_at(column, row)).1 == row
  }
}
