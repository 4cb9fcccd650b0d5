fn marked() -> Draft {
  var draft = Draft("Ask Al Kim now")
  draft.mark(Span { start: 4, end: 10 }, :student(Id(1)))
  draft
}

fn marked_texts(draft: Draft) -> List<Text> {
  draft.marks.map(mark => "{draft.text[mark.span.start..mark.span.end]}")
}

test "a mark stays on its words through an edit elsewhere, and goes with an edit inside" {
  start = each(0..=14)
  end = each(start..=14)
  var draft = marked()
  draft.replace(Span { start, end }, each("", "é", "a longer text"))
  if end <= 4 or start >= 10 {
    expect marked_texts(draft) == ["Al Kim"]
  } else {
    expect draft.marks.is_empty()
  }
}

test "a new answer replaces the old one" {
  var draft = marked()
  draft.mark(Span { start: 7, end: 10 }, :not_a_student)
  draft.mark(Span { start: 0, end: 3 }, :not_a_student)
  expect marked_texts(draft) == ["Ask", "Kim"]
}

test "a name that ends in a period doesn't double the sentence's" {
  var draft = Draft("by Al King. Then")
  expect draft.put_name(Span { start: 3, end: 10 }, "Al King Jr.") == Span { start: 3, end: 14 }
  expect draft.text == "by Al King Jr. Then"
}
