part of book

// Writes a student's name on a page, for an answer or a completion.

// Writes a student's name in place of a span, and returns where it is. A full name stays with this
// student even if there's a namesake. A short one is linked by the usual rule, like any other.
pub fn Book.write_name(edit self, page: Size, span: Span, name: Name) -> Span {
  claim differ_only_at(@pages, old @pages, page)
  claim if name.form.is_full {
    @pages[page].draft.marks.has(Mark { span: result, decision: :student(name.student) })
      and @roster.students.get(name.student) is some(student)
      and draft.is_quoted(@pages[page].draft.text.bytes, result, student.spelled(name.form).bytes)
  }

  // Whatever form it's in, the name never counts for anyone but the student who was chosen.
  claim every mention in @pages[page].mentions {
    if mention.span == result and mention.student() is some(id) { id == name.student }
  }

  (changed, written) = @page_with_name(page, span, @in_clear_form(page, span, name))
  @pages[page] = changed
  written
}

// Returns the name in full, unless its short form would be linked to its student at this span.
pub fn Book.in_clear_form(self, page: Size, span: Span, name: Name) -> Name {
  if name.form.is_full { return name }
  (tried, written) = @page_with_name(page, span, name)
  is_clear = tried.mentions.any(each => each.span == written and each.student() == name.student)
  if is_clear { name } else { Name { ..name, form: :full } }
}

// Returns the page as it would be with a name in place of a span, and where the name would be.
fn Book.page_with_name(self, page: Size, span: Span, name: Name) -> (Frozen<Page>, Span) {
  claim result.0.mentions == mentions_in(@roster, @index, result.0.draft)
  claim if name.form.is_full {
    result.0.draft.marks.has(Mark { span: result.1, decision: :student(name.student) })
      and @roster.students.get(name.student) is some(student)
      and draft.is_quoted(result.0.draft.text.bytes, result.1, student.spelled(name.form).bytes)
  }

  claim every mention in result.0.mentions {
    if name.form.is_full and mention.span == result.1 and mention.student() is some(id) {
      id == name.student
    }
  }

  var changed = @pages[page].draft
  spelled =
    corrections.spelling_at(changed.text, span.start, @roster.student(name.student), name.form)
  whole = widening.whole_name(changed.text, @pages[page].mentions, span, spelled, name.student)
  written = changed.put_name(whole, spelled)
  if name.form.is_full {
    changed.mark(written, :student(name.student))
  } else if vocabulary.is_ordinary_name(spelled) {
    changed.mark(written, :a_name)
  }

  (checked(@roster, @index, changed), written)
}

// Returns the words that a completion replaces, and the name that it puts there. That's the usual
// full name, unless the words are a name in another form that has to stay.
pub fn Book.completed(self, page: Size, typed: Span, id: Id) -> (Span, Name) {
  text = @pages[page].draft.text
  student = @roster.student(id)
  bare = completion.without_trailer(text, typed)
  span = if completion.goes_on_with(student, text[typed.start..typed.end]) { typed } else { bare }
  for mention in @pages[page].mentions {
    if not mention.span.overlaps(span) { continue }
    name = mention.name_for(id) else continue
    if name.form.is_quoted() { return (mention.span.joined_to(span), name) }
    is_word = mention.status is :queried(query) and query.reason is :everyday
    if is_word and mention.span == bare { return (bare, name) }
  }

  // The surname of a quoted name may be all that's unfinished, so read the page with it finished.
  var finished = copy @pages[page].draft
  surname = finished.put_name(span, student.spelled(:surname))
  for mention in mentions_in(@roster, @index, finished) {
    name = mention.name_for(id) else continue
    if name.form.is_quoted()
        and mention.span.start < span.start
        and mention.span.overlaps(surname) {
      return (Span { ..span, start: mention.span.start }, name)
    }
  }

  (span, Name { student: id, form: :full })
}
