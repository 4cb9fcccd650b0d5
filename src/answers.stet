part of book

// What the writer can say about a mention.
pub type Answer =
  | student(Name)
  | only(Span)  // This part of it is a name, and the words around that aren't.
  | not_a_student
  | check_again  // This takes back `not_a_student`.

pub fn Book.answers_for(self, mention: Mention) -> List<Answer> {
  var answers = List<Answer>()
  match mention.status {
    :left_alone => return [:check_again]
    :queried(query) => for name in query.choices { answers.push(:student(name)) }
    :linked(_) => for id, student in @roster.students {
      form = student.form_of(mention.text) else continue
      answers.push(:student(Name { student: id, form: if form.is_full { form } else { :full } }))
    }
  }

  if mention.core is some(core) { answers.push(:only(core)) }
  answers.push(:not_a_student)
  answers
}

// Applies an answer to the mention at this span, and returns where its words now end.
pub fn Book.settle(edit self, page: Size, span: Span, answer: Answer) -> Size {
  claim differ_only_at(@pages, old @pages, page)
  claim answer is :student(_) or have_same_text(@pages, old @pages)

  match answer {
    :student(name) => return @write_name(page, span, name).end
    :not_a_student => @edit_page(page, (edit changed) => changed.mark(span, :not_a_student))
    :check_again => @edit_page(page, (edit changed) => changed.unmark(span))
    :only(core) => @edit_page(page, (edit changed) => {
      leave_words_alone(edit changed, Span { start: span.start, end: core.start })
      leave_words_alone(edit changed, Span { start: core.end, end: span.end })
    })
  }

  span.end
}

fn leave_words_alone(edit page: Draft, within: Span) {
  for word in words.split(page.text[within.start..within.end]) {
    span = Span { start: within.start + word.span.start, end: within.start + word.span.end }
    page.mark(span, :not_a_student)
  }
}
