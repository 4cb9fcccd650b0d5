// What happens to a page's copy when the roster changes.
import ./draft { Draft, Span }
import ./linking { Mention }
import ./roster { Form, Id, Roster, Student }
import ./words

// How to write a student's name at this place in a text.
pub fn spelling_at(text: Str, at: Size, student: Student, form: Form) -> Text {
  claim result == student.spelled(form) or form is :surname and result == student.capital_surname

  spelled = student.spelled(form)
  if form is :surname and spelled == student.details.last and words.starts_sentence(text, at) {
    student.capital_surname
  } else {
    spelled
  }
}

data Respelling { span: Span, text: Text, is_full: Bool }

// Returns what each of the student's linked mentions has to say now.
fn respellings(
  text: Str,
  mentions: [Mention],
  id: Id,
  before: Student,
  student: Student,
) -> List<Respelling> {
  // Every linked mention gets the corrected name, in the form that it had.
  claim every mention in mentions {
    if mention.status is :linked(name) and name.student == id {
      any change in result {
        change.span == mention.span and spells(change.text, student, name.form)
      }
    }
  }

  // Nothing else is touched.
  claim every change in result {
    any mention in mentions { mention.span == change.span and mention.student() == id }
  }

  var changes = List<Respelling>()
  for mention in mentions {
    :linked(name) = mention.status else continue
    if name.student != id { continue }

    // The writer's choice between "de la Cruz" and "De la Cruz" stands while the surname does.
    is_right = name.form is :surname
      and student.details.last == before.details.last
      and mention.text == student.capital_surname
    spelled = if is_right {
      mention.text
    } else {
      spelling_at(text, mention.span.start, student, name.form)
    }

    changes.push(Respelling { span: mention.span, text: spelled, is_full: name.form.is_full })
  }

  changes
}

spec fn spells(text: Str, student: Student, form: Form) -> Bool {
  text == student.spelled(form) or form is :surname and text == student.capital_surname
}

// `mentions` and `before` are from before the correction, and `school` is the roster after it.
pub fn correct(edit page: Draft, mentions: [Mention], school: Roster, id: Id, before: Student) {
  student = school.student(id)

  // Losing a candidate mustn't hand an unsettled name to the one who's left.
  for mention in mentions {
    if is_contested(mention, id) and student.form_of(mention.text) is none {
      page.mark(mention.span, :maybe(id))
    }
  }

  // Going backward keeps the earlier spans valid.
  for change in reverse respellings(page.text, mentions, id, before, student) {
    was_chosen = page.marks.any(mark => mark.span == change.span)
    written = page.put_name(change.span, change.text)
    if change.is_full and (was_chosen or is_shared(school, id, change.text)) {
      page.mark(written, :student(id))
    }
  }
}

fn is_contested(mention: Mention, id: Id) -> Bool {
  mention.status is :queried(query)
    and query.reason is :namesakes | :shared
    and query.choices.any(name => name.student == id)
}

fn is_shared(school: Roster, id: Id, text: Str) -> Bool {
  school.students.any((other, student) => other != id and student.form_of(text) is not none)
}

// Whatever may have meant a student who has been removed is queried.
pub fn forget(edit page: Draft, mentions: [Mention], id: Id) {
  for mention in mentions {
    if mention.student() == id or is_contested(mention, id) { page.mark(mention.span, :maybe(id)) }
  }
}

// A name that was left alone because it wasn't on the roster is queried again now that it is.
pub fn reconsider(edit page: Draft, id: Id, is_new_name: fn(Str) -> Bool) {
  for mark in copy page.marks {
    text = page.text.slice(mark.span.start, mark.span.end) else continue
    if mark.decision is :not_a_student and is_new_name(text) { page.mark(mark.span, :maybe(id)) }
  }
}
