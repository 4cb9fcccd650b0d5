// What happens to a page's copy when the roster changes.
part respelling

import ./draft { Change, Draft, Mark, Span, writes_name }
import ./linking { Mention }
import ./roster { Form, Id, Roster, Student }
import ./words

// How to write a student's name at this place in a text.
pub fn spelling_at(text: Str, at: Size, student: Student, form: Form) -> Text {
  claim result == student.spelled(form) or form is :surname and result == student.capital_surname

  spelled = student.spelled(form)
  if form is :surname and spelled == student.details.last and words.starts_sentence(text, at) {
    student.capital_surname
  } else {
    spelled
  }
}

// `mentions` and `before` are from before the correction, and `school` is the roster after it.
// Returns the respellings that it made.
pub fn correct(
  edit page: Draft,
  mentions: [Mention],
  school: Roster,
  id: Id,
  before: Student,
) -> List<Respelling> {
  proved require linking.are_found_in(page.text, mentions)
  require school.students.has(id)

  claim result == respellings(old page, mentions, school, id, before)
  claim page.text.bytes == respelled((old page).text.bytes, result)
  claim are_written(page, result, id)

  student = school.student(id)
  changes = respellings(page, mentions, school, id, before)

  // Losing a candidate mustn't hand an unsettled name to the one who's left.
  for mention in mentions {
    has_lost_name = student.form_of(mention.text) is none
      or before.has_full_name(mention.text) and not student.has_full_name(mention.text)
    if is_contested(mention, id) and has_lost_name { page.mark(mention.span, :maybe(id)) }
  }

  respell(edit page, changes, id)
  changes
}

fn is_contested(mention: Mention, id: Id) -> Bool {
  mention.status is :queried(query)
    and query.reason is :namesakes | :shared
    and query.choices.any(name => name.student == id)
}

fn is_shared(school: Roster, id: Id, text: Str) -> Bool {
  school.students.any((other, student) => other != id and student.form_of(text) is not none)
}

// Whatever may have meant a student who has been removed is queried.
pub fn forget(edit page: Draft, mentions: [Mention], id: Id) {
  claim page.text == (old page).text

  for mention in mentions {
    if mention.student() == id or is_contested(mention, id) { page.mark(mention.span, :maybe(id)) }
  }
}

// A change also reaches a mention through the words around it, as when a near miss above it is no
// longer near. Compares a page's mentions before and after, and returns marks that reopen those
// that have been decided without the writer.
pub fn reopenings(before: [Mention], changes: [Respelling], after: [Mention]) -> List<Mark> {
  claim every mark in result { mark.decision is :maybe(_) }

  var marks = List<Mark>(), done = 0, growth = 0
  for mention in before {
    start = mention.span.start + growth
    var span = Span { start, end: start + mention.text.size }
    if changes.get(done) is some(each) and each.change.span.start == mention.span.start {
      span.end = start + each.name.size
      growth += each.change.growth()
      done += 1
    }

    if slighted(mention, span, after) is some(id) {
      marks.push(Mark { span, decision: :maybe(id) })
    }
  }

  marks
}

// Returns a student who has lost this mention, which is now at `span`, with no query to say so.
fn slighted(mention: Mention, span: Span, after: [Mention]) -> Id? {
  first = after.partition_point(each => each.span.end <= span.start)
  now = after[first..after.partition_point(each => each.span.start < span.end)]
  winner = now.first_where(each => each.span == span)?.student()
  match mention.status {
    :linked(name) if now.is_empty() or winner is some(id) and id != name.student => name.student
    :queried(query) if query.reason is :namesakes | :shared and winner is some(id) =>
      query.choices.first_where(name => name.student != id)?.student
    :queried(query) if not now.any(each => replaces_query(each, span)) =>
      query.choices.first()?.student
    else => none
  }
}

// Whether this mention can stand in for a query that was at `span`.
fn replaces_query(mention: Mention, span: Span) -> Bool {
  match mention.status {
    :queried(_) => true
    :linked(name) => mention.span.covers(span) or name.form.is_full
    :left_alone => false
  }
}

// A name that was left alone because it wasn't on the roster is queried again now that it is.
pub fn reconsider(edit page: Draft, id: Id, is_new_name: fn(Str) -> Bool) {
  claim page.text == (old page).text
  claim has_no_new_choice(page, old page)

  for mark in copy page.marks {
    text = page.text.slice(mark.span.start, mark.span.end) else continue
    if mark.decision is :not_a_student and is_new_name(text) { page.mark(mark.span, :maybe(id)) }
  }
}
