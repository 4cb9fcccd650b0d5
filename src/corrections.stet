// What happens to a page's copy when the roster changes.
part respelling

import ./draft { Change, Draft, Mark, Span, writes_name }
import ./linking { Mention }
import ./roster { Form, Id, Roster, Student }
import ./words

// How to write a student's name at this place in a text.
pub fn spelling_at(text: Str, at: Size, student: Student, form: Form) -> Text {
  claim result == student.spelled(form) or form is :surname and result == student.capital_surname

  spelled = student.spelled(form)
  if form is :surname and spelled == student.details.last and words.starts_sentence(text, at) {
    student.capital_surname
  } else {
    spelled
  }
}

// `mentions` and `before` are from before the correction, and `school` is the roster after it.
// Returns the respellings that it made.
pub fn correct(
  edit page: Draft,
  mentions: [Mention],
  school: Roster,
  id: Id,
  before: Student,
) -> List<Respelling> {
  proved require linking.are_found_in(page.text, mentions)
  require school.students.has(id)

  claim result == respellings(old page, mentions, school, id, before)
  claim page.text.bytes == respelled((old page).text.bytes, result)
  claim are_written(page, result, id)

  student = school.student(id)
  changes = respellings(page, mentions, school, id, before)

  // Losing a candidate mustn't hand an unsettled name to the one who's left.
  for mention in mentions {
    has_lost_name = student.form_of(mention.text) is none
      or before.has_full_name(mention.text) and not student.has_full_name(mention.text)
    if is_contested(mention, id) and has_lost_name { page.mark(mention.span, :maybe(id)) }
  }

  respell(edit page, changes, id)
  changes
}

fn is_ambiguous(mention: Mention) -> Bool {
  mention.status is :queried(query) and query.reason is :namesakes | :shared
}

fn is_contested(mention: Mention, id: Id) -> Bool {
  is_ambiguous(mention) and mention.candidates().has(id)
}

fn is_shared(school: Roster, id: Id, text: Str) -> Bool {
  school.students.any((other, student) => other != id and student.form_of(text) is not none)
}

// Whatever may have meant a student who has been removed is queried.
pub fn forget(edit page: Draft, mentions: [Mention], id: Id) {
  claim page.text == (old page).text

  for mention in mentions {
    if mention.student() == id or is_contested(mention, id) { page.mark(mention.span, :maybe(id)) }
  }
}

// A change also reaches a mention through the words around it, as when a near miss above it is no
// longer near. Compares a page's mentions before and after, and returns marks that reopen those
// that have been decided without the writer.
pub fn reopenings(before: [Mention], changes: [Respelling], after: [Mention]) -> List<Mark> {
  claim every mark in result { mark.decision is :maybe(_) }

  var marks = List<Mark>(), done = 0, growth = 0
  for mention in before {
    start = mention.span.start + growth
    var span = Span { start, end: start + mention.text.size }
    if changes.get(done) is some(each) and each.change.span.start < mention.span.end {
      span.start = each.change.span.start + growth
      span.end = span.start + each.name.size
      growth += each.change.growth()
      done += 1
    }

    marks.append(reopen(mention, span, after))
  }

  marks
}

// Returns marks for a mention, which is now at `span`, if it has gone to someone else or just gone.
fn reopen(mention: Mention, span: Span, after: [Mention]) -> List<Mark> {
  claim every mark in result { mark.decision is :maybe(_) }

  candidates = mention.candidates()
  first = after.partition_point(each => each.span.end <= span.start)
  now = after[first..after.partition_point(each => each.span.start < span.end)]
  var marks = List<Mark>()
  if mention.status is :linked(_) or is_ambiguous(mention) {
    for each in now {
      winner = each.student() else continue
      loser = candidates.first_where(id => id != winner) else continue
      marks.push(Mark { span: each.span, decision: :maybe(loser) })
    }
  }

  is_gone = marks.is_empty() and not now.any(each => stands_in(each, span))

  // A query about a removed student may have had nobody to offer.
  offered = candidates + now.filter_map(each => each.student())
  if is_gone and offered.first() is some(id) {
    // A mark that cut through a name would leave the rest of that name unqueried.
    whole = Span {
      start: min(span.start, now.first()?.span.start else span.start),
      end: max(span.end, now.last()?.span.end else span.end),
    }

    marks.push(Mark { span: whole, decision: :maybe(id) })
  }

  marks
}

// Whether this mention accounts for one that was at `span`.
fn stands_in(mention: Mention, span: Span) -> Bool {
  match mention.status {
    :queried(_) => true
    :linked(name) => mention.span.covers(span) or name.form.is_full
    :left_alone => false
  }
}

// A name that was left alone because it wasn't on the roster is queried again now that it is.
pub fn reconsider(edit page: Draft, id: Id, is_new_name: fn(Str) -> Bool) {
  claim page.text == (old page).text
  claim has_no_new_choice(page, old page)

  for mark in copy page.marks {
    text = page.text.slice(mark.span.start, mark.span.end) else continue
    if mark.decision is :not_a_student and is_new_name(text) { page.mark(mark.span, :maybe(id)) }
  }
}
