// What happens to a page's copy when the roster changes.
part respelling, grade_changes

import ./draft { Change, Draft, Mark, Span, writes_name }
import ./grades
import ./linking { Mention }
import ./roster { Form, Id, Roster, Student }
import ./sentences
import ./vocabulary

// How to write a student's name at this place in a text.
pub fn spelling_at(text: Str, at: Size, student: Student, form: Form) -> Text {
  claim result == student.spelled(form) or form is :surname and result == student.capital_surname

  spelled = student.spelled(form)
  if form is :surname and spelled == student.details.last and sentences.starts_sentence(text, at) {
    student.capital_surname
  } else {
    spelled
  }
}

// Takes a page from one roster to the next, and returns the respellings that it made. `mentions`
// are those that it had under `before`.
pub fn update(
  edit page: Draft,
  mentions: [Mention],
  before: Roster,
  after: Roster,
) -> List<Respelling> {
  proved require linking.are_found_in(page.text, mentions)

  claim result == respellings(old page, mentions, before, after)
  claim page.text.bytes == respelled((old page).text.bytes, result)
  claim are_written(page, result)
  claim if every id, student in before.students {
    not after.students.has(id) or after.students.get(id) == student
  } {
    page.text == (old page).text
  }

  changes = respellings(page, mentions, before, after)
  query_lost_names(edit page, mentions, before, after)
  respell(edit page, changes)
  reconsider(edit page, before, after)
  changes
}

fn is_ambiguous(mention: Mention) -> Bool {
  mention.status is :queried(query) and query.reason is :namesakes | :shared
}

fn could_be(student: Student, text: Str) -> Bool {
  student.has_full_name(text) or student.may_be_called(text)
}

fn is_shared(school: Roster, id: Id, text: Str) -> Bool {
  school.students.any((other, student) => other != id and could_be(student, text))
}

// A removed student's mentions are queried. And losing a candidate mustn't hand an unsettled name
// to the one who's left, nor a new grade to the one who's now in it.
fn query_lost_names(edit page: Draft, mentions: [Mention], before: Roster, after: Roster) {
  claim page.text == (old page).text

  for mention in mentions {
    loser = loser_of(mention, before, after)
      else grade_loser_before_respelling(page, mention, before, after)
    if loser is some(id) { page.mark(mention.span, :maybe(id)) }
  }
}

// A corrected student comes before a removed one, since the query can still offer them.
fn loser_of(mention: Mention, before: Roster, after: Roster) -> Id? {
  if mention.student() is some(id) and not after.students.has(id) { return id }
  if not is_ambiguous(mention) { return none }

  candidates = mention.candidates()
  for id in candidates {
    student = after.students.get(id) else continue
    was = before.student(id)
    has_lost_name = not could_be(student, mention.text)
      or was.form_of(mention.text) is not none and student.form_of(mention.text) is none
      or was.has_full_name(mention.text) and not student.has_full_name(mention.text)
    if has_lost_name and is_corrected(before, after, id) { return id }
  }

  candidates.first_where(id => not after.students.has(id))
}

// A change also reaches a mention through the words around it, as when a near miss above it is no
// longer near. Compares a page's mentions before and after, and returns marks that reopen those
// that have been decided without the writer.
pub fn reopenings(before: [Mention], changes: [Respelling], after: [Mention]) -> List<Mark> {
  claim every mark in result { mark.decision is :maybe(_) }

  var marks = List<Mark>(), done = 0, growth = 0
  for mention in before {
    start = mention.span.start + growth
    var span = Span { start, end: start + mention.text.size }
    if changes.get(done) is some(each) and each.change.span.start < mention.span.end {
      span.start = each.change.span.start + growth
      span.end = span.start + each.name.size
      growth += each.change.growth()
      done += 1
    }

    marks.append(reopen(mention, span, after))
  }

  marks
}

// Returns marks for a mention, which is now at `span`, if it has gone to someone else or just gone.
fn reopen(mention: Mention, span: Span, after: [Mention]) -> List<Mark> {
  claim every mark in result { mark.decision is :maybe(_) }

  candidates = mention.candidates()
  first = after.partition_point(each => each.span.end <= span.start)
  now = after[first..after.partition_point(each => each.span.start < span.end)]
  var marks = List<Mark>()
  if mention.status is :linked(_) or is_ambiguous(mention) {
    for each in now {
      winner = each.student() else continue
      loser = candidates.first_where(id => id != winner) else continue
      marks.push(Mark { span: each.span, decision: :maybe(loser) })
    }
  }

  is_gone = marks.is_empty() and not now.any(each => stands_in(each, span))

  // A query about a removed student may have had nobody to offer.
  offered = candidates + now.filter_map(each => each.student())
  if is_gone and offered.first() is some(id) {
    // A mark that cut through a name would leave the rest of that name unqueried.
    whole = Span {
      start: min(span.start, now.first()?.span.start else span.start),
      end: max(span.end, now.last()?.span.end else span.end),
    }

    marks.push(Mark { span: whole, decision: :maybe(id) })
  }

  marks
}

// Whether this mention accounts for one that was at `span`.
fn stands_in(mention: Mention, span: Span) -> Bool {
  match mention.status {
    :queried(_) => true
    :linked(name) => mention.span.covers(span) or name.form.is_full
    :left_alone => false
  }
}

// A name that was left alone because it wasn't on the roster is queried again now that it is.
fn reconsider(edit page: Draft, before: Roster, after: Roster) {
  claim page.text == (old page).text
  claim has_no_new_choice(page, old page)

  for mark in copy page.marks {
    if mark.decision is not :not_a_student { continue }
    text = page.text.slice(mark.span.start, mark.span.end) else continue
    if newly_named(text, before, after) is some(id) { page.mark(mark.span, :maybe(id)) }
  }
}

fn newly_named(text: Str, before: Roster, after: Roster) -> Id? {
  for id, student in after.students {
    if student.has_full_name(text) and before.students.get(id)?.has_full_name(text) != true {
      return id
    }
  }

  none
}
