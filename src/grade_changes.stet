part of corrections

// Whom the grade after a name points to, when the roster changes or the grade is typed.

// Returns the one student who has this full name and is in the grade that follows its span. That's
// whom the grade could link it to.
fn only_namesake_in_grade(school: Roster, text: Str, span: Span, name: Str) -> Id? {
  // Most names have no grade, and the roster may be long.
  if not grades.may_be_given(text, span) { return none }

  var found: Id? = none
  for id, student in school.students {
    if student.has_full_name(name) and grades.is_given(text, span, student.details.grade) {
      if found is not none { return none }
      found = id
    }
  }

  found
}

// Whether the grade is sure to link this name to its student, whoever is named above. That asks
// more than `only_namesake_in_grade`, since nobody else in the grade may have it as a bare name.
fn grade_rules_out_others(school: Roster, id: Id, name: Str, text: Str, span: Span) -> Bool {
  grade = school.student(id).details.grade
  grades.is_given(text, span, grade)
    and school.students.all(
      (other, student) => other == id
        or student.details.grade != grade
        or not could_be(student, name)
    )
}

// Returns a student whom this mention could mean, if the new roster has its grade point to another.
// It goes by the mention's old words.
fn grade_loser_before_respelling(
  page: Draft,
  mention: Mention,
  before: Roster,
  after: Roster,
) -> Id? {
  if mention.status is not :linked(_) and not is_ambiguous(mention) { return none }

  winner = try only_namesake_in_grade(after, page.text, mention.span, mention.text)
  loser = try mention.candidates().first_where(id => id != winner)
  is_new = only_namesake_in_grade(before, page.text, mention.span, mention.text) != winner
  if is_new and not page.is_up_to_writer(mention.span) { loser } else { none }
}

// No grade has given any of the first `count` respelled names to another student.
pub spec fn are_none_taken(after: [Mention], changes: [Respelling], count: Int) -> Bool {
  every at, each in changes {
    every mention in after {
      if at < count
          and mention.is_by_grade
          and mention.span.start == each.change.span.start + shift(changes[..at])
          and mention.span.end == mention.span.start + each.name.size {
        mention.student() == each.student
      }
    }
  }
}

// Returns marks that query each respelled name that the grade after it has given to someone else.
// It goes by the new words, as they've been linked.
pub fn grade_losses_after_respelling(changes: [Respelling], after: [Mention]) -> List<Mark> {
  claim every mark in result { mark.decision is :maybe(_) }
  claim if result.is_empty() { are_none_taken(after, changes, changes.size) }

  var marks = List<Mark>(), growth = 0
  for each in changes {
    start = each.change.span.start + growth
    span = Span { start, end: start + each.name.size }
    if after.any(now => now.is_by_grade and now.span == span and now.student() != each.student) {
      marks.push(Mark { span, decision: :maybe(each.student) })
    }

    growth += each.change.growth()
  }

  marks
}

// A query that a change has left open gives way to a grade that the writer types after it. `at` is
// where they've just typed or deleted.
pub fn follow_typed_grade(edit page: Draft, at: Size, school: Roster) {
  claim page.text == (old page).text

  // No answer of the writer's is lost.
  claim every mark in (old page).marks { mark.decision is :maybe(_) or page.marks.has(mark) }

  for mark in page.marks.filter(each => each.decision is :maybe(_) and each.span.end <= at) {
    name = page.text.slice(mark.span.start, mark.span.end) else continue
    id = only_namesake_in_grade(school, page.text, mark.span, name) else continue
    is_in_grade = at < grades.end_of(mark.span, school.student(id).details.grade)
    if is_in_grade and is_shared(school, id, name) { page.remove_mark(mark) }
  }
}
