// Decides which student each name on a page counts for. The spotter only says where to look: every
// link is checked here against the whole roster.
import ./draft { Decision, Draft, Mark, Span, is_quoted }
import ./grades
import ./roster { Id, Name, Roster, Student }
import ./spotting { Query, Reason, Sighting }

pub type Status = linked(Name) | queried(Query) | left_alone

pub data Mention {
  span: Span,
  text: Text,
  status: Status,
  core: Span? = none,
  // It's linked only because of the grade that follows it.
  is_by_grade: Bool = false,
}

// The one student that this mention counts for, if it counts.
pub fn Mention.student(self) -> Id? {
  if @status is :linked(name) { name.student } else { none }
}

// The students whom this mention counts for, or may.
pub fn Mention.candidates(self) -> List<Id> {
  match @status {
    :linked(name) => [name.student]
    :queried(query) => query.choices.map(name => name.student)
    :left_alone => []
  }
}

// The form in which this mention has the student's name, or offers it.
pub fn Mention.name_for(self, id: Id) -> Name? {
  match @status {
    :linked(name) => if name.student == id { name } else { none }
    :queried(query) => query.choices.first_where(name => name.student == id)
    :left_alone => none
  }
}

// Each mention is the text's own words, and ends before the next begins. So no words count twice.
pub spec fn are_found_in(text: Str, mentions: [Mention]) -> Bool {
  every i, mention in mentions {
    is_quoted(text.bytes, mention.span, mention.text.bytes)
      and every j in 0..i { mentions[j].span.end <= mention.span.start }
  }
}

pub spec fn is_named(mentions: [Mention], before: Int, id: Id) -> Bool {
  any at in 0..mentions.size { at < before and mentions[at].student() == id }
}

spec fn is_offered(query: Query, id: Id) -> Bool {
  any choice in query.choices { choice.student == id }
}

// An open query above may turn out to be this student. One that only asks for a name in full
// doesn't count, since it names nobody yet.
spec fn is_pending(mentions: [Mention], before: Int, id: Id) -> Bool {
  any at in 0..mentions.size {
    at < before
      and mentions[at].status is :queried(query)
      and query.reason is not :not_in_full
      and is_offered(query, id)
  }
}

spec fn is_full_name(school: Roster, id: Id, text: Str) -> Bool {
  school.students.get(id) is some(student) and student.has_full_name(text)
}

spec fn is_short_name(school: Roster, id: Id, text: Str) -> Bool {
  school.students.get(id) is some(student) and student.has_short_name(text)
}

spec fn may_be_called(school: Roster, id: Id, text: Str) -> Bool {
  school.students.get(id) is some(student) and student.may_be_called(text)
}

spec fn is_in_surname(school: Roster, id: Id, text: Str) -> Bool {
  student = school.students.get(id) else return false
  surname = student.details.last.bytes
  any start in 0..surname.size { roster.is_part_at(surname, text.bytes, start) }
}

spec fn is_chosen(sighting: Sighting, id: Id) -> Bool {
  sighting.kind is :spelled(some(:student(chosen))) and chosen == id
}

spec fn is_in_grade(school: Roster, text: Str, span: Span, id: Id) -> Bool {
  school.students.get(id) is some(student) and grades.is_given(text, span, student.details.grade)
}

// The grade after this span is one student's and not the other's, and no answer comes before it.
spec fn is_told_apart(school: Roster, page: Draft, span: Span, id: Id, other: Id) -> Bool {
  is_in_grade(school, page.text, span, id)
    and not is_in_grade(school, page.text, span, other)
    and not page.is_up_to_writer(span)
}

// The rules that the mention at `at` has to keep if it's linked.
spec fn is_sound(
  school: Roster,
  page: Draft,
  sighting: Sighting,
  mentions: [Mention],
  at: Int,
) -> Bool {
  mention = mentions.get(at) else return false
  text = mention.text
  if text != sighting.text or mention.span != sighting.span { return false }
  id = mention.student() else return true
  if is_full_name(school, id, text) {
    // A name that two students have counts only for the one whom the writer chose, or whose
    // grade follows it.
    is_chosen(sighting, id) or every other: Id {
      other == id
        or not is_full_name(school, other, text)
        or is_told_apart(school, page, mention.span, id, other)
    }
  } else {
    // A bare name is that of this student, who is named earlier, and of nobody else who is.
    is_short_name(school, id, text) and is_named(mentions, at, id) and every other: Id {
      other == id or not (may_be_called(school, other, text) and is_named(mentions, at, other))
    }
  }
}

// Words that could be one student's count for another only if the page has that answer on them,
// or they're that other's full name and the grade after them tells the two apart.
pub spec fn are_fair(school: Roster, page: Draft, mentions: [Mention]) -> Bool {
  every at, mention in mentions {
    if mention.student() is some(id)
        and not page.marks.has(Mark { span: mention.span, decision: :student(id) }) {
      every other: Id {
        other == id
          or not (is_full_name(school, other, mention.text)
            or may_be_called(school, other, mention.text) and is_named(mentions, at, other))
          or mention.is_by_grade
            and is_full_name(school, id, mention.text)
            and is_told_apart(school, page, mention.span, id, other)
      }
    }
  }
}

// Whether a reader could take the mention at `at` for this student.
spec fn fits(school: Roster, mentions: [Mention], at: Int, id: Id) -> Bool {
  mention = mentions.get(at) else return false
  is_full_name(school, id, mention.text)
    or may_be_called(school, id, mention.text)
      and (is_named(mentions, at, id) or is_pending(mentions, at, id))
}

spec fn may_be_offered(school: Roster, sighting: Sighting, id: Id) -> Bool {
  is_full_name(school, id, sighting.text)
    or may_be_called(school, id, sighting.text)
    or sighting.kind is :spelled(some(:student(answered) | :maybe(answered))) and answered == id
}

// The writer chose this student, or else the name can only be theirs and they've been introduced.
// One that may be an ordinary word needs an answer first.
spec fn is_clear(school: Roster, sighting: Sighting, mentions: [Mention], at: Int, id: Id) -> Bool {
  is_full = is_full_name(school, id, sighting.text)
  is_full and is_chosen(sighting, id)
    or sighting.kind is :spelled(none)
      and sighting.doubt is none
      and (is_full or is_short_name(school, id, sighting.text) and is_named(mentions, at, id))
      and every other: Id { other == id or not fits(school, mentions, at, other) }
}

// It's this student's full name and fits others too, but its grade tells them from all of those.
spec fn is_clear_by_grade(
  school: Roster,
  page: Draft,
  sighting: Sighting,
  mentions: [Mention],
  at: Int,
  id: Id,
) -> Bool {
  sighting.kind is :spelled(none)
    and is_full_name(school, id, sighting.text)
    and not (every other: Id { other == id or not fits(school, mentions, at, other) })
    and every other: Id {
      other == id
        or not fits(school, mentions, at, other)
        or is_told_apart(school, page, sighting.span, id, other)
    }
}

// Returns a mention for each of the page's sightings.
pub fn link(school: Roster, page: Draft, sightings: [Sighting]) -> List<Mention> {
  claim result.size == sightings.size
  claim every at in 0..result.size { is_sound(school, page, sightings[at], result, at) }

  // A reader never meets a student by a bare name.
  claim every at in 0..result.size {
    if result[at].student() is some(id) and not is_named(result, at, id) {
      is_full_name(school, id, result[at].text)
    }
  }

  // Nobody is given a bare name that another student above has in their surname.
  claim every at in 0..result.size {
    if result[at].student() is some(id) and not is_full_name(school, id, result[at].text) {
      every other: Id {
        other == id
          or not (is_named(result, at, other) and is_in_surname(school, other, result[at].text))
      }
    }
  }

  // A name is linked exactly when it's clear, by itself or by its grade.
  claim every at in 0..result.size {
    every id: Id {
      (result[at].student() == id and not result[at].is_by_grade)
        == is_clear(school, sightings[at], result, at, id)
    }
  }

  claim every at in 0..result.size {
    every id: Id {
      (result[at].student() == id and result[at].is_by_grade)
        == is_clear_by_grade(school, page, sightings[at], result, at, id)
    }
  }

  claim every mention in result { mention.status is :linked(_) or not mention.is_by_grade }

  // Any other is queried, unless the writer has said that it isn't a student.
  claim every at in 0..result.size {
    (result[at].status is :left_alone) == (sightings[at].kind is :left_alone)
      and if sightings[at].kind is :doubtful(query) { result[at].status == :queried(query) }
  }

  // The next three say who's pending below a name that's spelled right. Its query offers everyone
  // whom it fits.
  claim every at in 0..result.size {
    if sightings[at].kind is :spelled(_) and result[at].status is :queried(query) {
      every id: Id {
        if fits(school, result, at, id) { is_offered(query, id) }
      }
    }
  }

  // It offers nobody who never had that name.
  claim every at in 0..result.size {
    if sightings[at].kind is :spelled(_) and result[at].status is :queried(query) {
      every choice in query.choices { may_be_offered(school, sightings[at], choice.student) }
    }
  }

  // And if it fits two students, it says so, and doesn't just ask for a name in full.
  claim every at in 0..result.size {
    if sightings[at].kind is :spelled(_)
        and result[at].status is :queried(query)
        and query.reason is not :namesakes | :shared {
      every id: Id {
        every other: Id {
          id == other or not (fits(school, result, at, id) and fits(school, result, at, other))
        }
      }
    }
  }

  // A link's form is the one in which the name is written, which a correction keeps.
  claim every mention in result {
    if mention.status is :linked(name) {
      school.students.get(name.student) is some(student)
        and student.form_of(mention.text) == name.form
    }
  }

  var mentions = List<Mention>(), named = Set<Id>(), pending = Set<Id>()
  for done, sighting in sightings {
    invariant mentions.size == done
    invariant every id: Id { named.has(id) == is_named(mentions, done, id) }
    invariant every id: Id { pending.has(id) == is_pending(mentions, done, id) }

    // A later mention never changes whether a grade settled an earlier one.
    invariant every at in 0..done {
      every id: Id {
        (mentions[at].student() == id and mentions[at].is_by_grade)
          == is_clear_by_grade(school, page, sightings[at], mentions, at, id)
      }
    }

    spec earlier = mentions
    spec was_named = named
    spec was_pending = pending
    var status = decide(school, named, pending, sighting)
    graded = choose_by_grade(school, page, sighting, status)
    if graded is some(name) { status = :linked(name) }

    match status {
      :linked(name) => named.add(name.student)
      :queried(query) => if query.reason is not :not_in_full {
        pending.extend(query.choices.map(choice => choice.student))
      }
      :left_alone => {}
    }

    mentions.push(Mention {
      span: sighting.span,
      text: sighting.text,
      status,
      core: sighting.core,
      is_by_grade: graded is not none,
    })

    prove every at in 0..done {
      every id: Id {
        fits(school, mentions, at, id) == fits(school, earlier, at, id)
      }
    }

    prove every id: Id {
      fits(school, mentions, done, id)
        == (could_mean(school, was_named, sighting.text, id)
          or could_mean(school, was_pending, sighting.text, id))
    }

    prove every id: Id {
      (graded?.student == id) == is_clear_by_grade(school, page, sighting, mentions, done, id)
    }
  }

  mentions
}

// Answers a query about namesakes, if just one of them is in the grade that follows their name.
fn choose_by_grade(school: Roster, page: Draft, sighting: Sighting, status: Status) -> Name? {
  claim every id: Id {
    (result?.student == id)
      == (status is :queried(query)
        and query.reason is :namesakes
        and sighting.kind is :spelled(none)
        and not page.is_up_to_writer(sighting.span)
        and is_full_name(school, id, sighting.text)
        and is_offered(query, id)
        and is_in_grade(school, page.text, sighting.span, id)
        and every choice in query.choices {
          choice.student == id or not is_in_grade(school, page.text, sighting.span, choice.student)
        })
  }

  claim if result is some(name) {
    school.students.get(name.student) is some(student)
      and student.form_of(sighting.text) == name.form
  }

  :queried(query) = status else return none
  if query.reason is not :namesakes or sighting.kind is not :spelled(none) { return none }

  var found: Id? = none
  for done, choice in query.choices {
    invariant if found is some(id) {
      is_offered(query, id) and is_in_grade(school, page.text, sighting.span, id)
    }

    invariant every at in 0..done {
      found == query.choices[at].student
        or not is_in_grade(school, page.text, sighting.span, query.choices[at].student)
    }

    if grades.is_given(page.text, sighting.span, school.student(choice.student).details.grade) {
      if found is some(other) and other != choice.student { return none }
      found = choice.student
    }
  }

  id = try found
  if page.is_up_to_writer(sighting.span) or not school.student(id).has_full_name(sighting.text) {
    return none
  }

  name_of(school, id, sighting.text)
}

spec fn could_mean(school: Roster, named: Set<Id>, text: Str, id: Id) -> Bool {
  is_full_name(school, id, text) or may_be_called(school, id, text) and named.has(id)
}

// Part of a surname could mean a student, but isn't spelled as the roster has it.
spec fn is_linkable(school: Roster, named: Set<Id>, text: Str, id: Id) -> Bool {
  is_full_name(school, id, text) or is_short_name(school, id, text) and named.has(id)
}

// The writer chose this student for their full name, or else the name is theirs beyond doubt, and
// could mean nobody else who's named or pending.
spec fn is_settled(
  school: Roster,
  named: Set<Id>,
  pending: Set<Id>,
  sighting: Sighting,
  id: Id,
) -> Bool {
  is_chosen(sighting, id) and is_full_name(school, id, sighting.text)
    or sighting.kind is :spelled(none)
      and sighting.doubt is none
      and is_linkable(school, named, sighting.text, id)
      and every other: Id {
        other == id
          or not could_mean(school, named, sighting.text, other)
            and not could_mean(school, pending, sighting.text, other)
      }
}

// `named` has the students who are linked earlier on the page, and `pending` has those who may turn
// out to be, once an earlier query is settled.
fn decide(school: Roster, named: Set<Id>, pending: Set<Id>, sighting: Sighting) -> Status {
  // A name is linked exactly when it's settled, and in the form in which it's written.
  claim every id: Id {
    (result is :linked(name) and name.student == id)
      == is_settled(school, named, pending, sighting, id)
  }

  claim if result is :linked(name) {
    school.students.get(name.student) is some(student)
      and student.form_of(sighting.text) == name.form
  }

  // A full name that may mean someone else too is a query about namesakes.
  claim every id: Id {
    every other: Id {
      if sighting.kind is :spelled(none)
          and is_full_name(school, id, sighting.text)
          and other != id
          and (could_mean(school, named, sighting.text, other)
            or could_mean(school, pending, sighting.text, other)) {
        result is :queried(query) and query.reason is :namesakes
      }
    }
  }

  // That offers just those who may be meant, whom a grade then chooses among.
  claim if sighting.kind is :spelled(none)
      and result is :queried(query)
      and query.reason is :namesakes {
    every id: Id {
      is_offered(query, id)
          == (could_mean(school, named, sighting.text, id)
            or could_mean(school, pending, sighting.text, id))
        and any choice in query.choices { choice.student != id }
    }
  }

  decision = match sighting.kind {
    :spelled(answer) => answer
    :doubtful(query) => return :queried(query)
    :left_alone => return :left_alone
  }

  text = sighting.text
  if decision is some(:student(id))
      and school.students.get(id) is some(student)
      and student.has_full_name(text) {
    return :linked(name_of(school, id, text))
  }

  possible = meanings(school, named, pending, text)

  // Two meanings are two different students.
  prove if possible is [first, second, ..] {
    first != second and possible.has(first) and possible.has(second)
  }

  if decision is none
      and possible is [id]
      and (school.student(id).has_full_name(text)
        or named.has(id) and school.student(id).has_short_name(text)) {
    name = name_of(school, id, text)
    if sighting.doubt is some(reason) { return :queried(Query { reason, choices: [name] }) }

    return :linked(name)
  }

  :queried(query_about(school, text, possible, decision))
}

// The students who have this full name, or who may be called this and may be named above.
fn meanings(school: Roster, named: Set<Id>, pending: Set<Id>, text: Str) -> List<Id> {
  claim every id: Id {
    result.has(id) == (could_mean(school, named, text, id) or could_mean(school, pending, text, id))
  }

  claim every i in 0..result.size {
    every j in 0..i { result[i] != result[j] }
  }

  var found = Set<Id>()
  for id, student in school.students {
    if student.has_full_name(text) { found.add(id) }
  }

  prove every id: Id { found.has(id) == is_full_name(school, id, text) }
  found.add_all(those_called(school, named, text))
  found.add_all(those_called(school, pending, text))
  found.keys()
}

fn those_called(school: Roster, ids: Set<Id>, text: Str) -> Set<Id> {
  claim every id: Id {
    result.has(id) == (ids.has(id) and may_be_called(school, id, text))
  }

  var found = Set<Id>()
  for id in ids {
    if school.student(id).may_be_called(text) { found.add(id) }
  }

  found
}

fn name_of(school: Roster, id: Id, text: Str) -> Name {
  Name { student: id, form: school.student(id).form_of(text) else panic("it's one of their names") }
}

// Every choice is a full name, since a reader couldn't tell who a short one meant either.
fn query_about(school: Roster, text: Str, possible: [Id], decision: Decision?) -> Query {
  claim every id in possible { is_offered(result, id) }

  // Nobody else is offered, and so made pending, unless they have this name or once had it.
  claim every choice in result.choices {
    possible.has(choice.student)
      or possible.size < 2 and is_short_name(school, choice.student, text)
      or decision is some(:student(id) | :maybe(id)) and id == choice.student
  }

  claim (result.reason is :namesakes | :shared) == (possible.size >= 2)
  claim (result.reason is :namesakes)
    == (possible.size >= 2 and any id in possible { is_full_name(school, id, text) })
  claim (result.reason is :not_in_full) == (possible.size < 2 and decision is none)

  var ids = possible.sorted()
  is_short = not possible.any(id => school.student(id).has_full_name(text))
  if is_short and possible.size < 2 {
    for id, student in school.students {
      invariant every each in ids { possible.has(each) or is_short_name(school, each, text) }

      if student.has_short_name(text) { ids.push_unique(id) }
    }
  }

  if decision is some(:student(id) | :maybe(id)) and school.students.has(id) { ids.push_unique(id) }

  reason: Reason = if possible.size >= 2 {
    if is_short { :shared } else { :namesakes }
  } else if decision is not none {
    :roster_changed
  } else {
    :not_in_full
  }

  choices = ids.map(id => Name {
    student: id,
    form: if school.student(id).form_of(text) is some(form) and form.is_full {
      form
    } else {
      :full
    },
  })

  Query { reason, choices }
}
