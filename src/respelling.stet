part of corrections

// `change` writes `name`. With `is_marked`, the name is recorded as this student's.
pub data Respelling { student: Id, name: Text, change: Change, is_marked: Bool }

// This gives the mention its student's name, in the form that it had.
pub spec fn respells(text: Str, mention: Mention, school: Roster, respelling: Respelling) -> Bool {
  mention.status is :linked(name)
    and respelling.student == name.student
    and school.students.get(name.student) is some(student)
    and (respelling.name == student.spelled(name.form)
      or name.form is :surname
        and not student.details.last.is_empty()
        and respelling.name == student.capital_surname)
    and writes_name(text, mention.span, respelling.name, respelling.change)
}

spec fn are_in_order(size: Int, respellings: [Respelling]) -> Bool {
  every i, each in respellings {
    each.change.span.start <= each.change.span.end <= size
      and every j in 0..i { respellings[j].change.span.end <= each.change.span.start }
  }
}

pub spec fn are_names(school: Roster, changes: [Respelling]) -> Bool {
  every each in changes {
    school.students.get(each.student) is some(student) and student.form_of(each.name) is not none
  }
}

fn is_corrected(before: Roster, after: Roster, id: Id) -> Bool {
  claim result
    == (before.students.has(id)
      and after.students.has(id)
      and before.students.get(id) != after.students.get(id))

  before.students.get(id) is some(was) and after.students.get(id) is some(now) and was != now
}

spec fn needs_respelling(mention: Mention, before: Roster, after: Roster) -> Bool {
  mention.student() is some(id) and is_corrected(before, after, id)
}

// Returns what each linked mention of a corrected student has to say now.
pub fn respellings(
  page: Draft,
  mentions: [Mention],
  before: Roster,
  after: Roster,
) -> List<Respelling> {
  proved require linking.are_found_in(page.text, mentions)

  // There's one for each such mention, and no other.
  spec linked = mentions.filter(mention => needs_respelling(mention, before, after))
  claim result.size == linked.size
  claim every at in 0..result.size { respells(page.text, linked[at], after, result[at]) }
  claim are_names(after, result)

  // No two touch the same words.
  claim are_in_order(page.text.size, result)

  var found = List<Respelling>()
  for at, mention in mentions {
    spec done = mentions[..at].filter(each => needs_respelling(each, before, after))

    invariant found.size == done.size
    invariant every i in 0..found.size { respells(page.text, done[i], after, found[i]) }
    invariant are_in_order(mentions.get(at)?.span.start else page.text.size, found)

    :linked(name) = mention.status else continue
    id = name.student
    if not is_corrected(before, after, id) { continue }

    student = after.student(id)
    spelled = new_spelling(page.text, mention, name.form, before.student(id), student)
    limit = mentions.get(at + 1)?.span.start else page.text.size
    is_marked = name.form.is_full and needs_mark(page, mention, id, spelled, before, after)
    found.push(Respelling {
      student: id,
      name: spelled,
      change: draft.name_change(page.text, mention.span, spelled, limit),
      is_marked,
    })
  }

  found
}

// Whether to record that a respelled full name is still this student's. A student whose name is
// corrected keeps their mentions, so it's recorded wherever the new spelling mightn't be linked.
fn needs_mark(
  page: Draft,
  mention: Mention,
  id: Id,
  spelled: Str,
  before: Roster,
  after: Roster,
) -> Bool {
  // A new grade or ID doesn't keep a mention from a namesake who arrives along with it. Only the
  // writer's own choice does.
  if after.student(id).details.has_names_of(before.student(id).details) {
    return page.marks.has(Mark { span: mention.span, decision: :student(id) })
  }

  // A mark would pass for the writer's answer, and the link would stop following its grade.
  if mention.is_by_grade and is_shared(after, id, spelled) { return false }

  has_answer = page.marks.any(mark => mark.span == mention.span)
  has_answer or may_be_doubted(page, mention, id, spelled, after)
}

// Whether a mention's new spelling could be taken for another student's, or for no student's.
fn may_be_doubted(page: Draft, mention: Mention, id: Id, spelled: Str, school: Roster) -> Bool {
  // A student's only name may be read as an adult's, a stranger's or an ordinary word.
  if spelled != mention.text and school.student(id).details.last.is_empty() { return true }

  is_shared(school, id, spelled)
    and not grade_rules_out_others(school, id, spelled, page.text, mention.span)
}

// The writer's "de la Cruz" stays in lower case, since only they know where a sentence begins.
// Their "De la Cruz" stands while the surname does.
fn new_spelling(
  text: Str,
  mention: Mention,
  form: Form,
  before: Student,
  student: Student,
) -> Text {
  if form is :surname and not student.details.last.is_empty() {
    if mention.text != before.capital_surname { return student.details.last }
    if student.details.last == before.details.last { return student.capital_surname }
  }

  spelling_at(text, mention.span.start, student, form)
}

spec fn end_of(respellings: [Respelling]) -> Int { respellings.last()?.change.span.end else 0 }

spec fn between(text: [u8], start: Int, end: Int) -> [u8] {
  if 0 <= start <= end <= text.size { text[start..end] } else { [] }
}

// The text as far as the last respelling: each one's new words, after the old words before it.
spec fn respelled_start(text: [u8], respellings: [Respelling]) -> [u8] {
  last = respellings.last() else return []
  earlier = respellings[..respellings.size - 1]
  respelled_start(text, earlier)
    + between(text, end_of(earlier), last.change.span.start)
    + last.change.text.bytes
}

pub spec fn respelled(text: [u8], respellings: [Respelling]) -> [u8] {
  respelled_start(text, respellings) + between(text, end_of(respellings), text.size)
}

// How far these respellings move the words after them.
spec fn shift(changes: [Respelling]) -> Int {
  changes.sum(each => each.change.text.size - (each.change.span.end - each.change.span.start))
}

// The name is at `start`, and no answer there says that it's another student's.
spec fn is_written(page: Draft, start: Int, name: Str, id: Id) -> Bool {
  0 <= start
    and start + name.size <= page.text.size
    and page.text.bytes[start..start + name.size] == name.bytes
    and every mark in page.marks {
      if mark.span.start == start
          and mark.span.end == start + name.size
          and mark.decision is :student(chosen) {
        chosen == id
      }
    }
}

pub spec fn are_written(page: Draft, changes: [Respelling]) -> Bool {
  every at, each in changes {
    is_written(page, each.change.span.start + shift(changes[..at]), each.name, each.student)
  }
}

// A respelled full name counts for its student or for nobody, and so does a short one below a
// mention that's linked to them.
pub spec fn are_still_theirs(after: [Mention], changes: [Respelling], school: Roster) -> Bool {
  every position, mention in after {
    every at, each in changes {
      if mention.span.start == each.change.span.start + shift(changes[..at])
          and mention.span.end == mention.span.start + each.name.size
          and school.students.get(each.student) is some(student)
          and (student.has_full_name(each.name) or linking.is_named(after, position, each.student))
          and mention.student() is some(counted) {
        counted == each.student
      }
    }
  }
}

pub spec fn has_no_new_choice(page: Draft, before: Draft) -> Bool {
  every mark in page.marks { mark.decision is not :student(_) or before.marks.has(mark) }
}

fn write(edit page: Draft, span: Span, respelling: Respelling) {
  require span.start <= span.end <= page.text.size
  proved require not respelling.name.is_empty()
    and respelling.name.bytes.is_prefix_of(respelling.change.text.bytes)

  claim page.text.bytes
    == (old page).text.bytes[..span.start]
      + respelling.change.text.bytes
      + (old page).text.bytes[span.end..]
  claim is_written(page, span.start, respelling.name, respelling.student)
  claim every mark in page.marks { mark.span.start >= span.start or (old page).marks.has(mark) }

  // Rewriting words that are right already would drop any answer that overlaps them.
  is_chosen = page.marks.any(mark => mark.span.start == span.start and mark.decision is :student(_))
  is_different = page.text[span.start..span.end] != respelling.change.text
  if is_chosen or is_different { page.replace(span, respelling.change.text) }

  written = Span { ..span, end: span.start + respelling.name.size }
  if respelling.is_marked {
    page.mark(written, :student(respelling.student))
  } else if is_different and vocabulary.is_ordinary_name(respelling.name) {
    page.mark(written, :a_name)
  }
}

fn respell(edit page: Draft, changes: [Respelling]) {
  proved require are_in_order(page.text.size, changes)
  proved require every each in changes {
    not each.name.is_empty() and each.name.bytes.is_prefix_of(each.change.text.bytes)
  }

  claim page.text.bytes == respelled((old page).text.bytes, changes)
  claim are_written(page, changes)

  var growth = 0
  for done, each in changes {
    invariant page.text.bytes == respelled((old page).text.bytes, changes[..done])
    invariant respelled_start((old page).text.bytes, changes[..done]).size
      == end_of(changes[..done]) + growth
    invariant growth == shift(changes[..done])
    invariant every at in 0..done {
      changes[at].change.span.start + shift(changes[..at]) + changes[at].name.size
        <= end_of(changes[..done]) + growth
    }

    invariant every at in 0..done {
      is_written(
        page,
        changes[at].change.span.start + shift(changes[..at]),
        changes[at].name,
        changes[at].student,
      )
    }

    write(
      edit page,
      Span { start: each.change.span.start + growth, end: each.change.span.end + growth },
      each,
    )
    growth += each.change.growth()
  }
}
