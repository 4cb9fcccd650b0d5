part of book

// Changes the roster, and checks every page against the new one.

// Adds a student by hand, and returns their id.
pub fn Book.add_student(edit self, student: Student) -> Id {
  claim have_same_text(@pages, old @pages)

  // Nobody drops off the roster, and so off the too-rare list.
  claim every id, known in (old @roster).students { @roster.students.get(id) == known }

  var school = copy @roster.value
  id = school.add(student)
  @change_roster(school)
  id
}

// Adds a student for each row of the office's file, and remembers the row.
pub fn Book.enroll(edit self, rows: [Row]) {
  claim have_same_text(@pages, old @pages)
  claim every id, student in (old @roster).students { @roster.students.get(id) == student }

  var school = copy @roster.value
  for row in rows { school.enroll(row) }
  @change_roster(school)
}

// Corrects a student's details, and respells each mention that's linked to them.
pub fn Book.correct_student(edit self, id: Id, student: Student) {
  require @roster.students.has(id)

  claim @roster.students.get(id) == student
  claim every other: Id {
    other == id or @roster.students.get(other) == (old @roster).students.get(other)
  }

  claim @pages.size == (old @pages).size
  claim every at, page in old @pages {
    is_respelled(
      page,
      @pages[at],
      @roster,
      corrections.respellings(page.draft, page.mentions, old @roster, @roster),
    )
  }

  var school = copy @roster.value
  school.correct(id, student)
  @change_roster(school)
}

pub fn Book.remove_student(edit self, id: Id) {
  claim have_same_text(@pages, old @pages)
  claim not @roster.students.has(id)
  claim every other: Id {
    other == id or @roster.students.get(other) == (old @roster).students.get(other)
  }

  var school = copy @roster.value
  school.remove(id)
  @change_roster(school)
}

// The page has its old text with these respellings in it and no other change, and none of them has
// come to count for someone else.
spec fn is_respelled(before: Page, after: Page, school: Roster, changes: [Respelling]) -> Bool {
  after.draft.text.bytes == corrections.respelled(before.draft.text.bytes, changes)
    and corrections.are_still_theirs(after.mentions, changes, school)
}

// Takes a later version of this book's roster. Its corrections, additions and removals all happen
// together, so students who swap names keep their own mentions.
pub fn Book.change_roster(edit self, school: Roster) {
  claim identical(@roster.value, school)
  claim if every id, student in (old @roster).students {
    not school.students.has(id) or school.students.get(id) == student
  } {
    have_same_text(@pages, old @pages)
  }

  claim @pages.size == (old @pages).size
  claim every at, page in old @pages {
    is_respelled(
      page,
      @pages[at],
      school,
      corrections.respellings(page.draft, page.mentions, old @roster, school),
    )
  }

  index = NameIndex(school)
  var pages = List<Frozen<Page>>()
  for page in @pages {
    var changed = page.draft
    changes = corrections.update(edit changed, page.mentions, @roster, school)
    pages.push(rechecked(school, index, changed, page.mentions, changes))
  }

  directory = Frozen.of(Directory(school))
  self = Book {
    roster: Frozen.of(school),
    index: Frozen.of(index),
    directory,
    pages,
    minimum: @minimum,
  }
}

// Checks a page against a new roster, and queries what that would decide without the writer.
fn rechecked(
  school: Roster,
  index: NameIndex,
  take page: Draft,
  before: [Mention],
  changes: [Respelling],
) -> Frozen<Page> {
  claim result.draft.text == (old page).text
  claim result.mentions == mentions_in(school, index, result.draft)
  claim if corrections.are_written(old page, changes) and corrections.are_names(school, changes) {
    corrections.are_still_theirs(result.mentions, changes, school)
  }

  // Reopening one mention can change how the next is read, so each may need a round of its own.
  var latest = checked_with_grades(school, index, edit page, changes)
  for _ in before {
    invariant page.text == (old page).text and corrections.has_no_new_choice(page, old page)
    invariant latest.draft == page and latest.mentions == mentions_in(school, index, page)
    invariant corrections.are_none_taken(latest.mentions, changes, changes.size)

    marks = corrections.reopenings(before, changes, latest.mentions)
    if marks.all(mark => page.marks.has(mark)) { break }
    for mark in marks { page.mark(mark.span, mark.decision) }

    latest = checked_with_grades(school, index, edit page, changes)
  }

  latest
}

// Checks a page, and queries any respelled name that its grade would give to another student.
fn checked_with_grades(
  school: Roster,
  index: NameIndex,
  edit page: Draft,
  changes: [Respelling],
) -> Frozen<Page> {
  claim page.text == (old page).text and corrections.has_no_new_choice(page, old page)
  claim result.draft == page and result.mentions == mentions_in(school, index, page)
  claim corrections.are_none_taken(result.mentions, changes, changes.size)

  // This ends, since no grade links a name once it's marked.
  loop {
    latest = checked(school, index, page)
    marks = corrections.grade_losses_after_respelling(changes, latest.mentions)
    if marks.is_empty() { return latest }
    for mark in marks { page.mark(mark.span, mark.decision) }
  }
}
