// A yearbook: its roster, its pages, and the mentions on each.
part rechecking

import ./completion { Directory }
import ./corrections { Respelling }
import ./draft { Draft, Mark, Span }
import ./grades
import ./linking { Mention }
import ./name_index { NameIndex }
import ./roster { Form, Id, Name, Roster, Row, Student }
import ./spotting
import ./vocabulary
import ./widening
import ./words

// How many mentions each student should have.
pub type Minimum = Int where it >= 1

pub const usual_minimum: Minimum = 3

pub type Page { pub readonly draft: Draft, pub readonly mentions: List<Mention> }
  claim linking.are_found_in(@draft.text, @mentions)

// The large parts are frozen, so that copying a book is cheap.
pub type Book {
  pub readonly roster: Frozen<Roster>,
  index: Frozen<NameIndex>,
  pub readonly directory: Frozen<Directory>,
  pub readonly pages: List<Frozen<Page>>,
  pub minimum: Minimum,
}
  claim @pages.size > 0
  claim identical(@index.value, NameIndex(@roster))
  // No page's mentions are out of date, whatever has happened to its text or to the roster.
  claim every page in @pages { page.mentions == mentions_in(@roster, @index, page.draft) }

fn mentions_in(school: Roster, index: NameIndex, page: Draft) -> List<Mention> {
  claim linking.are_found_in(page.text, result)
  claim linking.are_fair(school, page, result)

  // A name that's linked by its grade counts for a student who has that name and is in that grade,
  // and the writer hasn't said whose it is, or that it's nobody's.
  claim every mention in result {
    if mention.is_by_grade {
      mention.student() is some(id)
        and school.students.get(id) is some(student)
        and student.has_full_name(mention.text)
        and grades.is_given(page.text, mention.span, student.details.grade)
        and every mark in page.marks {
          mark.span != mention.span or mark.decision is not :student(_) | :not_a_student
        }
    }
  }

  linking.link(school, page, spotting.spot(index, page))
}

fn checked(school: Roster, index: NameIndex, take page: Draft) -> Frozen<Page> {
  Frozen.of(Page { mentions: mentions_in(school, index, page), draft: page })
}

// A book with no drafts gets one blank page.
pub fn Book.new(take school: Roster, drafts: [Draft], minimum: Minimum = usual_minimum) -> Book {
  claim identical(result.roster.value, old school) and result.minimum == minimum
  claim result.pages.size == max(drafts.size, 1)
  claim every at, page in drafts { result.pages[at].draft == page }

  index = NameIndex(school)
  var pages = drafts.map(page => checked(school, index, page))
  if pages.is_empty() { pages.push(checked(school, index, Draft())) }
  directory = Frozen.of(Directory(school))
  Book { roster: Frozen.of(school), index: Frozen.of(index), directory, pages, minimum }
}

pub fn Page.query_count(self) -> Size { @mentions.count(mention => mention.status is :queried(_)) }

pub fn Book.query_count(self) -> Int { @pages.sum(page => page.query_count()) }

spec fn differ_only_at(a: [Frozen<Page>], b: [Frozen<Page>], changed: Int) -> Bool {
  a.size == b.size and every at in 0..a.size { at == changed or a[at] == b[at] }
}

pub fn Book.edit_page(edit self, at: Size, change: fn(edit Draft)) {
  claim differ_only_at(@pages, old @pages, at)

  var changed = @pages[at].draft
  change(edit changed)
  @pages[at] = checked(@roster, @index, changed)
}

// Puts what the writer has typed or pasted in place of a span.
pub fn Book.type_over(edit self, page: Size, span: Span, typed: Str) {
  require span.start <= span.end <= @pages[page].draft.text.size

  claim differ_only_at(@pages, old @pages, page)
  spec was = (old @pages)[page].draft.text.bytes
  claim @pages[page].draft.text.bytes == was[..span.start] + typed.bytes + was[span.end..]

  var changed = @pages[page].draft
  changed.replace(span, typed)
  corrections.follow_typed_grade(edit changed, span.start, @roster)
  @pages[page] = checked(@roster, @index, changed)
}

pub fn Book.insert_page(edit self, at: Size) {
  @pages.insert(at, checked(@roster, @index, Draft()))
}

// Removing the only page leaves a blank one.
pub fn Book.remove_page(edit self, at: Size) {
  if @pages.size == 1 { @insert_page(1) }
  _ = @pages.remove(at)
}

pub fn Book.swap_pages(edit self, first: Size, second: Size) { @pages.swap(first, second) }

spec fn have_same_text(a: [Frozen<Page>], b: [Frozen<Page>]) -> Bool {
  a.size == b.size and every at in 0..a.size { a[at].draft.text == b[at].draft.text }
}

// Writes a student's name in place of a span, and returns where it is. A full name stays with this
// student even if there's a namesake. A short one is linked by the usual rule, like any other.
pub fn Book.write_name(edit self, page: Size, span: Span, name: Name) -> Span {
  claim differ_only_at(@pages, old @pages, page)
  claim if name.form.is_full {
    @pages[page].draft.marks.has(Mark { span: result, decision: :student(name.student) })
      and @roster.students.get(name.student) is some(student)
      and draft.is_quoted(@pages[page].draft.text.bytes, result, student.spelled(name.form).bytes)
  }

  // Whatever form it's in, the name never counts for anyone but the student who was chosen.
  claim every mention in @pages[page].mentions {
    if mention.span == result and mention.student() is some(id) { id == name.student }
  }

  (changed, written) = @page_with_name(page, span, @in_clear_form(page, span, name))
  @pages[page] = changed
  written
}

// Returns the name in full, unless its short form would be linked to its student at this span.
pub fn Book.in_clear_form(self, page: Size, span: Span, name: Name) -> Name {
  if name.form.is_full { return name }
  (tried, written) = @page_with_name(page, span, name)
  is_clear = tried.mentions.any(each => each.span == written and each.student() == name.student)
  if is_clear { name } else { Name { ..name, form: :full } }
}

// Returns the page as it would be with a name in place of a span, and where the name would be.
fn Book.page_with_name(self, page: Size, span: Span, name: Name) -> (Frozen<Page>, Span) {
  claim result.0.mentions == mentions_in(@roster, @index, result.0.draft)
  claim if name.form.is_full {
    result.0.draft.marks.has(Mark { span: result.1, decision: :student(name.student) })
      and @roster.students.get(name.student) is some(student)
      and draft.is_quoted(result.0.draft.text.bytes, result.1, student.spelled(name.form).bytes)
  }

  claim every mention in result.0.mentions {
    if name.form.is_full and mention.span == result.1 and mention.student() is some(id) {
      id == name.student
    }
  }

  var changed = @pages[page].draft
  spelled =
    corrections.spelling_at(changed.text, span.start, @roster.student(name.student), name.form)
  whole = widening.whole_name(changed.text, @pages[page].mentions, span, spelled, name.student)
  written = changed.put_name(whole, spelled)
  if name.form.is_full {
    changed.mark(written, :student(name.student))
  } else if vocabulary.is_ordinary_name(spelled) {
    changed.mark(written, :a_name)
  }

  (checked(@roster, @index, changed), written)
}

// Returns the words that a completion replaces, and the name that it puts there. That's the usual
// full name, unless the words are a name in another form that has to stay.
pub fn Book.completed(self, page: Size, typed: Span, id: Id) -> (Span, Name) {
  text = @pages[page].draft.text
  student = @roster.student(id)
  bare = completion.without_trailer(text, typed)
  span = if completion.goes_on_with(student, text[typed.start..typed.end]) { typed } else { bare }
  for mention in @pages[page].mentions {
    if not mention.span.overlaps(span) { continue }
    name = mention.name_for(id) else continue
    if name.form.is_quoted() { return (mention.span.joined_to(span), name) }
    is_word = mention.status is :queried(query) and query.reason is :everyday
    if is_word and mention.span == bare { return (bare, name) }
  }

  // The surname of a quoted name may be all that's unfinished, so read the page with it finished.
  var finished = copy @pages[page].draft
  surname = finished.put_name(span, student.spelled(:surname))
  for mention in mentions_in(@roster, @index, finished) {
    name = mention.name_for(id) else continue
    if name.form.is_quoted()
        and mention.span.start < span.start
        and mention.span.overlaps(surname) {
      return (Span { ..span, start: mention.span.start }, name)
    }
  }

  (span, Name { student: id, form: :full })
}

// What the writer can say about a mention.
pub type Answer =
  | student(Name)
  | only(Span)  // This part of it is a name, and the words around that aren't.
  | not_a_student
  | check_again  // This takes back `not_a_student`.

pub fn Book.answers_for(self, mention: Mention) -> List<Answer> {
  var answers = List<Answer>()
  match mention.status {
    :left_alone => return [:check_again]
    :queried(query) => for name in query.choices { answers.push(:student(name)) }
    :linked(_) => for id, student in @roster.students {
      form = student.form_of(mention.text) else continue
      answers.push(:student(Name { student: id, form: if form.is_full { form } else { :full } }))
    }
  }

  if mention.core is some(core) { answers.push(:only(core)) }
  answers.push(:not_a_student)
  answers
}

// Applies an answer to the mention at this span, and returns where its words now end.
pub fn Book.settle(edit self, page: Size, span: Span, answer: Answer) -> Size {
  claim differ_only_at(@pages, old @pages, page)
  claim answer is :student(_) or have_same_text(@pages, old @pages)

  match answer {
    :student(name) => return @write_name(page, span, name).end
    :not_a_student => @edit_page(page, (edit changed) => changed.mark(span, :not_a_student))
    :check_again => @edit_page(page, (edit changed) => changed.unmark(span))
    :only(core) => @edit_page(page, (edit changed) => {
      leave_words_alone(edit changed, Span { start: span.start, end: core.start })
      leave_words_alone(edit changed, Span { start: core.end, end: span.end })
    })
  }

  span.end
}

fn leave_words_alone(edit page: Draft, within: Span) {
  for word in words.split(page.text[within.start..within.end]) {
    span = Span { start: within.start + word.span.start, end: within.start + word.span.end }
    page.mark(span, :not_a_student)
  }
}
