// A yearbook: its roster, its pages, and the mentions on each.
part rechecking, naming, answers

import ./completion { Directory }
import ./corrections { Respelling }
import ./draft { Draft, Mark, Span }
import ./grades
import ./linking { Mention }
import ./name_index { NameIndex }
import ./roster { Form, Id, Name, Roster, Row, Student }
import ./spotting
import ./vocabulary
import ./widening
import ./words

// How many mentions each student should have.
pub type Minimum = Int where it >= 1

pub const usual_minimum: Minimum = 3

pub type Page { pub readonly draft: Draft, pub readonly mentions: List<Mention> }
  claim linking.are_found_in(@draft.text, @mentions)

// The large parts are frozen, so that copying a book is cheap.
pub type Book {
  pub readonly roster: Frozen<Roster>,
  index: Frozen<NameIndex>,
  pub readonly directory: Frozen<Directory>,
  pub readonly pages: List<Frozen<Page>>,
  pub minimum: Minimum,
}
  claim @pages.size > 0
  claim identical(@index.value, NameIndex(@roster))
  // No page's mentions are out of date, whatever has happened to its text or to the roster.
  claim every page in @pages { page.mentions == mentions_in(@roster, @index, page.draft) }

fn mentions_in(school: Roster, index: NameIndex, page: Draft) -> List<Mention> {
  claim linking.are_found_in(page.text, result)
  claim linking.are_fair(school, page, result)

  // A name that's linked by its grade counts for a student who has that name and is in that grade,
  // and the writer hasn't said whose it is, or that it's nobody's.
  claim every mention in result {
    if mention.is_by_grade {
      mention.student() is some(id)
        and school.students.get(id) is some(student)
        and student.has_full_name(mention.text)
        and grades.is_given(page.text, mention.span, student.details.grade)
        and every mark in page.marks {
          mark.span != mention.span or mark.decision is not :student(_) | :not_a_student
        }
    }
  }

  linking.link(school, page, spotting.spot(index, page))
}

fn checked(school: Roster, index: NameIndex, take page: Draft) -> Frozen<Page> {
  Frozen.of(Page { mentions: mentions_in(school, index, page), draft: page })
}

// A book with no drafts gets one blank page.
pub fn Book.new(take school: Roster, drafts: [Draft], minimum: Minimum = usual_minimum) -> Book {
  claim identical(result.roster.value, old school) and result.minimum == minimum
  claim result.pages.size == max(drafts.size, 1)
  claim every at, page in drafts { result.pages[at].draft == page }

  index = NameIndex(school)
  var pages = drafts.map(page => checked(school, index, page))
  if pages.is_empty() { pages.push(checked(school, index, Draft())) }
  directory = Frozen.of(Directory(school))
  Book { roster: Frozen.of(school), index: Frozen.of(index), directory, pages, minimum }
}

pub fn Page.query_count(self) -> Size { @mentions.count(mention => mention.status is :queried(_)) }

pub fn Book.query_count(self) -> Int { @pages.sum(page => page.query_count()) }

spec fn differ_only_at(a: [Frozen<Page>], b: [Frozen<Page>], changed: Int) -> Bool {
  a.size == b.size and every at in 0..a.size { at == changed or a[at] == b[at] }
}

spec fn have_same_text(a: [Frozen<Page>], b: [Frozen<Page>]) -> Bool {
  a.size == b.size and every at in 0..a.size { a[at].draft.text == b[at].draft.text }
}

pub fn Book.edit_page(edit self, at: Size, change: fn(edit Draft)) {
  claim differ_only_at(@pages, old @pages, at)

  var changed = @pages[at].draft
  change(edit changed)
  @pages[at] = checked(@roster, @index, changed)
}

// Puts what the writer has typed or pasted in place of a span.
pub fn Book.type_over(edit self, page: Size, span: Span, typed: Str) {
  require span.start <= span.end <= @pages[page].draft.text.size

  claim differ_only_at(@pages, old @pages, page)
  spec was = (old @pages)[page].draft.text.bytes
  claim @pages[page].draft.text.bytes == was[..span.start] + typed.bytes + was[span.end..]

  var changed = @pages[page].draft
  changed.replace(span, typed)
  corrections.follow_typed_grade(edit changed, span.start, @roster)
  @pages[page] = checked(@roster, @index, changed)
}

pub fn Book.insert_page(edit self, at: Size) {
  @pages.insert(at, checked(@roster, @index, Draft()))
}

// Removing the only page leaves a blank one.
pub fn Book.remove_page(edit self, at: Size) {
  if @pages.size == 1 { @insert_page(1) }
  _ = @pages.remove(at)
}

pub fn Book.swap_pages(edit self, first: Size, second: Size) { @pages.swap(first, second) }
