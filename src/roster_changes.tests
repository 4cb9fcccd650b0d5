// What any change to the roster may do to a book, worked out without corrections.stet.
import unicode
import ./book { Book, Page }
import ./draft { Draft, Span }
import ./linking { Mention }
import ./roster { Details, Form, Id, Student }
import ./samples { roster_of, shown, student }
import ./typos
import ./words

// The ways in which this form of a name may be written.
fn spellings(details: Details, form: Form) -> List<Text> {
  given = if details.preferred.is_empty() { details.first } else { details.preferred }
  match form {
    :full => ["{given} {details.last}".trim()]
    :straight if not details.preferred.is_empty() => [
      "{details.first} \"{given}\" {details.last}".trim(),
    ]
    :curly if not details.preferred.is_empty() => [
      "{details.first} “{given}” {details.last}".trim(),
    ]
    :formal | :straight | :curly => ["{details.first} {details.last}".trim()]
    :surname if not details.last.is_empty() => [details.last, roster.capitalized(details.last)]
    :surname | :given => [given]
    :first => [details.first]
  }
}

// Expects the page to have the words that it had, apart from the corrected students' linked
// mentions, and returns where each of its old mentions is now.
fn follow_mentions(before: Page, text: Str, corrected: Map<Id, Details>) -> List<Span> {
  var places = List<Span>(), done = 0, at = 0
  for mention in before.mentions {
    between = before.draft.text[done..mention.span.start]
    expect text[at..].starts_with(between)
    at += between.size
    done = mention.span.end

    var name = mention.text, gained = 0
    if mention.status is :linked(link) and corrected.get(link.student) is some(details) {
      found = spellings(details, link.form).filter(each => text[at..].starts_with(each))
      expect not found.is_empty()
      name = found[0]

      // One period ends both a name and its sentence.
      is_before_period = before.draft.text[done..].starts_with(".")
      match (mention.text.ends_with("."), name.ends_with(".")) {
        (false, true) if is_before_period => done += 1
        (true, false) if not is_before_period and text[at + name.size..].starts_with(".") =>
          gained = 1
        else => {}
      }

      // Punctuation that keeps a name apart from the next word stays.
      (_, last) = unicode.split_suffix_where(mention.text, c => not unicode.is_letter(c))
      is_touching =
        before.draft.text.decode_char(mention.span.end) is some((c, _)) and unicode.is_letter(c)
      if is_touching and not name.ends_with(last) { gained = last.size }
    }

    expect text[at..].starts_with(name)
    places.push(Span { start: at, end: at + name.size })
    at += name.size + gained
  }

  expect text[at..] == before.draft.text[done..]
  places
}

fn is_ambiguous(mention: Mention) -> Bool {
  mention.status is :queried(query) and query.reason is :namesakes | :shared
}

fn runs_on(text: Str, place: Span, span: Span) -> Bool {
  span.start < place.start
      and [" ", "\"", "“", "–", "\u{2011}"].any(gap => text[..place.start].ends_with(gap))
    or span.end > place.end
      and [" ", "\"", "”", "–", "\u{2011}"].any(gap => text[place.end..].starts_with(gap))
}

// In "Mr. Kim Lee Park", the surname "Kim Lee" is read before the full name "Lee Park" can be.
fn follows_a_name(yearbook: Book, before: Str) -> Bool {
  yearbook.roster.students.any(
    (_, student) => "{student.given_name} {student.formal_name}".words()
      .any(word => before.ends_with("{word} "))
  )
}

// "Kim-led" is read whole if it's a slip away from a name such as "Kim Lee".
fn is_read_whole(yearbook: Book, text: Str, place: Span) -> Bool {
  word = words.split(text).first_where(each => each.span.start < place.end < each.span.end)
    else return false
  yearbook.roster.students.any(
    (_, student) => [student.details.first, student.details.preferred, student.details.last].any(
      name => typos.distance(word.key.char_list(), words.key_of(name).char_list()) <= 1
    )
  )
}

// Others have this name too, and the grade after it isn't this student's alone.
fn is_grade_unclear(yearbook: Book, text: Str, place: Span, id: Id) -> Bool {
  students = yearbook.roster.students
  sharing = students.keys().filter(
    each => Form.all.any(
      form => spellings(students[each].details, form).has(text[place.start..place.end])
    )
  )
  sharing.size > 1
    and sharing.filter(each => text[place.end..].starts_with(" ({students[each].details.grade})"))
      != [id]
}

// `after` is the book once the students in `corrected` have been, and any others added or removed.
pub fn expect_no_harm(before: Book, after: Book, corrected: [Id]) {
  expect after.pages.size == before.pages.size and after.minimum == before.minimum
  correction = Map.of(corrected, id => (id, after.roster.student(id).details))
  for at, page in before.pages {
    text = after.pages[at].draft.text
    places = follow_mentions(page, text, correction)
    for position, mention in page.mentions {
      place = places[position]
      now = after.pages[at].mentions.filter(
        each => each.span.start < place.end and place.start < each.span.end
      )

      counted = now.filter_map(each => each.student())
      if is_ambiguous(mention) { expect counted.is_empty() }

      // Only the writer closes a query, unless its words have turned out to be right.
      if mention.status is :queried(_) {
        expect now.any(each => match each.status {
          :queried(_) => true
          :linked(name) => each.span.covers(place) or name.form.is_full
          :left_alone => false
        })
      }

      // A link is kept or queried. It never passes to someone else, or goes without a word.
      :linked(link) = mention.status else continue
      expect counted.all(id => id == link.student)
      expect now.any(each => each.status is not :left_alone)

      // A corrected full name stays linked, unless the words beside it make another name of it,
      // or it was linked by a grade that no longer says who's meant.
      if corrected.has(link.student)
          and link.form.is_full
          and not (mention.is_by_grade and is_grade_unclear(after, text, place, link.student))
          and not now.any(each => runs_on(text, place, each.span))
          and not follows_a_name(after, text[..place.start])
          and not is_read_whole(after, text, place) {
        expect counted == [link.student]
      }
    }
  }
}

// The rest generates rosters, pages and changes to try against that model.

// These are few, and alike, so that students often share them.
table First | text: Str {
  maya      | "Maya"
  alex      | "Alex"
  lee       | "Lee"
  initials  | "J.R."
  word      | "Will"
  hyphened  | "Lee-jun"
}

table Last | text: Str {
  kim      | "Kim"
  chen     | "Chen"
  missing  | ""
  lee      | "Lee"
  double   | "Kim Lee"
  particle | "de la Cruz"
  junior   | "Chen Jr."
  everyday | "He"
  halves   | "Kim-Chen"
}

table Gap    | text: Str {
  comma      | ", "
  period     | ". "
  words      | " ran à la "
  possessive | "’s, "
  line       | "\n"
  title      | ", Mr. "
  rank       | ", Sgt. "
  colon      | ": "
  dash       | "–"
  pasted     | "\u{2011}"
  space      | " "
  ending     | "-led "
  particle   | " van "
  ninth      | " (9) "
  tenth      | " (10), "
}

table Grade | text: Str {
  ninth     | "9"
  tenth     | "10"
  blank     | ""
}

data Person { first: First, last: Last, preferred: First?, grade: Grade }

fn Person.student(self) -> Student {
  student(@first.text, @last.text, preferred: @preferred?.text else "", grade: @grade.text)
}

type Seat = Int where 0 <= it < 3
type Slip = as_spelled | misspelled | chosen | left_alone

data Written { seat: Seat, form: Form, slip: Slip, gap: Gap }
type Story = List<Written> where it.size <= 6
type RosterChange = correct(Seat, Person) | remove(Seat) | add(Person)
type RosterChanges = List<RosterChange> where 1 <= it.size <= 3

fn book_about(people: [Person], story: [Written]) -> Book {
  var page = Draft()
  for written in story {
    start = page.text.size
    name = people[written.seat].student().spelled(written.form) + ""
    typed = if written.slip is :misspelled { "{name}q" } else { name }
    page.replace(Span { start, end: start }, typed + written.gap.text)
    span = Span { start, end: start + typed.size }
    if written.slip is :left_alone { page.mark(span, :not_a_student) }
    if written.slip is :chosen and written.form.is_full {
      page.mark(span, :student(Id(written.seat + 1)))
    }
  }

  Book(roster_of(people.map(person => person.student())), [page])
}

test "no change to a roster of similar names does harm" (
  people: [Person; 3],
  story: Story,
  changes: RosterChanges,
) {
  var yearbook = book_about(people, story)
  for change in changes {
    before = yearbook
    var corrected = List<Id>()
    match change {
      :correct(seat, person) => if yearbook.roster.students.has(Id(seat + 1)) {
        corrected.push(Id(seat + 1))
        yearbook.correct_student(Id(seat + 1), person.student())
      }
      :remove(seat) => yearbook.remove_student(Id(seat + 1))
      :add(person) => _ = yearbook.add_student(person.student())
    }

    expect_no_harm(before, yearbook, corrected)
  }
}

test "a correction that changes no name changes no words and no links" (
  people: [Person; 3],
  story: Story,
  seat: Seat,
) {
  (form, gap) = (each(Form.all), each(Gap.all))

  // The page opens with the student's name twice, so that each of its forms gets linked.
  opening = Written { seat, form: :full, slip: :chosen, gap }
  var yearbook = book_about(people, [opening, Written { ..opening, form }] + story)
  before = shown(yearbook)
  var details = Details { ..people[seat].student().details, note: "band" }

  // A link may depend on a grade that's in the copy.
  if not before.contains("({details.grade})") { details.grade = "12" }
  yearbook.correct_student(Id(seat + 1), Student(details))
  expect shown(yearbook) == before
}

type Fate = stays | becomes(Person) | leaves

test "no changes that are made together do harm" (
  people: [Person; 3],
  story: Story,
  fates: [Fate; 3],
  newcomer: Person?,
) {
  before = book_about(people, story)
  var school = copy before.roster.value, corrected = List<Id>()
  for seat, fate in fates {
    id = Id(seat + 1)
    match fate {
      :stays => {}
      :becomes(person) => if person != people[seat] {
        school.correct(id, person.student())

        // A new grade alone doesn't keep a mention from a namesake who arrives with it.
        regraded = Person { ..people[seat], grade: person.grade }
        if person != regraded { corrected.push(id) }
      }
      :leaves => school.remove(id)
    }
  }

  if newcomer is some(person) { _ = school.add(person.student()) }

  var after = copy before
  after.change_roster(school)
  expect_no_harm(before, after, corrected)
}
