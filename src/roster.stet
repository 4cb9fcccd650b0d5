// The school's students, and the ways to spell each one's name.
part office

import json { Json }
import text_search
import unicode
import ./joiners

// A student keeps this number through any correction, and it's never given to another.
pub type Id = distinct Int
pub Id is Json

// What the school says about a student. Only `first` is needed, since some people have one name.
pub data Details {
  first: Text,
  last: Text = "",
  preferred: Text = "",
  grade: Text = "",
  // Anything that tells namesakes apart, such as a homeroom.
  note: Text = "",
  // The office's ID, which has nothing to do with the book's own `Id`.
  school_id: Text = "",
}

pub fn Details.has_names_of(self, other: Details) -> Bool {
  @first == other.first and @last == other.last and @preferred == other.preferred
}

pub table Form | is_full: Bool {
  full         | true   // Bobby Diaz, with the preferred name if there is one
  formal       | true   // Robert Diaz
  straight     | true   // Robert "Bobby" Diaz, or Robert Diaz if there's no preferred name
  curly        | true   // Robert “Bobby” Diaz, likewise
  surname      | false  // Diaz
  given        | false  // Bobby
  first        | false  // Robert
}

pub fn Form.is_quoted(self) -> Bool { self is :straight | :curly }

// One way to refer to one student.
pub data Name { student: Id, form: Form }

pub table NameProblem | message: LogLine {
  no_first_name       | "a student needs a first name"
  no_letters          | "a name needs at least one letter"
}

// The spellings are worked out once, since every mention is compared with them.
pub type Student {
  pub readonly details: Details,
  pub readonly given_name: Text,
  pub readonly full_name: Text,
  pub readonly formal_name: Text,
  pub readonly straight_name: Text,
  pub readonly curly_name: Text,
  // The surname as it begins a sentence, such as "De la Cruz".
  pub readonly capital_surname: Text,
  // Orders students by surname, whatever its case and accents.
  pub readonly sort_key: Text,
}
  claim not @details.first.is_empty()
  claim @given_name
    == if @details.preferred.is_empty() { @details.first } else { @details.preferred }
  claim @capital_surname.is_empty() == @details.last.is_empty()
  claim @full_name.bytes == with_surname(@given_name, @details.last)
  claim @formal_name.bytes == with_surname(@details.first, @details.last)
  claim @straight_name.bytes == with_quotes(@details, "\"", "\"")
  claim @curly_name.bytes == with_quotes(@details, "“", "”")

spec fn with_surname(name: Str, surname: Str) -> [u8] {
  if surname.is_empty() { name.bytes } else { name.bytes + [' '] + surname.bytes }
}

spec fn with_quotes(details: Details, open: Str, close: Str) -> [u8] {
  if details.preferred.is_empty() { return with_surname(details.first, details.last) }
  with_surname("{details.first} {open}{details.preferred}{close}", details.last)
}

pub fn Student.new(typed: Details) -> Student {
  Student.restored(Details {
    ..typed,
    first: visible(typed.first),
    last: visible(typed.last),
    preferred: visible(typed.preferred),
  })
}

// A saved name keeps any invisible characters, since its mentions in the copy have them too.
pub fn Student.restored(typed: Details) -> Student {
  details = Details {
    first: tidy(typed.first),
    last: tidy(typed.last),
    preferred: tidy(typed.preferred),
    grade: tidy(typed.grade),
    note: tidy(typed.note),
    school_id: unicode.trim(typed.school_id),
  }

  if details.first.is_empty() { fail NameProblem.no_first_name }
  for part in [details.first, details.last, details.preferred] {
    if not part.is_empty() and not part.char_list().any(c => unicode.is_letter(c)) {
      fail NameProblem.no_letters
    }
  }

  Student.of(details)
}

// These details have already been tidied and checked.
fn Student.of(take details: Details) -> Student {
  proved require not details.first.is_empty()

  given_name = if details.preferred.is_empty() { details.first } else { details.preferred }
  ending: Text = if details.last.is_empty() { "" } else { " {details.last}" }
  (straight, curly): (Text, Text) = if details.preferred.is_empty() {
    ("", "")
  } else {
    (" \"{details.preferred}\"", " “{details.preferred}”")
  }

  Student {
    details,
    given_name,
    full_name: given_name + ending,
    formal_name: details.first + ending,
    straight_name: details.first + straight + ending,
    curly_name: details.first + curly + ending,
    capital_surname: capitalized(details.last),
    sort_key: text_search.fold("{details.last}\t{given_name}".trim_start()),
  }
}

// Direction marks, soft hyphens, zero-width spaces and byte order marks. The zero-width joiner and
// non-joiner aren't among them, since some scripts need those.
fn is_invisible(c: Char) -> Bool {
  is_direction_mark =
    c is '\u{61c}' | '\u{200e}' | '\u{200f}' | '\u{202a}'..='\u{202e}' | '\u{2066}'..='\u{2069}'
  is_direction_mark or c is '\u{ad}' | '\u{200b}' | '\u{2060}' | '\u{feff}'
}

pub fn visible(name: Str) -> Text { unicode.split_where(name, c => is_invisible(c)).join("") }

// Spreadsheets leave stray spaces, and an accent can be one character or two.
fn tidy(text: Str) -> Text {
  composed = unicode.nfc(text)
  unicode
    .split_where(composed, c => c.is_space() or unicode.category(c) is :control)
    .filter(word => not word.is_empty())
    .join(" ")
}

pub fn capitalized(text: Str) -> Text {
  (first, size) = text.decode_char(0) else return ""
  "{unicode.title_char(first)}{text[size..]}"
}

// A student who has no surname is called by their one name in its place.
pub fn Student.spelled(self, form: Form) -> Str {
  match form {
    :full => @full_name
    :formal => @formal_name
    :straight => @straight_name
    :curly => @curly_name
    :surname => if @details.last.is_empty() { @given_name } else { @details.last }
    :given => @given_name
    :first => @details.first
  }
}

pub fn Student.has_full_name(self, text: Str) -> Bool {
  claim result
    == (text.bytes == with_surname(@details.first, @details.last)
      or not @details.preferred.is_empty()
        and text.bytes == with_surname(@details.preferred, @details.last)
      or text.bytes == with_quotes(@details, "\"", "\"")
      or text.bytes == with_quotes(@details, "“", "”"))

  // Every name on a page is tried against every student, and most have no preferred name.
  text == @formal_name
    or not @details.preferred.is_empty()
      and (text == @full_name or text == @straight_name or text == @curly_name)
}

pub fn Student.has_short_name(self, text: Str) -> Bool {
  // A name that was missed here would be linked to another student who shares it.
  claim if text == @details.first or text == @details.last { result }
  claim if text == @details.preferred and not text.is_empty() { result }

  text == @details.last or text == @capital_surname or text == @given_name or text == @details.first
}

// Whether a surname has these words, or this hyphenated half, at `start`.
pub spec fn is_part_at(surname: [u8], part: [u8], start: Int) -> Bool {
  end = start + part.size
  0 <= start
    and end <= surname.size
    and surname[start..end] == part
    and (start == 0 or surname[start - 1] is ' ' | ',' | '-')
    and (end == surname.size or surname[end] is ' ' | ',' | '-')
}

const part_breaks: List<Text> = [" ", ","] + joiners.hyphens_and_dashes

// Case is ignored, since "de la Cruz" has a capital where it begins a sentence.
fn has_part(surname: [u8], part: [u8]) -> Bool {
  claim every start in 0..surname.size {
    if part.size < surname.size and is_part_at(surname, part, start) { result }
  }

  if part.size >= surname.size { return false }
  for start in 0..surname.size - part.size + 1 {
    end = start + part.size
    if surname[start..end].equals_no_case_ascii(part)
        and (start == 0 or part_breaks.any(each => surname[..start].ends_with(each)))
        and (end == surname.size or part_breaks.any(each => surname[end..].starts_with(each))) {
      return true
    }
  }

  false
}

// Whether a reader could take this bare name for the student, as with "King" for Marcus King Jr.
pub fn Student.may_be_called(self, text: Str) -> Bool {
  claim if @has_short_name(text) { result }
  claim every start in 0..@details.last.size {
    if is_part_at(@details.last.bytes, text.bytes, start) { result }
  }

  @has_short_name(text) or has_part(@details.last, text)
}

// Returns the form in which `text` spells this student's name, if it does.
pub fn Student.form_of(self, text: Str) -> Form? {
  claim (result is some(form) and form.is_full) == @has_full_name(text)
  claim (result is not none) == (@has_full_name(text) or @has_short_name(text))
  claim if result is some(form) and form is not :surname { text == @spelled(form) }
  claim if result is some(:surname) { text == @details.last or text == @capital_surname }

  if text == @full_name { return :full }
  if text == @formal_name { return :formal }
  if text == @straight_name { return :straight }
  if text == @curly_name { return :curly }
  if text == @details.last or text == @capital_surname { return :surname }
  if text == @given_name { return :given }
  if text == @details.first { return :first }
  none
}

// The full name, with whatever tells this student from a namesake.
pub fn Student.label(self, form: Form = :full) -> Text {
  var facts = List<Text>()
  if not @details.grade.is_empty() { facts.push("grade {@details.grade}") }
  if not @details.note.is_empty() { facts.push(@details.note) }
  if facts.is_empty() { @spelled(form) } else { "{@spelled(form)} ({facts.join(", ")})" }
}

pub type Roster {
  pub readonly students: Map<Id, Student> = Map(),
  pub readonly next_id: Int,
  pub readonly by_school_id: Map<Text, Id> = Map(),
  // A student who has never been imported, or only by an older editor, has no record.
  pub readonly records: Map<Id, Record> = Map(),
}
  claim every id, _ in @students { Int(id) < @next_id }
  claim every id, student in @students {
    student.details.school_id.is_empty() or @by_school_id.get(student.details.school_id) == id
  }
  claim every school_id, id in @by_school_id {
    not school_id.is_empty() and @students.get(id)?.details.school_id == school_id
  }
  // No two students share an ID.
  claim every id, student in @students {
    every other_id, other in @students {
      id == other_id
        or student.details.school_id.is_empty()
        or student.details.school_id != other.details.school_id
    }
  }

pub fn Roster.new(next_id: Int = 1) -> Roster { Roster { next_id } }

pub fn Roster.student(self, id: Id) -> read Student {
  @students.get(id) else panic("the id is that of a student on this roster")
}

// Returns whoever has this student's school ID, unless that's `except`.
pub fn Roster.clash(self, student: Student, except: Id? = none) -> Id? {
  holder = try @by_school_id.get(student.details.school_id)
  if holder == except { none } else { holder }
}

pub fn Roster.add(edit self, take student: Student) -> Id {
  require @clash(student) is none

  // A new student never takes another's place.
  claim not (old @students).has(result) and @students.get(result) == old student
  claim every other: Id {
    other == result or @students.get(other) == (old @students).get(other)
  }

  id = Id(@next_id)
  @next_id += 1
  @put(id, student)
  id
}

// Puts back a saved student. Returns false if either id is in use, or this one was never given out.
pub fn Roster.restore(edit self, id: Id, take student: Student) -> Bool {
  if Int(id) >= @next_id or @students.has(id) or @clash(student) is not none { return false }
  @put(id, student)
  true
}

pub fn Roster.correct(edit self, id: Id, take student: Student) {
  require @students.has(id) and @clash(student, except: id) is none

  claim @students.get(id) == old student
  claim every other: Id {
    other == id or @students.get(other) == (old @students).get(other)
  }

  @put(id, student)
}

fn Roster.put(edit self, id: Id, take student: Student) {
  proved require Int(id) < @next_id and @clash(student, except: id) is none

  if @students.get(id) is some(before) { _ = @by_school_id.swap_remove(before.details.school_id) }
  if not student.details.school_id.is_empty() { @by_school_id[student.details.school_id] = id }
  @students[id] = student
}

pub fn Roster.remove(edit self, id: Id) {
  student = @students.swap_remove(id) else return
  _ = @by_school_id.swap_remove(student.details.school_id)
  _ = @records.swap_remove(id)
}
