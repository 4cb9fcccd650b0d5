// The roster's names, arranged so that they can be found in copy.
import unicode
import ./draft { Span }
import ./joiners
import ./roster { Details, Form, Id, Name, Roster, Student }
import ./typos { Lexicon }
import ./words { Word }

// A name can begin before its first word does, as 'Aukai does. `lead` is by how many bytes.
type Spelling { text: Text, lead: Size, names: List<Name> = [] }

pub type NameIndex {
  by_first_word: Map<Text, List<Spelling>> = Map(),
  pub readonly full_names: Lexicon = Lexicon.new(),
  pub readonly short_names: Lexicon = Lexicon.new(),
  // The short names that have several parts, such as "de la Cruz".
  pub readonly compound_names: Lexicon = Lexicon.new(),
  // The full names that have a preferred name in quotation marks, which aren't in `full_names`.
  pub readonly quoted_names: Lexicon = Lexicon.new(),
  // The keys of full and quoted names that have a long surname, or a long part of one.
  pub readonly long_keys: Set<List<Char>> = Set(),
  // The keys of the everyday words that are in names, such as "he".
  pub readonly everyday_words: Set<Text> = Set(),
  // The words of names that have a hyphen in them, with plain punctuation.
  pub readonly hyphenated_words: Set<Text> = Set(),
  // Those that begin or end with an apostrophe, likewise.
  pub readonly elided_words: Set<Text> = Set(),
  // The grades that students are in.
  pub readonly grades: Set<Text> = Set(),
  // The most parts that any of `full_names` has.
  pub readonly max_parts: Size = 0,
}

pub fn NameIndex.new(school: Roster) -> NameIndex {
  var index = NameIndex {}
  for id, student in school.students {
    for form in Form.all {
      if form.is_quoted() and student.details.preferred.is_empty() { continue }
      index.add(student.spelled(form), Name { student: id, form })
    }

    if student.capital_surname != student.details.last {
      index.add(student.capital_surname, Name { student: id, form: :surname })
    }

    index.add_keys(id, student)
    index.grades.add(student.details.grade)
  }

  index
}

fn NameIndex.add(edit self, text: Str, name: Name) {
  @add_punctuated_words(joiners.plain(text))

  name_words = words.split(text)
  for word in name_words {
    if word.is_everyday { @everyday_words.add(word.key) }
  }

  first = name_words.first() else panic("every name has a letter")
  edit spellings = @by_first_word.get_or_insert(text[first.span.start..first.span.end], [])
  if not spellings.any(spelling => spelling.text == text) {
    spellings.push(Spelling { text, lead: first.span.start })
  }

  edit spelling =
    spellings.first_where(spelling => spelling.text == text) else panic("it was added")

  // A student's forms are added one after another, and several may be spelled alike.
  if spelling.names.last()?.student != name.student { spelling.names.push(name) }
}

fn NameIndex.add_punctuated_words(edit self, name: Str) {
  for word in name.words() {
    if word != word.trim_chars("'") { @elided_words.add(word) }
  }

  if not name.has('-') { return }
  for word in words.split(name) {
    spelled = name[word.span.start..word.span.end]
    if spelled.has('-') { @hyphenated_words.add(spelled) }
  }
}

fn NameIndex.add_keys(edit self, id: Id, student: Student) {
  for form in Form.all {
    if form.is_quoted() { continue }
    name = Name { student: id, form }
    key = words.key_of(student.spelled(form))
    part_count = words.parts_of(student.spelled(form)).size
    @max_parts = max(@max_parts, part_count)
    if form.is_full {
      @full_names.add(key, name)
    } else {
      @short_names.add(key, name)
      if part_count > 1 { @compound_names.add(key, name) }
    }
  }

  @add_quoted_key(id, student.details, student.details.last)
  @add_long_keys(student, student.details.last)

  // Writers often keep just one word of a long surname, as in "Ana Cruz".
  for part in words.parts_of(student.details.last) {
    if not part.is_capitalized or part.key.char_count() < 3 { continue }
    @short_names.add(part.key, Name { student: id, form: :surname })
    @full_names.add(words.key_of(student.given_name) + part.key, Name { student: id, form: :full })
    @full_names.add(words.key_of(student.details.first) + part.key, Name {
      student: id,
      form: :formal,
    })

    @add_quoted_key(id, student.details, part.key)
    @add_long_keys(student, part.key)
  }
}

fn NameIndex.add_quoted_key(edit self, id: Id, details: Details, surname: Str) {
  if details.preferred.is_empty() { return }
  key = words.key_of("{details.first} {details.preferred} {surname}")
  @quoted_names.add(key, Name { student: id, form: :straight })
}

// Few ordinary words are close to a surname of this many letters.
const long_surname_letters = 8

fn NameIndex.add_long_keys(edit self, student: Student, surname: Str) {
  if surname.char_list().count(c => unicode.is_letter(c)) < long_surname_letters { return }
  Details { first, preferred, .. } = student.details
  for given in [first, student.given_name, first + preferred] {
    @long_keys.add(words.key_of(given + surname).char_list())
  }
}

// A name in the copy that's spelled as the roster has it. `end` is the word after its last.
pub data Exact { span: Span, end: Size, names: List<Name> }

pub fn Exact.is_full(self) -> Bool { @names.any(name => name.form.is_full) }

// Returns the longest name that begins with the word at `at`.
pub fn NameIndex.exact_at(self, text: Str, copy_words: [Word], at: Size) -> Exact? {
  claim if result is some(name) { name.span.start <= copy_words[at].span.start }

  word = copy_words[at].span
  earliest = if at == 0 { 0 } else { copy_words[at - 1].span.end }
  var longest: Exact? = none
  for spelling in try @by_first_word.get(joiners.before_lookalike(text[word.start..word.end])) {
    start = word.start - spelling.lead
    if start < earliest or not text.bytes[start..].starts_with(spelling.text) { continue }
    span = Span { start, end: start + spelling.text.size }
    end = copy_words.partition_point(later => later.span.start < span.end)
    is_longer = if longest is some(other) {
      (span.end, other.span.start) > (other.span.end, span.start)
    } else {
      true
    }

    last = copy_words[end - 1]
    if not is_longer or span.end < last.span.end { continue }

    // Only a surname or a full name takes an ending, and it stops at the hyphen.
    takes_ending = span.end == last.span.end
      and spelling.names.any(name => name.form.is_full or name.form is :surname)
    if takes_ending or not last.has_ending { longest = Exact { span, end, names: spelling.names } }
  }

  longest
}
