// Finds the students whose names begin with what's been typed.
import unicode
import ./draft { Span }
import ./joiners
import ./roster { Id, Roster, Student }
import ./words

// `parts` are the keys of the preferred name's words, the first name's and the surname's.
type Entry { student: Id, parts: List<Text>, school_id: Text }

// The students, in order of surname.
pub type Directory { entries: List<Entry>, max_parts: Size }

pub fn Directory.new(school: Roster) -> Directory {
  ids = school.students.keys().sorted_by(id => (school.student(id).sort_key[..], id))
  entries = ids.map(id => {
    details = school.student(id).details
    Entry {
      student: id,
      parts: keys_in("{details.preferred} {details.first} {details.last}"),
      school_id: details.school_id,
    }
  })

  Directory { max_parts: entries.map(entry => entry.parts.size).max() else 0, entries }
}

fn keys_in(text: Str) -> List<Text> { words.parts_of(text).map(word => word.key) }

// Returns the students who have each typed word in that order, whatever its case and accents. The
// last word may be unfinished.
pub fn Directory.search(self, typed: Str) -> List<Id> {
  keys = keys_in(typed)
  @entries.filter_map(entry => if fits(keys, entry.parts) { entry.student } else { none })
}

// Like `search`, but also finds a school ID by its start. Whoever has exactly that ID comes first.
pub fn Directory.look_up(self, typed: Str) -> List<Id> {
  keys = keys_in(typed)
  school_id = unicode.trim(typed)
  var found = List<Id>()
  for entry in @entries {
    if entry.school_id == school_id and not school_id.is_empty() {
      found.insert(0, entry.student)
    } else if entry.school_id.starts_with(school_id) or fits(keys, entry.parts) {
      found.push(entry.student)
    }
  }

  found
}

fn fits(typed: [Text], parts: [Text]) -> Bool {
  var matched = 0
  for part in parts {
    key = typed.get(matched) else break
    if part == key or matched == typed.size - 1 and part.starts_with(key) { matched += 1 }
  }

  matched == typed.size
}

// Any of these students' names could take the place of the span.
pub data Completion { span: Span, students: List<Id> }

// Completes as many of the words before the cursor as fit somebody's name.
pub fn Directory.complete(self, text: Str, cursor: Size) -> Completion? {
  require text.is_boundary(cursor)

  if words.has_word_char_at(text, cursor) { return none }

  line_start = if text[..cursor].find_last('\n') is some(at) { at + 1 } else { 0 }
  line = text[line_start..cursor]
  before = words.split(line)
  last = try before.last()
  if line[last.span.end..] is not "" | " " | "-" | "'" { return none }

  var first = before.size - 1
  while before[first].may_be_joined()
      and keys_in(line[before[first - 1].span.start..]).size <= @max_parts {
    first -= 1
  }

  for word in before[first..] {
    students = @search(line[word.span.start..])
    if not students.is_empty() {
      return Completion {
        span: Span { start: line_start + word.span.start, end: cursor },
        students,
      }
    }
  }

  none
}

// Returns a completion's span without the space, hyphen or apostrophe that may end it.
pub fn without_trailer(text: Str, typed: Span) -> Span {
  Span { ..typed, end: typed.end - words.trailing_punctuation(text[typed.start..typed.end]).size }
}

// Whether the student's name goes on with the space, hyphen or apostrophe that was typed last.
pub fn goes_on_with(student: Student, typed: Str) -> Bool {
  key = keys_in(typed).last()
  if key == keys_in(student.full_name).last() { return false }

  trailer = words.trailing_punctuation(typed)
  for spelled in [student.full_name, student.formal_name] {
    name = joiners.plain(spelled)
    for (at, _) in unicode.char_indices(name) {
      if name[at..].starts_with(trailer) and keys_in(name[..at]).last() == key { return true }
    }
  }

  false
}
