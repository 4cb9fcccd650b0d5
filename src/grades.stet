// Reads the grade that a caption puts after a name, as in "Alex Kim (12)".
import ./draft { Span }
import ./roster { Id, Roster }

// Where this grade would end, with its parentheses, if it followed the name.
pub fn end_of(name: Span, grade: Str) -> Int { name.end + " (".size + grade.size + ")".size }

// Whether the text gives this grade for the name at a span.
pub fn is_given(text: Str, name: Span, grade: Str) -> Bool {
  spec written = " (".bytes + grade.bytes + ")".bytes
  claim result
    == (not grade.is_empty()
      and name.end + written.size <= text.size
      and text.bytes[name.end..name.end + written.size] == written)

  after = text.bytes.slice(name.end, end_of(name, grade)) else return false
  not grade.is_empty() and after == " ({grade})".bytes
}

// Returns the one student who has this full name and is in the grade that follows its span.
pub fn student_for(school: Roster, text: Str, span: Span, name: Str) -> Id? {
  // Most names have no grade, and the roster may be long.
  if text.get(span.end + 1) != '(' { return none }

  var found: Id? = none
  for id, student in school.students {
    if student.has_full_name(name) and is_given(text, span, student.details.grade) {
      if found is not none { return none }
      found = id
    }
  }

  found
}
