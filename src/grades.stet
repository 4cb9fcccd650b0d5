// Reads the grade that a caption puts after a name, as in "Alex Kim (12)".
import ./draft { Span }

// Where a grade would begin, inside its parentheses, if one followed the name.
pub fn start_of(name: Span) -> Int { name.end + " (".size }

// Where this grade would end, with its parentheses, if it followed the name.
pub fn end_of(name: Span, grade: Str) -> Int { start_of(name) + grade.size + ")".size }

// A quick test that rules out every grade after most names.
pub fn may_be_given(text: Str, name: Span) -> Bool { text.get(start_of(name) - 1) == '(' }

// Whether the text gives this grade for the name at a span.
pub fn is_given(text: Str, name: Span, grade: Str) -> Bool {
  spec written = " (".bytes + grade.bytes + ")".bytes
  claim result
    == (not grade.is_empty()
      and name.end + written.size <= text.size
      and text.bytes[name.end..name.end + written.size] == written)

  after = text.bytes.slice(name.end, end_of(name, grade)) else return false
  not grade.is_empty() and after == " ({grade})".bytes
}
