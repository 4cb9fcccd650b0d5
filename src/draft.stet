// A page's text as it was typed, with the writer's answers about the names in it.
import json { Json }
import unicode
import ./roster { Id }

// A range of a text's bytes.
pub data Span { start: Size, end: Size }

pub fn Span.covers(self, other: Span) -> Bool { @start <= other.start and other.end <= @end }

// An empty span overlaps another only if it's strictly inside it.
pub fn Span.overlaps(self, other: Span) -> Bool { @start < other.end and other.start < @end }

pub type Decision =
  | student(Id)  // The writer meant this student.
  | maybe(Id)    // It could have meant this student before the roster changed.
  | not_a_student

pub data Mark { span: Span, decision: Decision }

pub type Draft { pub readonly text: Text = "", pub readonly marks: List<Mark> = [] }
pub Draft is Json

pub fn Draft.new(text: Str = "") -> Draft { Draft { text } }

// Replaces a span of the text. Marks move with their words, and go if those words are changed.
pub fn Draft.replace(edit self, span: Span, replacement: Str) {
  require span.start <= span.end <= @text.size

  claim @text.bytes
    == (old @text).bytes[..span.start] + replacement.bytes + (old @text).bytes[span.end..]

  @text = "{@text[..span.start]}{replacement}{@text[span.end..]}"
  @unmark(span)
  growth = replacement.size - (span.end - span.start)
  for edit mark in @marks {
    if mark.span.start >= span.end {
      mark.span = Span { start: mark.span.start + growth, end: mark.span.end + growth }
    }
  }
}

// Replaces a span with a name, and returns where the name is.
pub fn Draft.put_name(edit self, span: Span, name: Str) -> Span {
  // One period ends both "King Jr." and its sentence.
  match (@text[span.start..span.end].ends_with("."), name.ends_with(".")) {
    (false, true) if @text[span.end..].starts_with(".") =>
      @replace(Span { ..span, end: span.end + 1 }, name)
    (true, false) if follows_sentence(@text[span.end..]) => @replace(span, "{name}.")
    else => @replace(span, name)
  }

  Span { start: span.start, end: span.start + name.size }
}

fn follows_sentence(rest: Str) -> Bool {
  (next, _) = rest.trim_start_chars(" ").decode_char(0) else return true
  next is '\n' or unicode.is_upper(next)
}

pub fn Draft.mark(edit self, span: Span, decision: Decision) {
  @unmark(span)
  @marks.insert(@marks.partition_point(mark => mark.span.start < span.start), Mark {
    span,
    decision,
  })
}

pub fn Draft.unmark(edit self, span: Span) { @marks.retain(mark => not mark.span.overlaps(span)) }
