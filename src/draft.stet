// A page's text as it was typed, with the writer's answers about the names in it.
import json { Json }
import ./roster { Id }
import ./sentences
import ./words

// A range of a text's bytes.
pub data Span { start: Size, end: Size }

pub fn Span.covers(self, other: Span) -> Bool { @start <= other.start and other.end <= @end }

// An empty span overlaps another only if it's strictly inside it.
pub fn Span.overlaps(self, other: Span) -> Bool { @start < other.end and other.start < @end }

// The smallest span that covers both.
pub fn Span.joined_to(self, other: Span) -> Span {
  Span { start: min(@start, other.start), end: max(@end, other.end) }
}

pub spec fn is_apart(a: Span, b: Span) -> Bool { a.end <= b.start or b.end <= a.start }

// Whether these are the words that a text has at this span.
pub spec fn is_quoted(text: [u8], span: Span, quoted: [u8]) -> Bool {
  span.start <= span.end <= text.size and quoted == text[span.start..span.end]
}

pub type Decision =
  | student(Id)  // The writer meant this student.
  | maybe(Id)    // It could have meant this student before the roster changed.
  | not_a_student
  | a_name  // It isn't the ordinary word that it's spelled like. The usual rules say whose it is.

pub data Mark { span: Span, decision: Decision }

pub type Draft { pub readonly text: Text = "", pub readonly marks: List<Mark> = [] }
pub Draft is Json

pub fn Draft.new(text: Str = "") -> Draft { Draft { text } }

// The words that a mark is on, or nothing if it's outside the text.
spec fn Draft.words_at(self, span: Span) -> [u8] {
  if span.start <= span.end <= @text.size { @text.bytes[span.start..span.end] } else { [] }
}

// Whether `moved` is what becomes of `mark` when `size` bytes take the place of another span.
spec fn is_moved(mark: Mark, moved: Mark, span: Span, size: Int) -> Bool {
  shift = if mark.span.start >= span.end { size - (span.end - span.start) } else { 0 }
  moved.decision == mark.decision
    and moved.span.start == mark.span.start + shift
    and moved.span.end == mark.span.end + shift
}

// Replaces a span of the text. Marks move with their words, and go if those words are changed.
pub fn Draft.replace(edit self, span: Span, replacement: Str) {
  require span.start <= span.end <= @text.size

  claim @text.bytes
    == (old @text).bytes[..span.start] + replacement.bytes + (old @text).bytes[span.end..]

  // The marks that are left are those whose words weren't touched, each at its new place.
  spec untouched = (old @marks).filter(mark => is_apart(mark.span, span))
  claim @marks.size == untouched.size
  claim every at in 0..@marks.size { is_moved(untouched[at], @marks[at], span, replacement.size) }

  // No answer ends up on words that it wasn't given for.
  claim every at in 0..@marks.size {
    if untouched[at].span.start <= untouched[at].span.end {
      @words_at(@marks[at].span) == (old self).words_at(untouched[at].span)
    }
  }

  @text = "{@text[..span.start]}{replacement}{@text[span.end..]}"
  @unmark(span)
  growth = replacement.size - (span.end - span.start)
  for edit mark in @marks {
    if mark.span.start >= span.end {
      mark.span = Span { start: mark.span.start + growth, end: mark.span.end + growth }
    }
  }
}

// What to put in place of a span.
pub data Change { span: Span, text: Text }

pub fn Change.growth(self) -> Int { @text.size - (@span.end - @span.start) }

// Whether the old name ended with this, which the new one lacks and the change puts after it.
spec fn keeps_ending(was: Str, name: Str, ending: Str, change: Change) -> Bool {
  was.ends_with(ending)
    and not name.ends_with(ending)
    and change.text.bytes == name.bytes + ending.bytes
}

// The change writes this name in place of the span, and nothing else but punctuation that a name
// shares with the words beside it.
pub spec fn writes_name(text: Str, span: Span, name: Str, change: Change) -> Bool {
  was = text.slice(span.start, span.end) else return false
  kept = change.span.start - span.start
  if not (kept == 0 or kept == words.leading_punctuation(was).size) or kept > was.size {
    return false
  }

  if change.span.end == span.end {
    change.text == name
      or keeps_ending(was, name, ".", change)
      or keeps_ending(was, name, words.trailing_punctuation(was), change)
  } else {
    change.span.end == span.end + 1
      and text.get(span.end) == '.'
      and name.ends_with(".")
      and not was.ends_with(".")
      and change.text == name
  }
}

// Returns the change that replaces a span with a name. It leaves the text from `limit` on alone.
pub fn name_change(text: Str, span: Span, name: Str, limit: Size) -> Change {
  claim writes_name(text, span, name, result)
  claim result.span.end <= max(span.end, limit)

  // The name in "ran.Bo" may be ".Bo", and without that period it would become "ranBo".
  was = text[span.start..span.end]
  lead = words.leading_punctuation(was)
  keeps_lead = words.ends_with_word_char(text[..span.start]) and not name.starts_with(lead)
  replaced = if keeps_lead { Span { ..span, start: span.start + lead.size } } else { span }

  // Likewise the name in "Andre's" may be "Andre'".
  ending = words.trailing_punctuation(was)
  if words.has_word_char_at(text, span.end) and not name.ends_with(ending) {
    return Change { span: replaced, text: "{name}{ending}" }
  }

  // One period ends both "King Jr." and its sentence.
  rest = text[span.end..]
  match (was.ends_with("."), name.ends_with(".")) {
    (false, true)
      if span.end < limit and rest.starts_with(".") and not rest.starts_with("..") => Change {
        span: Span { ..replaced, end: span.end + 1 },
        text: name,
      }
    (true, false) if sentences.follows_sentence(rest) => Change { span: replaced, text: "{name}." }
    else => Change { span: replaced, text: name }
  }
}

// Replaces a span with a name, and returns where the name is.
pub fn Draft.put_name(edit self, span: Span, name: Str) -> Span {
  claim is_quoted(@text.bytes, result, name.bytes)

  change = name_change(@text, span, name, @text.size)
  @replace(change.span, change.text)
  Span { start: change.span.start, end: change.span.start + name.size }
}

pub fn Draft.mark(edit self, span: Span, decision: Decision) {
  // The new answer takes the place of those on the same words, and no other is lost or made up.
  claim @text == old @text
  claim every mark: Mark {
    @marks.has(mark)
      == (mark == Mark { span, decision } or (old @marks).has(mark) and is_apart(mark.span, span))
  }

  @unmark(span)
  @marks.insert(@marks.partition_point(mark => mark.span.start < span.start), Mark {
    span,
    decision,
  })
}

// Whether the writer has answered for just these words, or a change to the roster is waiting for
// them to. Saying only that they're a name doesn't count.
pub fn Draft.is_up_to_writer(self, span: Span) -> Bool {
  @marks.any(mark => mark.span == span and mark.decision is not :a_name)
}

pub fn Draft.unmark(edit self, span: Span) { @marks.retain(mark => not mark.span.overlaps(span)) }

pub fn Draft.remove_mark(edit self, mark: Mark) { @marks.retain(each => each != mark) }
