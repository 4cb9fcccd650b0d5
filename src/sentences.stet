// Where a sentence begins, and so where a capital says nothing about a word.
import unicode
import ./words { is_word_char, trailing_punctuation }

pub fn starts_sentence(text: Str, at: Size) -> Bool {
  require text.is_boundary(at)

  (before, _) = unicode.split_suffix_where(
    text[..at],
    c => c is ' ' | '"' | '\'' | '“' | '”' | '‘' | '’' | '(' | ')',
  )
  before.is_empty() or before.bytes.last() is some('.' | '!' | '?' | '\n')
}

// Whether any word might have a capital here. The editor only writes one if `starts_sentence`.
pub fn may_start_sentence(text: Str, at: Size) -> Bool {
  require text.is_boundary(at)

  if starts_line(text[..at]) or ends_with_list_label(text[..at]) { return true }

  (stop, rest) = unicode.split_suffix_where(
    trailing_punctuation(text[..at]),
    c => c is not '.' | '!' | '?' | '…' | ':' | ',' | ';' | '&' | '/',
  )
  if stop.ends_with(",") { return opens_quotation(rest) }
  stop.char_list().last() is some('.' | '!' | '?' | '…' | ':')
}

// Whether the next word after this text would be its line's first.
fn starts_line(before: Str) -> Bool {
  gap = trailing_punctuation(before)
  gap.size == before.size or gap.char_list().any(c => c is '\n' | '\u{2028}' | '\u{2029}')
}

// An item may begin with "1)" or "(a)", and a word processor's hollow bullet is pasted as "o".
fn ends_with_list_label(before: Str) -> Bool {
  gap = trailing_punctuation(before)
  (earlier, label) = unicode.split_suffix_where(before.trim_suffix(gap), c => is_word_char(c))
  is_numbering = (label.size == 1 or label.to_u64() is not none) and gap.starts_with(")")
  (is_numbering or label == "o") and starts_line(earlier)
}

// A straight quotation mark closes one if it's against the comma and a space follows it.
fn opens_quotation(after_comma: Str) -> Bool {
  (touching, spaced) = unicode.split_prefix_where(after_comma, c => not c.is_space())
  marks = if spaced.is_empty() { touching } else { spaced }
  marks.char_list().any(c => c is '"' | '\'' | '“' | '‘' | '«' | '„')
}

// Whether a sentence may have ended just before this text. A quotation may close, and another open,
// before the next sentence's capital.
pub fn follows_sentence(rest: Str) -> Bool {
  (_, closed) = unicode.split_prefix_where(rest, c => c is '"' | '\'' | '”' | '’' | ')')
  (spaces, next) = unicode.split_prefix_where(closed, c => c.is_space())
  if next.is_empty() or spaces.has('\n') { return true }

  (_, opened) = unicode.split_prefix_where(next, c => c is '"' | '\'' | '“' | '‘')
  not spaces.is_empty() and opened.decode_char(0) is some((first, _)) and unicode.is_upper(first)
}
