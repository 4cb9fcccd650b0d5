// Splits copy into words, and says which of them could be parts of one name.
import text_search
import unicode
import ./draft { Span }
import ./joiners
import ./titles
import ./vocabulary { abbreviated_suffixes, is_everyday, particles, suffixes }

pub data Word {
  span: Span,
  key: Text,
  // True unless it begins in lower case, since some scripts have no capitals.
  is_capitalized: Bool,
  is_everyday: Bool,
  // Whether this word and the one before it could be parts of one name.
  is_joined: Bool,
  // Whether they could be but for a double quotation mark, as in `Robert "Bobby" Diaz`.
  is_joined_by_quote: Bool,
  // The kind of lookalike that alone parts them, if one does, as in "O‘Brien" or "Chen–Diaz".
  lookalike: joiners.Kind?,
  // Whether this is just the stem of a longer word, as "Chen" is of "Chen-led".
  has_ending: Bool = false,
}

pub fn Word.may_be_joined(self) -> Bool { @is_joined or @lookalike is not none }

pub fn Word.is_suffix(self) -> Bool { @is_capitalized and suffixes.has(@key) }

pub fn Word.is_abbreviated_suffix(self) -> Bool { abbreviated_suffixes.has(@key) }

pub fn Word.is_particle(self) -> Bool { not @has_ending and particles.has(@key) }

// Whether this is a capitalized word with a particle on its front, as "al-Rashid" is.
pub fn has_particle(word: Str) -> Bool {
  spelled = joiners.plain(word)
  (front, rest) = spelled.cut('-')
  particles.has(front) and rest?.decode_char(0) is some((first, _)) and unicode.is_upper(first)
}

// What's left of a name without its case, accents, spaces and punctuation.
pub fn key_of(text: Str) -> Text {
  var key = ""
  for c in text_search.fold(text).chars {
    if unicode.is_letter(c) or unicode.is_digit(c) { key.push_char(c) }
  }

  key
}

// A variation selector is a mark too, but belongs to the emoji or the bullet before it.
pub fn is_word_char(c: Char) -> Bool {
  unicode.is_letter(c)
    or unicode.is_digit(c)
    or unicode.category(c) is :nonspacing_mark | :spacing_mark and c is not '\u{fe0e}' | '\u{fe0f}'
}

pub fn has_word_char_at(text: Str, at: Int) -> Bool {
  text.decode_char(at) is some((c, _)) and is_word_char(c)
}

pub fn ends_with_word_char(text: Str) -> Bool {
  not text.is_empty() and trailing_punctuation(text).is_empty()
}

// What comes before the first word.
pub fn leading_punctuation(text: Str) -> Str {
  unicode.split_prefix_where(text, c => not is_word_char(c)).0
}

// What comes after the last word.
pub fn trailing_punctuation(text: Str) -> Str {
  unicode.split_suffix_where(text, c => not is_word_char(c)).1
}

// A hyphen or an apostrophe inside a word is part of it, except in the 's of a possessive.
fn word_end(text: Str, start: Size) -> Size {
  var at = start
  while text.decode_char(at) is some((c, size)) {
    next = at + size
    is_inside = match c {
      '-' | '\u{ad}' | '\u{200c}' | '\u{200d}' => has_word_char_at(text, next)
      '\'' | '’' => has_word_char_at(text, next) and not is_lone_s(text, next)
      else => is_word_char(c)
    }

    if not is_inside { break }
    at = next
  }

  at
}

fn is_lone_s(text: Str, at: Size) -> Bool {
  text.get(at) is some('s' | 'S') and not has_word_char_at(text, at + 1)
}

// Spaces join two words, and so does the period of "J. Smith", "St. John" or "Mr. Kim", and the
// comma of "King, Jr.".
fn joins(previous: Word, gap: Str, key: Str) -> Bool {
  if gap == ", " and suffixes.has(key) { return true }

  is_abbreviation = previous.is_capitalized
    and (previous.key.char_count() == 1 or previous.key == "st" or titles.owns_period(previous))
  spaces = if is_abbreviation { gap.trim_prefix(".") } else { gap }
  not spaces.has('\n') and unicode.trim(spaces).is_empty()
}

fn joins_by_quote(previous: Word, gap: Str, key: Str) -> Bool {
  (before, rest) = unicode.split_prefix_where(gap, c => c is not '"' | '“' | '”')
  rest.decode_char(0) is some((_, size)) and joins(previous, "{before}{rest[size..]}", key)
}

fn lone_lookalike(gap: Str) -> joiners.Kind? {
  (mark, size) = try gap.decode_char(0)
  if size == gap.size { joiners.lookalike_kind(mark) } else { none }
}

// If a nickname in double quotation marks begins at this word, and a name could run on across it,
// returns the word after it.
pub fn past_nickname(text: Str, page_words: [Word], first: Size) -> Size? {
  for at in first..page_words.size {
    previous = page_words[at - 1]
    word = page_words[at]
    if word.is_joined {
      if at == first { break }
      continue
    }

    gap = trailing_punctuation(text[previous.span.start..word.span.start])
      .replace("'", "")
      .replace("’", "")
    has_quote = joins_by_quote(previous, gap, word.key)
    if at == first {
      // In `"Go Maya" and "Chen rules"`, the mark after "Maya" closes a quotation.
      if not has_quote or gap.ends_with(" ") and not gap.starts_with(" ") { break }
    } else if has_quote {
      return at
    } else if not joins(previous, gap, word.key) {
      break
    }
  }

  none
}

pub fn split(text: Str) -> List<Word> {
  var found = List<Word>(), at = 0
  while text.decode_char(at) is some((c, size)) {
    if not is_word_char(c) {
      at += size
      continue
    }

    end = word_end(text, at)
    key = key_of(text[at..end])
    gap = text[(found.last()?.span.end else 0)..at]
    is_joined = found.last() is some(previous) and joins(previous, gap, key)
    is_joined_by_quote = found.last() is some(previous) and joins_by_quote(previous, gap, key)
    found.push(Word {
      span: Span { start: at, end },
      key,
      is_capitalized: not unicode.is_lower(c) and not unicode.is_digit(c),
      is_everyday: is_everyday(text[at..end]),
      is_joined,
      is_joined_by_quote,
      lookalike: if found.is_empty() or is_lone_s(text, at) { none } else { lone_lookalike(gap) },
    })

    at = end
  }

  found
}

// Returns this word with the text as far as `end` in it too.
pub fn Word.extended(self, text: Str, end: Size) -> Word {
  whole = text[@span.start..end]
  Word { ..self, span: Span { ..@span, end }, key: key_of(whole), is_everyday: is_everyday(whole) }
}

// Returns the word as far as each hyphen that has a lower-case word after it, the shortest first.
pub fn stems_of(text: Str, word: Word) -> List<Word> {
  var stems = List<Word>()
  for (offset, mark) in unicode.char_indices(text[word.span.start..word.span.end]) {
    if not joiners.is_hyphen(mark) { continue }
    hyphen = word.span.start + offset
    rest = text[hyphen + mark.utf8_size()..word.span.end]
    (next, _) = unicode.split_prefix_where(rest, c => not joiners.is_hyphen(c))
    is_lower = next.decode_char(0) is some((first, _)) and unicode.is_lower(first)
    if not is_lower or next.char_list().any(c => unicode.is_upper(c)) { continue }

    // "Chen-van Dyke" is one surname.
    if particles.has(next) { continue }

    stem = text[word.span.start..hyphen]
    stems.push(Word {
      ..word,
      span: Span { ..word.span, end: hyphen },
      key: key_of(stem),
      is_everyday: is_everyday(stem),
      has_ending: true,
    })
  }

  stems
}

// A name's words, with each half of a hyphenated one by itself.
pub fn parts_of(name: Str) -> List<Word> { split(joiners.plain(name).replace("-", " ")) }
