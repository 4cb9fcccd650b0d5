// The titles that make a bare name an adult's, as in "Mr. Kim", or may do.
import unicode
import ./words { Word }

// A title that `can_be_sure` is sure if it's a whole word with a capital. One that
// `can_be_doubtful` is doubtful however else it's written.
table Kind    | keys: Str                             | can_be_sure: Bool       | can_be_doubtful: Bool | is_abbreviation: Bool {
  short       | "mr mrs ms mx dr prof rev"            | true                    | true                  | true
  long        | "coach principal professor superintendent nurse officer" | true | true                  | false
  // "We will miss Chen" has no title.
  also_a_verb | "miss"                                | true                    | false                 | false
  // "Capt." may be a team's, and "Fr." a freshman.
  unclear     | "sgt lt capt fr sra mme supt sen drs" | false                   | true                  | true
}

const kinds: Map<Text, Kind> =
  Map.of_pairs(Kind.all.flat_map(kind => kind.keys.words().map(key => ("{key}", kind))))

// A doubtful title has the place in the text where it begins.
pub type Title = sure | doubtful(start: Size)

// Whether this word is surely a title, so long as it has a capital.
pub fn can_be_sure(word: Word) -> Bool {
  not word.has_ending and kinds.get(word.key)?.can_be_sure == true
}

// Whether a period after this word is the title's own, and can't end a sentence.
pub fn owns_period(word: Word) -> Bool {
  kinds.get(word.key) is some(kind) and kind.can_be_sure and kind.is_abbreviation
}

// This is the quick part of `given_by`, for a caller who only cares about a sure title.
pub fn is_sure(previous: Word, word: Word) -> Bool {
  word.is_joined and previous.is_capitalized and can_be_sure(previous)
}

// Returns the title that the word before this one gives it, if any.
pub fn given_by(text: Str, previous: Word, word: Word) -> Title? {
  if is_sure(previous, word) { return :sure }

  // The last part of "vice-principal" is an ending, which its `Word` leaves out.
  (written, _) = unicode.split_suffix_where(
    text[previous.span.start..word.span.start],
    c => c.is_space() and c != '\n',
  )
  (front, last_part) =
    unicode.split_suffix_where(written.trim_suffix("."), c => words.is_word_char(c))
  kind = try kinds.get(last_part.lower_ascii())
  ends_sentence = written.ends_with(".") and not kind.is_abbreviation
  if kind.can_be_doubtful and not ends_sentence {
    :doubtful(previous.span.start + front.size)
  } else {
    none
  }
}
