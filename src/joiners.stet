// The dashes and apostrophes that may be inside a name.
import unicode

// An en dash isn't a hyphen. It's more often between two names, as in "Chen–Diaz", so it's only
// taken into a word that's a name or close to one, and what follows it there is never an ending.
pub type Kind = hyphen | dash | apostrophe

// A lookalike is what a word processor or a keyboard may put for a hyphen or an apostrophe. Unlike
// the others, it ends a word until the spotter has looked at it.
pub table Joiner      | char: Char | kind: Kind  | is_lookalike: Bool {
  hyphen              | '-'        | :hyphen     | false
  unicode_hyphen      | '\u{2010}' | :hyphen     | true
  non_breaking_hyphen | '\u{2011}' | :hyphen     | true
  en_dash             | '–'        | :dash       | true
  apostrophe          | '\''       | :apostrophe | false
  right_quote         | '’'        | :apostrophe | false
  left_quote          | '‘'        | :apostrophe | true
  acute_accent        | '´'        | :apostrophe | true
}

fn joiner_of(c: Char) -> Joiner? {
  // This is asked of every character of every word, and most are plain letters.
  if c is 'a'..='z' | 'A'..='Z' { return none }
  Joiner.all.first_where(each => each.char == c)
}

pub const hyphens_and_dashes: List<Text> =
  Joiner.all.filter(each => each.kind is not :apostrophe).map(each => "{each.char}")

pub fn is_hyphen(c: Char) -> Bool { joiner_of(c)?.kind == :hyphen }

// What this character may stand for, if it's a lookalike.
pub fn lookalike_kind(c: Char) -> Kind? {
  joiner = try joiner_of(c)
  if joiner.is_lookalike { joiner.kind } else { none }
}

pub fn before_lookalike(word: Str) -> Str {
  unicode.split_prefix_where(word, c => lookalike_kind(c) is none).0
}

// The text with only ASCII's hyphen and apostrophe.
pub fn plain(text: Str) -> Text {
  if text.is_ascii() { return text }

  var written = ""
  for c in text.chars {
    written.push_char(match joiner_of(c)?.kind {
      some(:hyphen | :dash) => '-'
      some(:apostrophe) => '\''
      none => c
    })
  }

  written
}
