// The English words that matter around a name, apart from titles: see titles.stet.
import ./joiners

// Words that are often capitalized next to a name without being part of it.
const everyday_words = word_set("""
  a about after against all along also although among an and another as at back because before
  behind below beside between both but by can captain center class clockwise did do does during
  each even every finally first for freshman freshmen friday from front had has have he her here
  his how however i if in inside is it its junior juniors just last later left like
  meanwhile meet middle monday my near next no not now of on once only or our over photo photos
  pictured president right row saturday second senior seniors she since so sophomore sophomores
  still sunday teammate than thanks that the their them then there these they third this those
  though thursday to today top tuesday under until was we wednesday were what when where whether
  which while who why with without yesterday yet you your
  """)

// Names that are also ordinary words, so that a sentence's capital says nothing about them.
const ordinary_names = word_set("""
  art black brown chase faith grace green hope joy king long mark may park white will young
  """)

pub const particles =
  word_set("al bin da das de del della den der di dos du el ibn la las le los van von")

pub const abbreviated_suffixes = word_set("jr jnr sr snr")
pub const suffixes = abbreviated_suffixes.union(word_set("ii iii iv"))

fn word_set(text: Str) -> Set<Text> { Set.of(text.words().map(word => "{word}")) }

// A contraction such as "I'm" goes by its first part.
pub fn is_everyday(word: Str) -> Bool {
  lower = joiners.plain(word).lower_ascii()
  (stem, ending) = lower.cut('\'')
  ending is none | some("m" | "d" | "ll" | "re" | "ve") and everyday_words.has(stem)
}

pub fn is_ordinary_name(name: Str) -> Bool { ordinary_names.has(name.lower_ascii()) }
