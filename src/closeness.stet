part of spotting

// What counts as close to a name. The other parts choose which words to ask about.

// How many slips still leave a name of this many letters recognizable.
table full_name_limit(letters: Size) -> Size {
  0..=7  => 1
  8..=12 => 2
  else   => 3
}

// Most short words are a slip away from somebody's surname, so a student who isn't on the page gets
// less benefit of the doubt.
table short_name_limit(letters: Size, is_on_page: Bool) -> Size {
  0..=3 | _     => 0
  4..=7 | true  => 1
  _     | true  => 2
  4..=6 | false => 0
  _     | false => 1
}

// Some quoted words inside a name, which its key leaves out. `end` is the word after their last.
data Nickname { first: Size, end: Size }

// Returns the full names in this lexicon that these words are close to. The search allows for a
// long surname, since it can't know beforehand whose name it will find.
fn Spotter.close_full_names(
  self,
  names: Lexicon,
  at: Size,
  end: Size,
  nickname: Nickname? = none,
) -> List<Match> {
  key = @key_of(at, end, nickname)
  names.near(key, @full_name_slips(at, end, key, has_long_surname: true)).filter(
    found => @needs_every_word(at, end, found, nickname)
      and found.distance
        <= @full_name_slips(at, end, key, @counts_as_long(at, end, found, nickname))
  )
}

// "Maya then" is one slip from Maya Chen, so the less words look like a name, the closer they must
// be. But a name with a long surname needs no capitals to be recognized.
fn Spotter.full_name_slips(self, at: Size, end: Size, key: Str, has_long_surname: Bool) -> Size {
  if end == at + 1 {
    return if @capitals_in(at) >= 2 { 1 } else { 0 }
  }

  first = @words[at]
  last = @words[end - 1]
  is_recognizable = first.is_capitalized and last.is_capitalized
    or has_long_surname and @may_be_in_name(first) and @may_be_in_name(last)
  if is_recognizable { return full_name_limit(key.char_count()) }

  is_half_capitalized =
    first.is_capitalized and not last.is_everyday or last.is_capitalized and not first.is_everyday
  if is_half_capitalized { 1 } else { 0 }
}

fn Spotter.may_be_in_name(self, word: Word) -> Bool {
  not word.is_everyday or @index.everyday_words.has(word.key)
}

// "said Kowalski" is two slips from Sam Kowalski, and "Maria Garcia lost" is three from Maria
// Garcia Lopez, but an answer would delete a word. So where the rest is a name without it, a long
// surname counts only if the first or the last word has at most one slip in three letters.
fn Spotter.counts_as_long(self, at: Size, end: Size, found: Match, nickname: Nickname?) -> Bool {
  @index.long_keys.has(found.key)
    and not @has_stray_first_word(at, end, found, nickname)
    and not @has_stray_last_word(at, end, found, nickname)
}

fn Spotter.has_stray_first_word(
  self,
  at: Size,
  end: Size,
  found: Match,
  nickname: Nickname?,
) -> Bool {
  ends_with_name = nickname is none
    and not @words[at].is_capitalized
    and (end > at + 2 or @words[end - 1].is_capitalized)
  if not ends_with_name or @can_bear(at, found.distance) { return false }

  back = @key_of(at + 1, end, nickname).char_list()
  slips = found.distance - typos.distance_to_start(back.reversed(), found.key.reversed())
  not @can_bear(at, slips)
}

fn Spotter.has_stray_last_word(
  self,
  at: Size,
  end: Size,
  found: Match,
  nickname: Nickname?,
) -> Bool {
  if end <= at + 2 or @can_bear(end - 1, found.distance) { return false }

  front = @key_of(at, end - 1, nickname)
  slips = found.distance - typos.distance_to_start(front.char_list(), found.key)
  not @can_bear(end - 1, slips) and not @index.full_names.near(front, 1).is_empty()
}

fn Spotter.can_bear(self, at: Size, slips: Int) -> Bool { 3 * slips <= @words[at].key.char_count() }

// Whether an ending of this many letters, after a full name, may be the rest of this longer name.
fn Spotter.is_close_with_ending(self, found: Match, ending_letters: Int) -> Bool {
  found.distance <= 1 or @index.long_keys.has(found.key) and 2 * found.distance < ending_letters
}

// Returns the short names that these words are close to. Several words get slips only from a name
// of several parts, and only if the last has a capital.
fn Spotter.close_short_names(self, at: Size, end: Size) -> List<Match> {
  key = @key_of(at, end)
  matches = if end == at + 1 {
    within_short_limit(@index.short_names, key, id => @seen.has(id))
  } else if @words[end - 1].is_capitalized or @capitals_in(end - 1) > 0 {
    @index.short_names.near(key, 0)
      + within_short_limit(@index.compound_names, key, id => @seen.has(id))
  } else {
    @index.compound_names.near(key, 0)
  }

  matches.filter(found => @needs_every_word(at, end, found))
}

// Dropping a letter mustn't cost a name its slips, so against a longer name the key counts as one
// letter longer. That's how "Chn" gets the one slip of Chen.
fn within_short_limit(names: Lexicon, key: Str, is_on_page: fn(Id) -> Bool) -> List<Match> {
  letters = key.char_count()
  names.near(key, short_name_limit(letters + 1, true)).filter(found => {
    counted = if found.key.size > letters { letters + 1 } else { letters }
    found.distance <= short_name_limit(counted, is_on_page(found.name.student))
  })
}

// The next two are for deciding where a word with a hyphen or a dash ends. That comes before any
// name is found, so they take every student to be on the page.

// Returns the names that these words are close to, if their endings and dashes are part of them.
// Only a name of several parts counts if it's misspelled, or "Green-led" would be a Greenlee.
fn Spotter.close_names_read_whole(self, at: Size, end: Size) -> List<Match> {
  key = @key_of(at, end)
  same = @index.full_names.near(key, 0) + @index.short_names.near(key, 0)
  full_names = @close_full_names(@index.full_names, at, end)
  if not @words[at..end].any(word => word.is_capitalized) { return same + full_names }

  compounds = within_short_limit(@index.compound_names, key, _ => true)
    .filter(found => @needs_every_word(at, end, found))
  same + compounds + full_names
}

// Whether the words on one side of a dash could be a name by themselves, even one of a single part.
// They get no letter added, since the halves of a stranger's "Sun‑Hee" are each a slip away from
// many names of four letters.
fn Spotter.is_close_to_any_name(self, at: Size, end: Size) -> Bool {
  key = @key_of(at, end)
  not @index.short_names.near(key, short_name_limit(key.char_count(), true)).is_empty()
    or not @close_names_read_whole(at, end).is_empty()
}

// "A Maya Chen" is one slip from Maya Chen, but correcting it would delete a word.
fn Spotter.needs_every_word(
  self,
  at: Size,
  end: Size,
  found: Match,
  nickname: Nickname? = none,
) -> Bool {
  if end == at + 1 { return true }
  if typos.distance(@key_of(at, end - 1, nickname).char_list(), found.key) <= found.distance {
    return false
  }

  without_first = typos.distance(@key_of(at + 1, end, nickname).char_list(), found.key)

  // A wrong first initial, as in "A.J." for "T.J.", is part of the name too.
  gap = @text[@words[at].span.end..@words[at + 1].span.start]
  if gap == "." and @key_of(at, at + 2).char_count() == 2 { return without_first >= found.distance }

  first = @words[at].key.char_list()
  if @words[at].is_everyday and found.key.first_items(first.size) != first { return false }
  without_first > found.distance
}

fn Spotter.key_of(self, at: Size, end: Size, nickname: Nickname? = none) -> Text {
  var key = ""
  for inner in at..end {
    if nickname is some(quoted) and quoted.first <= inner < quoted.end { continue }
    key.add(@words[inner].key)
  }

  key
}

fn Spotter.capitals_in(self, at: Size) -> Int {
  span = @words[at].span
  @text[span.start..span.end].char_list().count(c => unicode.is_upper(c))
}
