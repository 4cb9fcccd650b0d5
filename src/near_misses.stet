part of spotting

// How many slips still leave a name of this many letters recognizable.
table full_name_limit(letters: Size) -> Size {
  0..=7  => 1
  8..=12 => 2
  else   => 3
}

// Most short words are a slip away from somebody's surname, so a student who isn't on the page gets
// less benefit of the doubt.
table short_name_limit(letters: Size, is_on_page: Bool) -> Size {
  0..=3 | _     => 0
  4..=7 | true  => 1
  _     | true  => 2
  4..=6 | false => 0
  _     | false => 1
}

// `end` is the word after its last, and `core` is an exact name inside it.
data NearMiss { span: Span, end: Size, names: List<Name>, is_full: Bool, core: Span? }

fn NearMiss.is_surname(self) -> Bool { @names.any(name => name.form is :surname) }

// Some quoted words inside a name, which its key leaves out. `end` is the word after their last.
data Nickname { first: Size, end: Size }

// Queries a near miss that begins at this word, and returns the word after it.
fn Spotter.spot_near_miss(edit self, at: Size, exact: Exact?) -> Size? {
  found = try @near_miss_at(at, exact)

  // "Katie" is in the query on "van der Burg", or its answer would leave her behind.
  first = @start_of_name(at)
  if first < at and found.is_surname() { return @query_with_surname(first, found, []) }

  // That goes too if "Katie" is a near miss herself.
  if found.end == at + 1
      and @could_extend_name(at)
      and @misspelled_surname_from(at + 1) is some(surname) {
    return @query_with_surname(at, surname, found.names)
  }

  if found.is_full { @seen.extend(found.names.map(name => name.student)) }

  // A student who isn't on the page yet has to be named in full.
  choices = found.names.map(name => if @seen.has(name.student) {
    name
  } else {
    Name { ..name, form: :full }
  })

  @add_query(found.span, :near_miss, choices, core: found.core)
  found.end
}

fn Spotter.query_with_surname(edit self, first: Size, surname: NearMiss, others: [Name]) -> Size {
  proved require first < @words.size
    and @is_unclaimed(@words[first].span)
    and @is_unclaimed(surname.span)

  span = @words[first].span.joined_to(surname.span)
  @add_query(span, :near_miss, in_full(surname.names) + in_full(others), core: surname.span)
  surname.end
}

// Returns a misspelled surname that's joined to the word before this one, directly or by particles.
fn Spotter.misspelled_surname_from(self, at: Size) -> NearMiss? {
  var start = at
  while @words.get(start) is some(word) and word.is_joined {
    exact = @exact_at(start)
    if @near_miss_at(start, exact) is some(found) {
      return if found.is_surname() { found } else { none }
    }

    if exact is not none or not @is_particle(start) { break }
    start += 1
  }

  none
}

// Returns the longest near miss that begins at this word and goes beyond the exact name there.
fn Spotter.near_miss_at(self, at: Size, exact: Exact?) -> NearMiss? {
  claim if result is some(found) { @is_unclaimed(found.span) }

  is_settled = exact is some(name) and @decision_on(at, name.span) is not none
  if is_settled or @is_left_alone(at) or not @is_unclaimed(@words[at].span) { return none }

  farthest = @end_of_run(at)
  nickname = @nickname_at(farthest)
  last_end = nickname.map(each => @end_of_run(each.end)) else @end_of_quoted(farthest) else farthest
  may_be_short = not @words[at].is_everyday and @title_before(at) is not some(:sure)
  for end in reverse (exact?.end else at) + 1..last_end + 1 {
    // A name that a change to the roster has left open stays one query.
    if @marks[at] is some(mark) and end < @marks.size and @marks[end] == mark { break }

    var choices = if end > farthest {
      @near_quoted_names(at, end, nickname)
    } else {
      @near_full_names(at, end)
    }

    is_full = not choices.is_empty()
    if not is_full and may_be_short and end <= farthest { choices = @near_short_names(at, end) }
    if choices.is_empty() or @cuts_full_name(at, end) { continue }

    span = Span { start: @words[at].span.start, end: @words[end - 1].span.end }
    core = @core_of(at, end, span)

    // "van Berg" is one slip from Dan Berg, but in "Maria van Berg" it's the end of a stranger's
    // name.
    is_small_particle = @is_particle(at) and not @words[at].is_capitalized
    if is_full and is_small_particle and core is not none and @start_of_name(at) < at { continue }
    return NearMiss { span, end, names: choices, is_full, core }
  }

  none
}

// Returns the word after those that could be in one name with this one.
fn Spotter.end_of_run(self, at: Size) -> Size {
  // A stray space or a middle initial makes one word more than the name has.
  var end = at + 1
  while end <= at + @index.max_parts and @runs_on_to(end) and not @is_left_alone(end) { end += 1 }

  end
}

// If a few words in quotation marks begin here, returns the end of the run that follows them.
fn Spotter.end_of_quoted(self, at: Size) -> Size? {
  if not @is_past_quote(at) { return none }
  after = @end_of_run(at)
  if @is_past_quote(after) { @end_of_run(after) } else { none }
}

fn Spotter.is_past_quote(self, at: Size) -> Bool {
  @words.get(at) is some(word) and word.is_joined_by_quote and not @is_left_alone(at)
}

fn Spotter.nickname_at(self, first: Size) -> Nickname? {
  end = try words.past_nickname(@text, @words, first)
  if @is_left_alone(end) { none } else { Nickname { first, end } }
}

fn Spotter.near_quoted_names(self, at: Size, end: Size, nickname: Nickname?) -> List<Name> {
  var matches = List<Match>()
  if @words[at + 1..end].count(word => word.is_joined_by_quote) == 2 {
    matches.append(@near_among(@index.quoted_names, at, end))
  }

  // `Robert "Tank" Diaz` is a near miss of any Robert Diaz, whatever he prefers.
  if nickname is some(quoted) and end > quoted.end {
    matches.append(@near_among(@index.full_names, at, end, nickname))
  }

  is_straight = @text[@words[at].span.end..@words[end - 1].span.start].has('"')
  matches.map(found => Name { ..found.name, form: if is_straight { :straight } else { :curly } })
}

fn Spotter.near_full_names(self, at: Size, end: Size) -> List<Name> {
  if end == at + 1 and not @words[at].is_capitalized { return [] }
  @near_among(@index.full_names, at, end).map(found => found.name)
}

fn Spotter.near_among(
  self,
  full_names: Lexicon,
  at: Size,
  end: Size,
  nickname: Nickname? = none,
) -> List<Match> {
  key = @key_of(at, end, nickname)
  allowed = @slips_allowed(at, end, key)

  // A name with a long surname needs no capitals to be recognized.
  may_have_more = end > at + 1 and @may_be_in_name(at) and @may_be_in_name(end - 1)
  limit = if may_have_more { full_name_limit(key.char_count()) } else { allowed }
  full_names.near(key, limit).filter(
    found => @needs_every_word(at, end, found, nickname)
      and (found.distance <= allowed
        or @index.long_keys.has(found.key) and not @has_stray_word(at, end, found, nickname))
  )
}

fn Spotter.may_be_in_name(self, at: Size) -> Bool {
  not @words[at].is_everyday or @index.everyday_words.has(@words[at].key)
}

// "said Kowalski" is two slips from Sam Kowalski, and "Maria Garcia lost" is three from Maria
// Garcia Lopez, but an answer would delete a word. So where the rest is a name without it, the
// first or the last word gets only one slip in three letters.
fn Spotter.has_stray_word(self, at: Size, end: Size, found: Match, nickname: Nickname?) -> Bool {
  ends_with_name = nickname is none
    and not @words[at].is_capitalized
    and (end > at + 2 or @words[end - 1].is_capitalized)
  back = @key_of(at + 1, end, nickname).char_list()
  in_first = found.distance - typos.distance_to_start(back.reversed(), found.key.reversed())
  if ends_with_name and 3 * in_first > @words[at].key.char_count() { return true }

  front = @key_of(at, end - 1, nickname)
  begins_with_name = end > at + 2 and not @index.full_names.near(front, 1).is_empty()
  in_last = found.distance - typos.distance_to_start(front.char_list(), found.key)
  begins_with_name and 3 * in_last > @words[end - 1].key.char_count()
}

// "Maya then" is one slip from Maya Chen, so the less words look like a name, the closer they must
// be.
fn Spotter.slips_allowed(self, at: Size, end: Size, key: Str) -> Size {
  if end == at + 1 {
    return if @capitals_in(at) >= 2 { 1 } else { 0 }
  }

  first = @words[at]
  last = @words[end - 1]
  match (first.is_capitalized, last.is_capitalized) {
    (true, true) => full_name_limit(key.char_count())
    (true, false) if not last.is_everyday => 1
    (false, true) if not first.is_everyday => 1
    else => 0
  }
}

fn Spotter.near_short_names(self, at: Size, end: Size) -> List<Name> {
  is_capitalized = @words[end - 1].is_capitalized
  if end == at + 1 and not is_capitalized and not @is_pasted_surname(at) { return [] }

  // With a short name after it, this word is the first of a stranger's.
  if @words.get(end) is some(next) and next.is_joined {
    for later in end..=(@past_particles(end) else end) {
      if @exact_at(later) is some(name) and is_short(later, name) { return [] }
    }
  }

  key = @key_of(at, end)
  letters = key.char_count()
  limit = short_name_limit(letters + 1, true)
  matches = if end == at + 1 {
    @index.short_names.near(key, limit)
  } else if is_capitalized or @capitals_in(end - 1) > 0 {
    @index.short_names.near(key, 0) + @index.compound_names.near(key, limit)
  } else {
    @index.compound_names.near(key, 0)
  }

  var on_page = List<Name>(), others = List<Name>()
  for found in matches {
    if @words[end - 1].has_ending and found.name.form is not :surname { continue }
    is_on_page = @seen.has(found.name.student)
    if found.distance > short_name_limit(max(letters, found.key.size), is_on_page) { continue }
    if not @needs_every_word(at, end, found) { continue }
    if is_on_page { on_page.push(found.name) } else { others.push(found.name) }
  }

  on_page + others
}

// "d‘Arcy" begins in lower case, but is no ordinary word.
fn Spotter.is_pasted_surname(self, at: Size) -> Bool {
  spelled = @text[@words[at].span.start..@words[at].span.end]
  not spelled.is_ascii() and @capitals_in(at) > 0 and joiners.plain(spelled) != spelled
}

// "A Maya Chen" is one slip from Maya Chen, but correcting it would delete a word.
fn Spotter.needs_every_word(
  self,
  at: Size,
  end: Size,
  found: Match,
  nickname: Nickname? = none,
) -> Bool {
  if end == at + 1 { return true }
  if typos.distance(@key_of(at, end - 1, nickname).char_list(), found.key) <= found.distance {
    return false
  }

  without_first = typos.distance(@key_of(at + 1, end, nickname).char_list(), found.key)

  // A wrong first initial, as in "A.J." for "T.J.", is part of the name too.
  gap = @text[@words[at].span.end..@words[at + 1].span.start]
  if gap == "." and @key_of(at, at + 2).char_count() == 2 { return without_first >= found.distance }

  first = @words[at].key.char_list()
  if @words[at].is_everyday and found.key.first_items(first.size) != first { return false }
  without_first > found.distance
}

fn Spotter.cuts_full_name(self, at: Size, end: Size) -> Bool {
  for inner in at + 1..end {
    if @exact_at(inner) is some(name) and name.is_full() and name.end > end { return true }
  }

  false
}

// Returns the longest exact name among these words.
fn Spotter.core_of(self, at: Size, end: Size, span: Span) -> Span? {
  var inside = List<Span>()
  for inner in at..end {
    if @exact_at(inner) is some(name) and span.covers(name.span) { inside.push(name.span) }
  }

  inside.max_by(each => each.end - each.start)
}

fn Spotter.key_of(self, at: Size, end: Size, nickname: Nickname? = none) -> Text {
  var key = ""
  for inner in at..end {
    if nickname is some(quoted) and quoted.first <= inner < quoted.end { continue }
    key.add(@words[inner].key)
  }

  key
}

fn Spotter.capitals_in(self, at: Size) -> Int {
  span = @words[at].span
  @text[span.start..span.end].char_list().count(c => unicode.is_upper(c))
}

fn Spotter.is_left_alone(self, at: Size) -> Bool { @marks[at]?.decision == :not_a_student }
