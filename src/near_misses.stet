part of spotting

// Finds which words to query as a near miss. closeness.stet says what they're close to.

// `end` is the word after its last, and `core` is an exact name inside it.
data NearMiss { span: Span, end: Size, names: List<Name>, is_full: Bool, core: Span? }

fn NearMiss.is_surname(self) -> Bool { @names.any(name => name.form is :surname) }

// Queries a near miss that begins at this word, and returns the word after it.
fn Spotter.spot_near_miss(edit self, at: Size, exact: Exact?) -> Size? {
  found = try @near_miss_at(at, exact)

  // "Katie" is in the query on "van der Burg", or its answer would leave her behind.
  first = @start_of_name(at)
  if first < at and found.is_surname() { return @query_with_surname(first, found, []) }

  // That goes too if "Katie" is a near miss herself.
  if found.end == at + 1
      and @could_extend_name(at)
      and @misspelled_surname_from(at + 1) is some(surname) {
    return @query_with_surname(at, surname, found.names)
  }

  if found.is_full { @seen.extend(found.names.map(name => name.student)) }

  // A student who isn't on the page yet has to be named in full.
  choices = found.names.map(name => if @seen.has(name.student) {
    name
  } else {
    Name { ..name, form: :full }
  })

  @add_query(found.span, :near_miss, choices, core: found.core)
  found.end
}

fn Spotter.query_with_surname(edit self, first: Size, surname: NearMiss, others: [Name]) -> Size {
  proved require first < @words.size
    and @is_unclaimed(@words[first].span)
    and @is_unclaimed(surname.span)

  span = @words[first].span.joined_to(surname.span)
  @add_query(span, :near_miss, in_full(surname.names) + in_full(others), core: surname.span)
  surname.end
}

// Returns a misspelled surname that's joined to the word before this one, directly or by particles.
fn Spotter.misspelled_surname_from(self, at: Size) -> NearMiss? {
  var start = at
  while @words.get(start) is some(word) and word.is_joined {
    exact = @exact_at(start)
    if @near_miss_at(start, exact) is some(found) {
      return if found.is_surname() { found } else { none }
    }

    if exact is not none or not @is_particle(start) { break }
    start += 1
  }

  none
}

// Returns the longest near miss that begins at this word and goes beyond the exact name there.
fn Spotter.near_miss_at(self, at: Size, exact: Exact?) -> NearMiss? {
  claim if result is some(found) { @is_unclaimed(found.span) }

  is_settled = exact is some(name) and @decision_on(at, name.span) is not none
  if is_settled or @is_left_alone(at) or not @is_unclaimed(@words[at].span) { return none }

  farthest = @end_of_run(at)
  nickname = @nickname_at(farthest)
  last_end = nickname.map(each => @end_of_run(each.end)) else @end_of_quoted(farthest) else farthest
  for end in reverse (exact?.end else at) + 1..last_end + 1 {
    // A name that a change to the roster has left open stays one query.
    if @marks[at] is some(mark) and end < @marks.size and @marks[end] == mark { break }

    var choices = if end > farthest {
      @near_quoted_names(at, end, nickname)
    } else {
      @near_full_names(at, end)
    }

    is_full = not choices.is_empty()
    if not is_full and end <= farthest { choices = @near_short_names(at, end) }
    if choices.is_empty() or @cuts_full_name(at, end) { continue }

    span = Span { start: @words[at].span.start, end: @words[end - 1].span.end }
    core = @core_of(at, end, span)

    // "van Berg" is one slip from Dan Berg, but in "Maria van Berg" it's the end of a stranger's
    // name.
    is_small_particle = @is_particle(at) and not @words[at].is_capitalized
    if is_full and is_small_particle and core is not none and @start_of_name(at) < at { continue }
    return NearMiss { span, end, names: choices, is_full, core }
  }

  none
}

// Returns the word after those that could be in one name with this one.
fn Spotter.end_of_run(self, at: Size) -> Size {
  // A stray space or a middle initial makes one word more than the name has.
  var end = at + 1
  while end <= at + @index.max_parts and @runs_on_to(end) and not @is_left_alone(end) { end += 1 }

  end
}

// If a few words in quotation marks begin here, returns the end of the run that follows them.
fn Spotter.end_of_quoted(self, at: Size) -> Size? {
  if not @is_past_quote(at) { return none }
  after = @end_of_run(at)
  if @is_past_quote(after) { @end_of_run(after) } else { none }
}

fn Spotter.is_past_quote(self, at: Size) -> Bool {
  @words.get(at) is some(word) and word.is_joined_by_quote and not @is_left_alone(at)
}

fn Spotter.nickname_at(self, first: Size) -> Nickname? {
  end = try words.past_nickname(@text, @words, first)
  if @is_left_alone(end) { none } else { Nickname { first, end } }
}

fn Spotter.near_quoted_names(self, at: Size, end: Size, nickname: Nickname?) -> List<Name> {
  var matches = List<Match>()
  if @words[at + 1..end].count(word => word.is_joined_by_quote) == 2 {
    matches.append(@close_full_names(@index.quoted_names, at, end))
  }

  // `Robert "Tank" Diaz` is a near miss of any Robert Diaz, whatever he prefers.
  if nickname is some(quoted) and end > quoted.end {
    matches.append(@close_full_names(@index.full_names, at, end, nickname))
  }

  is_straight = @text[@words[at].span.end..@words[end - 1].span.start].has('"')
  matches.map(found => Name { ..found.name, form: if is_straight { :straight } else { :curly } })
}

fn Spotter.near_full_names(self, at: Size, end: Size) -> List<Name> {
  if end == at + 1 and not @words[at].is_capitalized { return [] }
  @close_full_names(@index.full_names, at, end).map(found => found.name)
}

fn Spotter.near_short_names(self, at: Size, end: Size) -> List<Name> {
  if end == at + 1 and not @words[at].is_capitalized and not @is_pasted_surname(at) { return [] }
  if @words[at].is_everyday or @follows_sure_title(at) { return [] }

  // With a short name after it, this word is the first of a stranger's.
  if @words.get(end) is some(next) and next.is_joined {
    for later in end..=(@past_particles(end) else end) {
      if @exact_at(later) is some(name) and is_short(later, name) { return [] }
    }
  }

  // Only a surname takes an ending. The students who are on the page come first.
  @close_short_names(at, end)
    .map(found => found.name)
    .filter(name => name.form is :surname or not @words[end - 1].has_ending)
    .sorted_by(name => not @seen.has(name.student))
}

// "d‘Arcy" begins in lower case, but is no ordinary word.
fn Spotter.is_pasted_surname(self, at: Size) -> Bool {
  spelled = @text[@words[at].span.start..@words[at].span.end]
  not spelled.is_ascii() and @capitals_in(at) > 0 and joiners.plain(spelled) != spelled
}

fn Spotter.cuts_full_name(self, at: Size, end: Size) -> Bool {
  for inner in at + 1..end {
    if @exact_at(inner) is some(name) and name.is_full() and name.end > end { return true }
  }

  false
}

// Returns the longest exact name among these words.
fn Spotter.core_of(self, at: Size, end: Size, span: Span) -> Span? {
  var inside = List<Span>()
  for inner in at..end {
    if @exact_at(inner) is some(name) and span.covers(name.span) { inside.push(name.span) }
  }

  inside.max_by(each => each.end - each.start)
}

fn Spotter.is_left_alone(self, at: Size) -> Bool { @marks[at]?.decision == :not_a_student }
