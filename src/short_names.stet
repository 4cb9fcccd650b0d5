part of spotting

// A short name that's spelled right may still be an adult's, an everyday word or a stranger's.

// A student's only name counts as short, since it may just as well be part of someone else's.
fn is_short(at: Size, name: Exact) -> Bool { not name.is_full() or name.end == at + 1 }

fn Spotter.spot_short_name(edit self, at: Size, name: Exact) -> Size {
  proved require @is_unclaimed(name.span)
  proved require at < @words.size and name.span.start <= @words[at].span.start

  // These words were a student's until the roster changed, so they're asked about wherever they
  // are.
  if @decision_on(at, name.span) is some(decision) {
    @add(name.span, :spelled(decision))
    return name.end
  }

  if @follows_sure_title(at) { return @end_of_adults_name(at, name.end) }
  if @is_everyday_opening(at, name) { return @spot_everyday_word(name) }

  whole = @whole_name_around(at, name)
  if whole.first < at and @follows_sure_title(whole.first) {
    return @end_of_adults_name(at, whole.end)
  }

  if whole.first == at and whole.end == name.end {
    @add(name.span, :spelled(none), doubt: @doubt_about(at, name))
  } else {
    @query_stranger(name, whole)
  }

  whole.end
}

// An adult's name is passed over, but not words in it that a change to the roster has left open.
fn Spotter.end_of_adults_name(self, at: Size, end: Size) -> Size {
  for inner in at + 1..end {
    if @marks[inner] is not none { return inner }
  }

  end
}

// Whether this name is an everyday word that may begin a sentence, as "He" or "So" does.
fn Spotter.is_everyday_opening(self, at: Size, name: Exact) -> Bool {
  name.end == at + 1
    and @words[at].is_everyday
    and sentences.may_start_sentence(@text, name.span.start)
}

// Such a word is only worth a question if a student of that name is on the page.
fn Spotter.spot_everyday_word(edit self, name: Exact) -> Size {
  proved require @is_unclaimed(name.span)

  likely = name.names.filter(each => @seen.has(each.student))
  if not likely.is_empty() { @add_query(name.span, :everyday, in_full(likely)) }
  name.end
}

// A short name with the words that may belong to it. `end` is the word after the last, `names` has
// whom any of them may mean, and `core` is the part that's likeliest to be a student's.
data WholeName { first: Size, end: Size, names: List<Name>, core: Span }

// "Pat Kim" and "Ana del Rio" aren't the Kim and the Ana who were named above.
fn Spotter.whole_name_around(self, at: Size, name: Exact) -> WholeName {
  claim result.first == at or result.first < at and @is_unclaimed(@words[result.first].span)

  first = @start_of_name(at)
  var end = name.end, names = name.names, core = name.span
  while @runs_on_to(end) and (@could_extend_name(end) or @is_particle(end)) {
    if @misspelled_surname_from(end) is some(surname) {
      names.extend(surname.names)
      (core, end) = (surname.span, surname.end)
      break
    }

    if not @could_extend_name(end) and @past_particles(end) is none { break }
    other = @exact_at(end) else {
      end += 1
      if @past_particles(end - 1) is none { break }
      continue
    }

    if not is_short(end, other) { break }
    names.extend(other.names)
    end = other.end
  }

  WholeName { first, end, names, core }
}

fn Spotter.query_stranger(edit self, name: Exact, whole: WholeName) {
  proved require @is_unclaimed(name.span)
  proved require whole.first < @words.size and @is_unclaimed(@words[whole.first].span)

  span = Span {
    start: min(@words[whole.first].span.start, name.span.start),
    end: max(@words[whole.end - 1].span.end, name.span.end),
  }

  likeliest_first =
    whole.names.sorted_by(each => (not @seen.has(each.student), each.form is not :surname))
  @add_query(span, :stranger, in_full(likeliest_first), whole.core)
}

fn Spotter.doubt_about(self, at: Size, name: Exact) -> Doubt? {
  if @title_before(at) is some(:doubtful(_)) { return :after_title }
  if @runs_on_past_ending(name) or @follows_doubtful_stem(at) { return :by_ending }
  if @may_be_word(name.span) { :everyday } else { none }
}

fn Spotter.may_be_word(self, span: Span) -> Bool {
  vocabulary.is_ordinary_name(@text[span.start..span.end])
    and sentences.may_start_sentence(@text, span.start)
    and not @known_names.has(span)
}
