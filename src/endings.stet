part of spotting

// Takes the words' endings off, so that "Chen-led" is read as "Chen". A word keeps as much of
// itself as a name on the roster needs, as "Min-jun" does.
fn Spotter.drop_endings(edit self, marks: [Mark]) {
  for at in 0..@words.size {
    stems = words.stems_of(@text, @words[at])
    for stem in reverse stems {
      // A name that a change to the roster has left open is still read as it was.
      if answer_up_to(marks, @words[at]) is some(:maybe(_)) { break }
      is_open = stems.any(each => answer_up_to(marks, each) is some(:maybe(_)))
      is_chosen = answer_up_to(marks, stem) is some(:student(_))
      if not is_open and @needs_ending(at, stem, is_chosen) { break }
      @words[at] = stem
    }
  }
}

// The answer on the words that end with this one.
fn answer_up_to(marks: [Mark], word: Word) -> Decision? {
  marks.first_where(mark => mark.span.end == word.span.end)?.decision
}

// Whether this word is in a name or a near miss, by itself or with the words around it, and is
// closer to that name than its stem would be. A name that the writer chose is no near miss.
fn Spotter.needs_ending(self, at: Size, stem: Word, is_chosen: Bool) -> Bool {
  spelled = joiners.plain(@text[@words[at].span.start..@words[at].span.end])
  if @index.hyphenated_words.has(spelled) { return true }

  ending_letters = @words[at].key.char_count() - stem.key.char_count()
  for start in max(at + 1 - @index.max_parts, 0)..=at {
    for end in at + 1..=min(start + @index.max_parts, @words.size) {
      if not @words[start + 1..end].all(word => word.is_joined) { break }
      without = "{@key_of(start, at)}{stem.key}{@key_of(at + 1, end)}"

      // "Maria Garcia-led" is hardly a try at Maria Garcia Lopez.
      follows_full_name =
        start < at and end == at + 1 and not @index.full_names.near(without, 0).is_empty()
      for found in @close_names_read_whole(start, end) {
        is_close = @is_close_with_ending(found, ending_letters)
        if is_chosen and found.distance > 0 or follows_full_name and not is_close { continue }
        if found.distance < typos.distance(without.char_list(), found.key) { return true }
      }
    }
  }

  false
}

// Whether a capitalized word follows this name's ending, as in "Min-ho Lee" or "Chen-led Tigers".
fn Spotter.runs_on_past_ending(self, name: Exact) -> Bool {
  var next = name.end
  if not @words[next - 1].has_ending {
    // An en dash, or the period in "King Jr.-led", makes the ending a word of its own.
    ending = @words.get(next) else return false
    if joiners.plain(@text[name.span.end..ending.span.start]) != "-" { return false }
    if ending.is_capitalized or ending.is_everyday or @exact_at(next) is not none { return false }
    next += 1
  }

  if not (@words.get(next) is some(word) and word.is_joined) { return false }
  @is_capitalized_as_name(next) or @past_particles(next) is not none
}

// Whether this is the "Lee" of "Min-ho Lee", after a "Min" that's in doubt or isn't a student.
fn Spotter.follows_doubtful_stem(self, at: Size) -> Bool {
  @words[at].is_joined
    and @words[at - 1].has_ending
    and @sightings.last() is some(stem)
    and stem.span.end == @words[at - 1].span.end
    and (stem.doubt is not none or stem.kind is not :spelled(none | some(:student(_))))
}
