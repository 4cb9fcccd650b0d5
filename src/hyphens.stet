part of spotting

// Takes the words' endings off, so that "Chen-led" is read as "Chen". A word keeps as much of
// itself as a name on the roster needs, as "Min-jun" does.
fn Spotter.drop_endings(edit self, marks: [Mark]) {
  for at in 0..@words.size {
    stems = words.stems_of(@text, @words[at])
    for stem in reverse stems {
      // A name that a change to the roster has left open is still read as it was.
      if answer_up_to(marks, @words[at]) is some(:maybe(_)) { break }
      is_open = stems.any(each => answer_up_to(marks, each) is some(:maybe(_)))
      is_chosen = answer_up_to(marks, stem) is some(:student(_))
      if not is_open and @needs_ending(at, stem, is_chosen) { break }
      @words[at] = stem
    }
  }
}

// The answer on the words that end with this one.
fn answer_up_to(marks: [Mark], word: Word) -> Decision? {
  marks.first_where(mark => mark.span.end == word.span.end)?.decision
}

// Whether this word is in a name or a near miss, by itself or with the words around it, and is
// closer to that name than its stem would be. A name that the writer chose is no near miss.
fn Spotter.needs_ending(self, at: Size, stem: Word, is_chosen: Bool) -> Bool {
  spelled = words.plain(@text[@words[at].span.start..@words[at].span.end])
  if @index.hyphenated_words.has(spelled) { return true }

  ending_letters = @words[at].key.char_count() - stem.key.char_count()
  for start in max(at + 1 - @index.max_parts, 0)..=at {
    for end in at + 1..=min(start + @index.max_parts, @words.size) {
      if not @words[start + 1..end].all(word => word.is_joined) { break }
      without = "{@key_of(start, at)}{stem.key}{@key_of(at + 1, end)}"

      // "Maria Garcia-led" is hardly a try at Maria Garcia Lopez.
      follows_full_name =
        start < at and end == at + 1 and not @index.full_names.near(without, 0).is_empty()
      for found in @names_like(start, end) {
        is_close = found.distance <= 1
          or @index.long_keys.has(found.key) and 2 * found.distance < ending_letters
        if is_chosen and found.distance > 0 or follows_full_name and not is_close { continue }
        if found.distance < typos.distance(without.char_list(), found.key) { return true }
      }
    }
  }

  false
}

// Only a name of several parts counts if it's misspelled, or "Green-led" would be a Greenlee.
fn Spotter.names_like(self, at: Size, end: Size) -> List<Match> {
  key = @key_of(at, end)
  same = @index.full_names.near(key, 0) + @index.short_names.near(key, 0)
  full_names = @near_among(@index.full_names, at, end)
  if not @words[at..end].any(word => word.is_capitalized) { return same + full_names }

  letters = key.char_count()
  compounds = @index.compound_names.near(key, short_name_limit(letters + 1, true)).filter(
    found => found.distance <= short_name_limit(max(letters, found.key.size), true)
      and @needs_every_word(at, end, found)
  )
  same + compounds + full_names
}
