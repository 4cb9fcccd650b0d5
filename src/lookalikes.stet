part of spotting

// The names that are spelled right on each side of a dash or an apostrophe.
data Sides { before: Exact?, after: Exact? }

fn Sides.are_both_names(self) -> Bool { @before is not none and @after is not none }

// Whether one is a full name that begins before the byte `start`, or goes on to the word `end`.
fn Sides.has_full_name_outside(self, start: Size, end: Size) -> Bool {
  @before is some(name) and name.is_full() and name.span.start < start
    or @after is some(name) and name.is_full() and end < name.end
}

// Whether they may be parts of this full name. "Alex Li–Chen" is no try at Alex Chen, and no name
// has a hyphen between its first name and its surname.
fn Sides.may_make(self, found: Match) -> Bool {
  (some(before), some(after)) = (@before, @after) else return true
  if before.is_full() or after.is_full() { return found.distance == 0 }
  not before.names.any(name => name.student == found.name.student and name.form is :given | :first)
}

// Makes one word of "Mary‑Kate" or "O‘Brien", but leaves "Chen–Diaz" as two.
fn Spotter.join_lookalikes(edit self, marks: [Mark]) {
  var whole = List<Word>()
  for at, word in @words {
    if word.lookalike is some(kind) and @continues_word(at, kind, marks) {
      front = whole.pop() else panic("a joined word has one before it")
      whole.push(front.extended(@text, word.span.end))
    } else {
      whole.push(Word { ..word, is_joined: word.is_joined or @follows_own_apostrophe(at) })
    }
  }

  @words = whole
}

// Whether the dash or the apostrophe before this word is inside a longer one.
fn Spotter.continues_word(self, at: Size, kind: joiners.Kind, marks: [Mark]) -> Bool {
  // An answer about one side stands.
  for mark in marks {
    stops_here =
      mark.span.end == @words[at - 1].span.end or mark.span.start == @words[at].span.start
    if stops_here and mark.decision is not :a_name { return false }
  }

  before = @exact_up_to(at)
  after = @exact_at(at)
  if before?.is_full() == true and after?.is_full() == true { return false }

  looks_like_one_word = match kind {
    :dash => false
    :apostrophe => after is none or @words[at - 1].is_capitalized
    :hyphen if not @words[at].is_capitalized => after is none
    :hyphen => before is none and after is none and not @is_between_near_misses(at)
  }

  looks_like_one_word or @has_name_across(at, Sides { before, after })
}

// How many words a name may have, with a quoted part or when it's split at its apostrophes.
fn Spotter.reach(self) -> Int { 2 * @index.max_parts }

// Returns the longest name that ends just before this word.
fn Spotter.exact_up_to(self, end: Size) -> Exact? {
  for start in max(end - @reach(), 0)..end {
    if @exact_at(start) is some(name) and name.end == end { return name }
  }

  none
}

// Returns the first word that could be in one name with this one, and the word after the last.
fn Spotter.run_around(self, at: Size) -> (Size, Size) {
  var first = at, end = at + 1
  while at - first < @reach() and @words[first].may_be_joined() { first -= 1 }
  while end - at < @reach() and @words.get(end)?.may_be_joined() == true { end += 1 }
  (first, end)
}

// Whether one name ends before this word and another begins with it, however they're spelled.
fn Spotter.is_between_near_misses(self, at: Size) -> Bool {
  (first, farthest) = @run_around(at)
  var start = first, end = farthest
  while start < at and not @is_close_to_any_name(start, at) { start += 1 }
  while at < end and not @is_close_to_any_name(at, end) { end -= 1 }
  start < at < end
}

// Whether this word and the one before it are in one name or near miss.
fn Spotter.has_name_across(self, at: Size, sides: Sides) -> Bool {
  has_capitals = @words[at - 1].is_capitalized and @words[at].is_capitalized
  (first, farthest) = @run_around(at)
  for start in first..at {
    for end in at + 1..=farthest {
      span = Span { start: @words[start].span.start, end: @words[end - 1].span.end }
      if sides.has_full_name_outside(span.start, end) { continue }
      if @index.hyphenated_words.has(joiners.plain(@text[span.start..span.end])) { return true }

      // "Ann–a senior" isn't an Anna, and "Chen–Lee" isn't a Chan-Lee.
      may_be_bare = has_capitals and not sides.are_both_names()
      may_be_full = @words[start + 1..end].any(word => word.is_joined)
      for found in @close_names_read_whole(start, end) {
        fits = if found.name.form.is_full {
          may_be_full and sides.may_make(found)
        } else {
          may_be_bare
        }

        if fits { return true }
      }
    }
  }

  false
}

// Whether only a space and a name's own apostrophe come before this word, as in "Andre´ Smith".
fn Spotter.follows_own_apostrophe(self, at: Size) -> Bool {
  if at == 0 or joiners.plain(@gap_before(at)) is not "' " | " '" | "' '" { return false }
  pair = joiners.plain(@text[@words[at - 1].span.start..@words[at].span.end])
  pair.words().all(word => word == word.trim_chars("'") or @index.elided_words.has(word))
}

fn Spotter.gap_before(self, at: Size) -> Str {
  @text[@words[at - 1].span.end..@words[at].span.start]
}
