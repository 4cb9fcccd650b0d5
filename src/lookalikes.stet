part of spotting

// Makes one word of "Mary‑Kate" or "O‘Brien", but leaves "Chen–Diaz" as two.
fn Spotter.join_lookalikes(edit self, marks: [Mark]) {
  var whole = List<Word>()
  for at, word in @words {
    if word.is_joined_by_lookalike and @continues_word(at, marks) {
      front = whole.pop() else panic("a joined word has one before it")
      whole.push(front.extended(@text, word.span.end))
    } else {
      whole.push(Word { ..word, is_joined: word.is_joined or @follows_own_apostrophe(at) })
    }
  }

  @words = whole
}

fn Spotter.gap_before(self, at: Size) -> Str {
  @text[@words[at - 1].span.end..@words[at].span.start]
}

// Whether the dash or the apostrophe before this word is inside a longer one.
fn Spotter.continues_word(self, at: Size, marks: [Mark]) -> Bool {
  // An answer about one side stands.
  for mark in marks {
    stops_here =
      mark.span.end == @words[at - 1].span.end or mark.span.start == @words[at].span.start
    if stops_here and mark.decision is not :a_name { return false }
  }

  before = @exact_up_to(at)
  after = @exact_at(at)
  if before?.is_full() == true and after?.is_full() == true { return false }

  looks_like_one_word = match @gap_before(at) {
    "–" => false
    "‘" | "´" => after is none or @words[at - 1].is_capitalized
    else => after is none and (before is none or not @words[at].is_capitalized)
  }

  looks_like_one_word or @has_name_across(at, before is not none and after is not none)
}

// Returns the longest name that ends just before this word.
fn Spotter.exact_up_to(self, end: Size) -> Exact? {
  for start in max(end - @index.max_parts, 0)..end {
    if @exact_at(start) is some(name) and name.end == end { return name }
  }

  none
}

// Whether this word and the one before it are in one name or near miss. A bare name has to be a
// better fit than a full one, or "Ann–a senior" would be an Anna, and "Chen–Lee" a Chan-Lee.
fn Spotter.has_name_across(self, at: Size, is_between_names: Bool) -> Bool {
  may_be_misspelled =
    not is_between_names and @words[at - 1].is_capitalized and @words[at].is_capitalized

  // Each part of a name may have been split at an apostrophe too.
  reach = 2 * @index.max_parts
  for start in max(at + 1 - reach, 0)..at {
    for end in at + 1..=min(start + reach, @words.size) {
      later = @words[start + 1..end]
      if not later.all(word => word.is_joined or word.is_joined_by_lookalike) { break }

      spelled = words.plain(@text[@words[start].span.start..@words[end - 1].span.end])
      if @index.hyphenated_words.has(spelled) { return true }

      has_space = later.any(word => word.is_joined)
      for found in @names_like(start, end) {
        if (if found.name.form.is_full { has_space } else { may_be_misspelled }) { return true }
      }
    }
  }

  false
}

// Whether only a space and a name's own apostrophe come before this word, as in "Andre´ Smith".
fn Spotter.follows_own_apostrophe(self, at: Size) -> Bool {
  if at == 0 or words.plain(@gap_before(at)) is not "' " | " '" | "' '" { return false }
  pair = words.plain(@text[@words[at - 1].span.start..@words[at].span.end])
  pair.words().all(word => word == word.trim_chars("'") or @index.elided_words.has(word))
}
