// Finds the places on a page that name a student, or might. It links nothing: see linking.stet.
part closeness, near_misses, short_names, endings, lookalikes

import unicode
import ./draft { Decision, Draft, Mark, Span, is_quoted }
import ./grades
import ./joiners
import ./name_index { Exact, NameIndex }
import ./roster { Id, Name }
import ./sentences
import ./titles { Title }
import ./typos { Lexicon, Match }
import ./vocabulary
import ./words { Word }

// Why some words can't be linked as they stand.
pub table Reason | question: Str {
  near_miss      | "This is close to a name on the roster."
  namesakes      | "More than one student has this name. Which is meant?"
  shared         | "This fits more than one student named above. Which is meant?"
  not_in_full    | "A first mention on a page has to be in full."
  stranger       | "Only part of this name is on the roster."
  everyday       | "Is this a name or an ordinary word?"
  after_title    | "Is this a student, or an adult with a title?"
  by_ending      | "Is this a student, or part of someone else's name?"
  roster_changed | "The roster has changed since this was written. Who is meant?"
}

// Each choice is a student who may be meant, and the form in which to write them.
pub data Query { reason: Reason, choices: List<Name> }

pub type Kind =
  | spelled(Decision?)  // It's exactly some student's name, in full or short.
  | doubtful(Query)
  | left_alone  // The writer has said that it isn't a student.

// `core` is a part of a doubtful span that would be a name, or a near miss, without the words
// around it.
pub data Sighting { span: Span, text: Text, kind: Kind, core: Span? = none, doubt: Doubt? = none }

// Why the words around a name that's spelled right keep it from being linked.
pub type Doubt = Reason where it is :everyday | :after_title | :by_ending

// Each sighting is the text's own words, and ends before the next begins.
pub spec fn are_found_in(text: Str, sightings: [Sighting]) -> Bool {
  every i, sighting in sightings {
    is_quoted(text.bytes, sighting.span, sighting.text.bytes)
      and every j in 0..i { sightings[j].span.end <= sighting.span.start }
  }
}

type Spotter {
  index: read NameIndex,
  text: Str,
  words: List<Word>,
  // The mark that each word is in, if any.
  marks: List<Mark?> = [],
  // Those that are marked as `a_name` are here instead, since they're read as unmarked words are.
  known_names: List<Span>,
  sightings: List<Sighting> = [],
  // The students whose full names have been seen so far, linked or not.
  seen: Set<Id> = Set(),
}
  claim are_found_in(@text, @sightings)
  claim every sighting in @sightings {
    if sighting.kind is :spelled(some(decision)) {
      @marks.has(Mark { span: sighting.span, decision })
    }
  }

pub fn spot(index: NameIndex, page: Draft) -> List<Sighting> {
  claim are_found_in(page.text, result)

  // An answer is only ever applied to the very words that it's on.
  claim every sighting in result {
    if sighting.kind is :spelled(some(decision)) {
      page.marks.has(Mark { span: sighting.span, decision })
    }
  }

  known_names = page.marks.filter(mark => mark.decision is :a_name).map(mark => mark.span)
  var spotter = Spotter { index, text: page.text, words: words.split(page.text), known_names }
  spotter.join_lookalikes(page.marks)
  spotter.drop_endings(page.marks)
  spotter.marks = marks_by_word(page, spotter.words)

  var at = 0
  while at < spotter.words.size { at = spotter.past_grade(spotter.spot_at(at)) }
  take spotter.sightings
}

// A mark is ignored while it ends inside a word, as when "Chen" has been typed on into "Cheng".
fn marks_by_word(page: Draft, page_words: [Word]) -> List<Mark?> {
  claim every each in result {
    if each is some(mark) { page.marks.has(mark) }
  }

  var marks = List<Mark?>.filled(page_words.size, none)
  for mark in page.marks {
    if mark.decision is :a_name { continue }
    first = page_words.partition_point(word => word.span.end <= mark.span.start)
    end = page_words.partition_point(word => word.span.start < mark.span.end)
    is_in_text = page.text.slice(mark.span.start, mark.span.end) is not none
    if is_in_text
        and first < end
        and page_words[first..end].all(word => mark.span.covers(word.span)) {
      for at in first..end { marks[at] = mark }
    }
  }

  marks
}

// Looks at what begins with this word, and returns the next word to look at.
fn Spotter.spot_at(edit self, at: Size) -> Size {
  exact = @exact_at(at)
  if @marks[at] is some(mark) and mark.decision is :not_a_student {
    // Words typed since the answer may have made a full name of it.
    has_grown = exact is some(name) and name.is_full() and not mark.span.covers(name.span)
    if not has_grown {
      if @is_unclaimed(mark.span) { @add(mark.span, :left_alone) }
      return at + 1
    }
  }

  if @spot_near_miss(at, exact) is some(end) { return end }
  if @marks[at] is some(mark)
      and mark.decision is not :not_a_student
      and @is_unclaimed(mark.span)
      and not (exact is some(name) and name.span.covers(mark.span)) {
    // These words were a student's name until the roster changed.
    @add(mark.span, :spelled(mark.decision))
    return @words.partition_point(word => word.span.start < mark.span.end)
  }

  name = exact else return at + 1
  if name.is_full() { @seen.extend(name.names.map(each => each.student)) }
  if is_short(at, name) { return @spot_short_name(at, name) }
  @add(name.span, :spelled(@decision_on(at, name.span)))
  name.end
}

// If a name's grade begins at this word, returns the word after it. Otherwise correcting a student
// called Junior would rewrite "Alex Kim (Junior)". Words that have a mark are still read.
fn Spotter.past_grade(self, at: Size) -> Size {
  name = @sightings.last()?.span else return at
  if @words.get(at)?.span.start != grades.start_of(name) { return at }

  var next = at
  for grade in @index.grades {
    if not grades.is_given(@text, name, grade) { continue }
    end = @words.partition_point(word => word.span.start < grades.end_of(name, grade))
    while next < end and @marks[next] is none { next += 1 }
  }

  next
}

fn Spotter.exact_at(self, at: Size) -> Exact? {
  name = try @index.exact_at(@text, @words, at)
  if @is_unclaimed(name.span) { name } else { none }
}

fn Spotter.is_unclaimed(self, span: Span) -> Bool {
  if @sightings.last() is some(last) { last.span.end <= span.start } else { true }
}

// Whether a name that has the word before this one could go on to it. An ending is never inside
// one.
fn Spotter.runs_on_to(self, at: Size) -> Bool {
  @words.get(at) is some(word) and word.is_joined and not @words[at - 1].has_ending
}

// This goes only by how the word is written, whatever the roster has.
fn Spotter.is_capitalized_as_name(self, at: Size) -> Bool {
  word = @words[at]
  (word.is_capitalized or words.has_particle(@text[word.span.start..word.span.end]))
    and (word.has_ending or not word.is_everyday)
}

fn Spotter.could_extend_name(self, at: Size) -> Bool {
  @is_capitalized_as_name(at) and not titles.can_be_sure(@words[at]) and @is_free(at)
}

fn Spotter.is_free(self, at: Size) -> Bool { @marks[at] is none and @is_unclaimed(@words[at].span) }

fn Spotter.is_particle(self, at: Size) -> Bool { @words[at].is_particle() and @is_free(at) }

// Returns the last word that could extend a name, of those that particles lead to from here.
fn Spotter.past_particles(self, at: Size) -> Size? {
  var next = at, reached: Size? = none
  while @is_particle(next) and @runs_on_to(next + 1) {
    next += 1
    if @exact_at(next) is some(name) and not is_short(next, name) { break }
    if @could_extend_name(next) { reached = next }
  }

  reached
}

// Returns the first of the particles that lead up to this word, or the word itself.
fn Spotter.before_particles(self, at: Size) -> Size {
  var first = at
  while @words[first].is_joined and @is_particle(first - 1) { first -= 1 }
  first
}

// Returns the capitalized word that begins a longer name with this one, or the word itself.
fn Spotter.start_of_name(self, at: Size) -> Size {
  first = @before_particles(at)
  has_word_before = @words[first].is_joined and @title_before(at) is none
  for earlier in (if has_word_before { first - 1 } else { first })..at {
    if @could_extend_name(earlier) { return earlier }
  }

  at
}

// Returns the title before this word and any particles that lead up to it.
fn Spotter.title_before(self, at: Size) -> Title? {
  first = @before_particles(at)
  if first == 0 { return none }
  title = try titles.given_by(@text, @words[first - 1], @words[first])

  // The end of a longer name, as in "Priya Sen. Chen won.", isn't a title.
  ends_a_name = title is :doubtful(start)
    and @sightings.last() is some(last)
    and last.span.start < start < last.span.end
  if ends_a_name { none } else { title }
}

fn Spotter.follows_sure_title(self, at: Size) -> Bool {
  first = @before_particles(at)
  first > 0 and titles.is_sure(@words[first - 1], @words[first])
}

fn Spotter.decision_on(self, at: Size, span: Span) -> Decision? {
  mark = try @marks[at]
  if mark.span == span { mark.decision } else { none }
}

fn Spotter.add(edit self, span: Span, take kind: Kind, core: Span? = none, doubt: Doubt? = none) {
  proved require @is_unclaimed(span)
  proved require if kind is :spelled(some(decision)) { @marks.has(Mark { span, decision }) }

  @sightings.push(Sighting { span, text: @text[span.start..span.end], kind, core, doubt })
}

fn Spotter.add_query(edit self, span: Span, reason: Reason, names: [Name], core: Span? = none) {
  proved require @is_unclaimed(span)

  var offered = Set<Id>(), choices = List<Name>()
  for name in names {
    if offered.add(name.student) { choices.push(name) }
  }

  @add(span, :doubtful(Query { reason, choices }), core)
}

fn in_full(names: [Name]) -> List<Name> { names.map(name => Name { ..name, form: :full }) }
