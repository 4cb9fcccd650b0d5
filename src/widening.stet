// Finds all of the words that a name replaces when it's written, so that no piece is left behind.
import ./draft { Span }
import ./joiners
import ./linking { Mention }
import ./roster { Id }
import ./typos
import ./words { Word }

// Widens a span over the start or the end of a name that's already beside it, such as the "Minh" of
// "Minh Nguyen", so that writing the name there doesn't repeat it.
pub fn whole_name(text: Str, mentions: [Mention], span: Span, name: Str, student: Id) -> Span {
  others =
    mentions.filter(each => not each.span.overlaps(span) and not each.candidates().has(student))
  page_words = words.split(text)
  var spans: List<Span> = [span]
  plain_name = joiners.plain(name)
  for start in reverse 0..span.start + 1 {
    lead = joiners.plain(text.slice(start, span.start) else continue)
    if lead.size >= plain_name.size { break }
    if not plain_name.starts_with(lead) { continue }
    for end in span.end..=text.size {
      tail = joiners.plain(text.slice(span.end, end) else continue)
      if tail.size >= plain_name.size { break }
      if not plain_name.ends_with(tail) { continue }
      wider = Span { start, end }
      if page_words.any(word => cuts(text, wider, word)) { continue }
      if not others.any(each => each.span.overlaps(wider)) { spans.push(wider) }
    }
  }

  closest = spans.min_by(
    each => typos.distance(
      joiners.plain(text[each.start..each.end]).char_list(),
      plain_name.char_list(),
    )
  ) else panic("the span itself is among them")
  suffixed = with_suffix(text, page_words, closest, name)
  if others.any(each => each.span.overlaps(suffixed)) { closest } else { suffixed }
}

// Widens a span over the suffix that this name's takes the place of, such as the ", Snr." of
// "King, Snr.". The sentence gets the period back if it needs it.
fn with_suffix(text: Str, page_words: [Word], span: Span, name: Str) -> Span {
  if words.split(name).last()?.is_suffix() != true { return span }

  next = page_words.partition_point(word => word.span.start < span.end)
  for word in page_words[max(next - 1, 0)..].first_items(2) {
    if not word.is_suffix() or not (span.covers(word.span) or word.is_joined) { continue }

    // The period after "Jr" is the suffix's own, but one after "III" is only the sentence's.
    rest = text[word.span.end..]
    has_period =
      word.is_abbreviated_suffix() and rest.starts_with(".") and not rest.starts_with("..")
    return span.joined_to(Span { ..word.span, end: word.span.end + if has_period { 1 } else { 0 } })
  }

  span
}

// A name may stop at a word's ending, but nowhere else inside a word.
fn cuts(text: Str, span: Span, word: Word) -> Bool {
  span.overlaps(word.span)
    and not span.covers(word.span)
    and not words.stems_of(text, word)
      .any(stem => span.covers(stem.span) and span.end == stem.span.end)
}
