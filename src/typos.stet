// Finds the names that some text is a few slips of the keyboard away from.
import ./roster { Name }

// The fewest letters to add, drop, change or swap with a neighbor, to turn one key into the other.
// It gives up once that has to be more than `limit`, and returns a number that is.
pub fn distance(from: [Char], to: [Char], limit: Size = Size.largest()) -> Int {
  var older = List.filled(to.size + 1, 0), above = List.filled_by(to.size + 1, j => Int(j))
  var row = List.filled(to.size + 1, 0)
  for i in 1..=from.size {
    row[0] = i
    for j in 1..=to.size {
      change = if from[i - 1] == to[j - 1] { 0 } else { 1 }
      row[j] = min(above[j - 1] + change, min(above[j], row[j - 1]) + 1)
      if i > 1 and j > 1 and from[i - 1] == to[j - 2] and from[i - 2] == to[j - 1] {
        row[j] = min(row[j], older[j - 2] + 1)
      }
    }

    if row.all(slips => slips > limit) { return limit + 1 }
    swap(edit older, edit above)
    swap(edit above, edit row)
  }

  above[to.size]
}

// The distance to whichever start of `to` is nearest.
pub fn distance_to_start(from: [Char], to: [Char]) -> Int {
  var nearest = from.size
  for size in 1..=to.size { nearest = min(nearest, distance(from, to[..size])) }
  nearest
}

type Entry { letters: u64, key: List<Char>, names: List<Name> }

// `places` says where each key is among those of its length.
pub type Lexicon { by_length: Map<Int, List<Entry>> = Map(), places: Map<Text, Size> = Map() }

pub data Match { name: Name, key: List<Char>, distance: Int }

pub fn Lexicon.new() -> Lexicon { Lexicon {} }

// A student's keys have to be added one after another. Their first form with each key is kept.
pub fn Lexicon.add(edit self, key: Str, name: Name) {
  chars = key.char_list()
  edit entries = @by_length.get_or_insert(chars.size, [])
  place = @places.get_or_insert(key, entries.size)
  if place == entries.size {
    entries.push(Entry { letters: letters_of(chars), key: chars, names: [] })
  }

  edit names = entries[place].names
  if names.last()?.student != name.student { names.push(name) }
}

// Returns the names whose keys are at most `limit` from this one, the nearest first.
pub fn Lexicon.near(self, key: Str, limit: Size) -> List<Match> {
  if limit == 0 and not @places.has(key) { return [] }

  chars = key.char_list()
  letters = letters_of(chars)
  var matches = List<Match>()
  for length in chars.size - limit..=chars.size + limit {
    for entry in @by_length.get(length) else continue {
      // One slip brings in at most one new letter, which rules out most keys very cheaply.
      if (letters & ~entry.letters).count_ones() > limit { continue }
      if (entry.letters & ~letters).count_ones() > limit { continue }
      slips = distance(chars, entry.key, limit)
      if slips > limit { continue }
      for name in entry.names {
        matches.push(Match { name, key: entry.key, distance: slips })
      }
    }
  }

  matches.sort_by(found => found.distance)
  matches
}

// A bit for each letter that occurs, and another if it occurs again. Letters may share their bits.
fn letters_of(key: [Char]) -> u64 {
  var bits: u64 = 0
  for c in key {
    bit = u64(1) << (Int(c) % 32)
    bits |= if (bits & bit) == 0 { bit } else { bit << 32 }
  }

  bits
}
