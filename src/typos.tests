import ./roster { Id }

fn slips(from: Str, to: Str) -> Int { distance(from.char_list(), to.char_list()) }

expect slips("chen", "chen") == 0 and slips("", "kim") == 3
expect slips("chen", "chan") == 1 and slips("chen", "chne") == 1 and slips("chen", "cheng") == 1
expect slips("katelyn", "caitlin") == 4

// With few letters, keys are often close. The last two share a bit.
table Letter | text: Str {
  a          | "a"
  b          | "b"
  c          | "c"
  s          | "s"
  three      | "3"
}

type Key = List<Letter> where it.size <= 6

fn spelled(key: Key) -> Text { key.map(letter => letter.text).join("") }

test "the lexicon finds just what comparing with every key would" (keys: List<Key>, typed: Key) {
  limit = each(0..=3)
  var lexicon = Lexicon.new(), expected = List<(Int, Int)>()
  for number, key in keys {
    lexicon.add(spelled(key), Name { student: Id(number), form: :full })
    apart = slips(spelled(typed), spelled(key))
    if apart <= limit { expected.push((apart, number)) }
  }

  found = lexicon.near(spelled(typed), limit).map(each => (each.distance, Int(each.name.student)))
  expect found.sorted() == expected.sorted()
}
