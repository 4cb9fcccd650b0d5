import ./draft { Span }
import ./roster { Name, Student }
import ./samples { book_of, maya, shown, younger_alex }

fn sample() -> Book {
  var yearbook = book_of(["Alex Kim, Chen, Dana Kim", "Maya Chen"])
  yearbook.minimum = 2
  _ = yearbook.write_name(0, Span { start: 0, end: 8 }, Name { student: younger_alex, form: :full })
  _ = yearbook.settle(0, Span { start: 10, end: 14 }, :not_a_student)
  yearbook.remove_student(maya)
  yearbook
}

test "a book reads back with its answers" {
  loaded = decode(encode(sample()))
  expect shown(loaded) == "[Alex Kim=5], (Chen), [Dana Kim=6] / [Maya Chen?]"
  expect loaded.minimum == 2 and loaded.roster == sample().roster
}

test "a file that was badly edited is refused" {
  saved = encode(sample())
  expect decode(saved.replace(`"id": 2`, `"id": 3`)) fails Damage.bad_student(_)
  expect decode(saved.replace(`"id": 2`, `"id": 9`)) fails Damage.bad_student(_)
  expect decode(saved.replace(`"Robert"`, `""`)) fails Damage.bad_student(_)
  expect decode(saved.replace(`"Maya Chen"`, `"Maya"`)) fails Damage.bad_mark(2)
  expect decode(saved.replace(`"minimum"`, `"least"`)) fails Damage.not_json(_)
}

test "a damaged file doesn't cause a panic" (position: u16, byte: u8) {
  var bytes = encode(sample()).into_bytes()
  bytes[Int(position) % bytes.size] = byte
  _ = decode(bytes) catch _ { return }
}

test "a book that was saved with an invisible character in a name keeps its text and answers" {
  saved = """
    \{"minimum": 3, "next_id": 2,
     "students": [\{"id": 1, "details": \{"first": "Maya\u{200b}", "last": "Chen"}}],
     "pages": [\{"text": "Maya\u{200b} Chen won", "marks": [
       \{"span": \{"start": 0, "end": 12}, "decision": \{"student": 1}}
     ]}]}
    """
  var yearbook = decode(saved)
  expect shown(yearbook) == "[Maya\u{200b} Chen=1] won"

  // Entering the same details again takes it out of the roster and the copy.
  yearbook.correct_student(maya, Student(yearbook.roster.student(maya).details))
  expect shown(yearbook) == "[Maya Chen=1] won"
}

test "school IDs read back, unless two are the same" {
  yearbook = samples.imported(samples.office_file)
  expect decode(encode(yearbook)).roster == yearbook.roster
  expect decode(encode(yearbook).replace(`"102"`, `"101"`)) fails Damage.bad_student(_)
}

test "a book that was saved before grades were read has its namesakes linked" {
  saved = """
    \{"minimum": 3, "next_id": 3,
     "students": [
       \{"id": 1, "details": \{"first": "Alex", "last": "Kim", "grade": "12", "school_id": "103"}},
       \{"id": 2, "details": \{"first": "Alex", "last": "Kim", "grade": "9", "school_id": "104"}}
     ],
     "pages": [\{"text": "Alex Kim (12) passed to Alex Kim (9).", "marks": []}]}
    """
  expect shown(decode(saved)) == "[Alex Kim=1] (12) passed to [Alex Kim=2] (9)."
}
