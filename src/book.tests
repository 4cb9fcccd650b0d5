import unicode
import ./samples { answer_at, book_of, book_with, older_alex, shown, younger_alex }

test "each page starts afresh" {
  yearbook = book_of(["Maya Chen ran. Chen won.", "Chen rested."])
  expect shown(yearbook) == "[Maya Chen=1] ran. [Chen=1] won. / [Chen?] rested."
  expect yearbook.query_count() == 1
}

test "choosing a namesake links the name and the surnames after it" {
  var yearbook = book_of(["Alex Kim ran. Kim won."])
  answer_at(edit yearbook, 1)
  expect shown(yearbook) == "[Alex Kim=5] ran. [Kim=5] won."
}

test "settling a shared surname or a first mention writes it in full" {
  var yearbook = book_of(["Chen met Dana Kim and Alex Kim. Kim waved."])
  for position in [0, 0, 1] { answer_at(edit yearbook, position) }
  expect shown(yearbook) == "[Maya Chen=1] met [Dana Kim=6] and [Alex Kim=4]. [Dana Kim=6] waved."
}

test "a near miss is respelled in the form that it was written" {
  var yearbook = book_of(["Ana Cruz ran. Cruz won, said Robert Dias and Dias."])
  for _ in 0..4 { answer_at(edit yearbook, 0) }
  expect shown(yearbook)
    == "[Ana de la Cruz=3] ran. [De la Cruz=3] won, said [Robert Diaz=2] and [Diaz=2]."
}

test "the words around a name can be set aside" {
  var yearbook = book_of(["Dana Kim ran. Goalie Kim dove."])
  answer_at(edit yearbook, 3)
  expect shown(yearbook) == "[Dana Kim=6] ran. (Goalie) [Kim=6] dove."
}

test "a name can be left alone, and checked again" {
  var yearbook = book_of(["Maya Chen"])
  span = Span { start: 0, end: 9 }
  _ = yearbook.settle(0, span, :not_a_student)
  expect shown(yearbook) == "(Maya Chen)"
  expect yearbook.answers_for(yearbook.pages[0].mentions[0]) == [:check_again]
  _ = yearbook.settle(0, span, :check_again)
  expect shown(yearbook) == "[Maya Chen=1]"
}

test "a choice survives typing up against the name" {
  var yearbook = book_of([""])
  _ = yearbook.write_name(0, Span { start: 0, end: 0 }, Name { student: younger_alex, form: :full })
  for at, typed in ["B", "y", " "] {
    yearbook.edit_page(0, (edit page) => page.replace(Span { start: at, end: at }, typed))
  }

  expect shown(yearbook) == "By [Alex Kim=5]"
}

test "pages can be added, moved and removed, and there's always one" {
  var yearbook = book_of(["a", "b"])
  yearbook.insert_page(1)
  yearbook.swap_pages(0, 2)
  expect shown(yearbook) == "b /  / a"
  for _ in 0..3 { yearbook.remove_page(0) }
  expect yearbook.pages.size == 1 and shown(yearbook) == ""
}

test "two choices stay with their own namesakes through any edit between them" {
  var yearbook = book_of(["Alex Kim, and then, Alex Kim"])
  for (start, student) in [(0, younger_alex), (20, older_alex)] {
    _ = yearbook.write_name(0, Span { start, end: start + 8 }, Name { student, form: :full })
  }

  start = each(9..=19)
  span = Span { start, end: each(start..=19) }
  typed = each("", "é", " Alex Kim, ")
  yearbook.edit_page(0, (edit page) => page.replace(span, typed))

  // The name that was typed between them takes neither's answer.
  between: List<Id?> = if typed.contains("Alex") { [none] } else { [] }
  expect yearbook.pages[0].mentions.map(mention => mention.student())
    == [some(younger_alex)] + between + [some(older_alex)]
}

test "a name that's written takes in no other mention beside it" {
  people = [samples.student("Dana", "Kim"), samples.student("Kim", "Lee")]
  (typed, expected) = each(
    ("gave Dana Kim Lee's hat", "gave [Dana Kim=1] [Kim Lee=2]'s hat"),
    ("gave Kym Lee Lee's hat", "gave [Kim Lee=2] [Lee=2]'s hat"),
  )
  var yearbook = book_with(people, typed)
  answer_at(edit yearbook, 0)
  expect shown(yearbook) == expected
}

fn students_with_odd_names() -> List<Student> {
  [
    samples.student("Maya", "Chen"),
    samples.student("Minh Anh", "Nguyễn"),
    samples.student("Zoë", "O'Brien-Kowalski"),
    samples.student("Ana", "de la Cruz"),
    samples.student("Marcus", "King Jr."),
    samples.student("Albert", "Smith, III"),
    samples.student("'Aukai", "Calo'"),
    samples.student("J.R.", "St. John"),
  ]
}

test "answering the query on a name with any one wrong letter leaves just the right name" {
  student = each(students_with_odd_names())
  var letters = student.full_name.char_list()
  at = each(0..letters.size)
  if not unicode.is_letter(letters[at]) { return }
  letters[at] = if unicode.is_upper(letters[at]) { 'Q' } else { 'q' }
  typed = letters.map(c => "{c}").join("")
  var yearbook = book_with([student], "by {typed}, who")
  answer_at(edit yearbook, 0)

  // A misspelled suffix after a comma can't be told from the sentence's next word, so it stays.
  kept = if typed.ends_with(", III") or not typed.has(',') { "" } else { typed.last_bytes(5) }
  expect shown(yearbook) == "by [{student.full_name}=1]{kept}, who"
}

test "completing a name from any place in it leaves just that name" {
  student = each(students_with_odd_names())
  name = student.full_name
  begun = name.first_bytes(each(1..=name.size))
  text = "by {each(begun, name)}, who"
  var yearbook = book_with([student], text)
  cursor = "by {begun}".size
  found = yearbook.directory.complete(text, cursor) else {
    expect not words.split(text).any(word => word.span.end == cursor)
    return
  }

  _ = yearbook.write_name(0, found.span, Name { student: Id(1), form: :full })
  expect shown(yearbook) == "by [{name}=1], who"
}
