import ./book { Book }
import ./roster { Name }
import ./samples { ana, bobby, book_of, dana, maya, older_alex, shown, student, younger_alex }

test "a correction reaches every linked mention on every page, and nothing else" {
  var yearbook = book_of(["Maya Chen's goal. Chen, Maya and Mr. Chen.", "Chen? Maya Chen!"])
  yearbook.correct_student(maya, student("Maïa", "Cheng"))
  expect shown(yearbook)
    == "[Maïa Cheng=1]'s goal. [Cheng=1], [Maïa=1] and Mr. Chen. / Chen? [Maïa Cheng=1]!"
}

test "each mention keeps its form" {
  var yearbook = book_of(["Robert Diaz, Bobby Diaz, Bobby, Robert"])
  yearbook.correct_student(bobby, student("Roberto", "Díaz", preferred: "Beto"))
  expect shown(yearbook) == "[Roberto Díaz=2], [Beto Díaz=2], [Beto=2], [Roberto=2]"
}

test "a new preferred name replaces the first name" {
  var yearbook = book_of(["Dana Kim, Dana"])
  yearbook.correct_student(dana, student("Dana", "Kim", preferred: "Dee"))
  expect shown(yearbook) == "[Dee Kim=6], [Dee=6]"
}

test "a surname gets a capital where it begins a sentence" {
  var yearbook = book_of(["Ana de la Cruz ran. De la Cruz won, said de la Cruz."])
  yearbook.correct_student(ana, student("Ana", "del Río"))
  expect shown(yearbook) == "[Ana del Río=3] ran. [Del Río=3] won, said [del Río=3]."
}

test "correcting one namesake leaves the other, and doesn't settle what was open" {
  var yearbook = book_of(["Alex Kim", "Alex Kim", "Alex Kim"])
  for page, id in [older_alex, younger_alex] {
    _ = yearbook.write_name(page, Span { start: 0, end: 8 }, Name { student: id, form: :full })
  }

  yearbook.correct_student(older_alex, student("Alec", "Kim"))
  expect shown(yearbook) == "[Alec Kim=4] / [Alex Kim=5] / [Alex Kim?]"
  expect yearbook.answers_for(yearbook.pages[2].mentions[0]).size == 3
}

test "a correction that makes namesakes keeps the corrected student's mentions" {
  var yearbook = book_of(["Maya Chen", "Dana Kim"])
  yearbook.correct_student(maya, student("Dana", "Kim"))
  expect shown(yearbook) == "[Dana Kim=1] / [Dana Kim?]"
}

test "if the writer was right and the roster wrong, the correction links the name" {
  var yearbook = book_of(["Maia Chen", "Maia Chen"])
  _ = yearbook.settle(1, Span { start: 0, end: 9 }, :not_a_student)
  yearbook.correct_student(maya, student("Maia", "Chen"))
  expect shown(yearbook) == "[Maia Chen=1] / [Maia Chen?]"
}

test "a new student raises a query where there's now a doubt" {
  var yearbook = book_of(["Maya Chen", "Pat Kim", "Jo Park"])
  _ = yearbook.settle(1, Span { start: 0, end: 7 }, :not_a_student)
  _ = yearbook.add_students([student("Maya", "Chen"), student("Pat", "Kim"), student("Jo", "Park")])
  expect shown(yearbook) == "[Maya Chen?] / [Pat Kim?] / [Jo Park=11]"
}

test "a removed student's mentions are queried, and don't pass to a namesake" {
  var yearbook = book_of(["Alex Kim", "Alex Kim", "Maya Chen, Chen"])
  _ = yearbook.write_name(0, Span { start: 0, end: 8 }, Name { student: older_alex, form: :full })
  yearbook.remove_student(older_alex)
  yearbook.remove_student(maya)
  expect shown(yearbook) == "[Alex Kim?] / [Alex Kim?] / [Maya Chen?], [Chen?]"
}

test "removing a misspelled duplicate offers the student who's left" {
  var yearbook = book_of(["Maya Chenn"])
  duplicate = yearbook.add_students([student("Maya", "Chenn")])[0]
  yearbook.remove_student(duplicate)
  expect yearbook.answers_for(yearbook.pages[0].mentions[0])[0]
    == :student(Name { student: maya, form: :full })
}

table Phrase  | text: Str {
  full        | "Maya Chen"
  surname     | "Chen"
  given       | "Maya"
  possessive  | "Chen’s"
  near_miss   | "Maya Chne"
  adult       | "Mr. Chen"
  other       | "Dana Kim"
  other_short | "Kim"
  namesake    | "Alex Kim"
  filler      | "ran à la"
}

type Phrases = List<Phrase> where it.size <= 12

// The model knows only these phrases, and that a short name needs the full one above it.
test "a correction agrees with a plain model" (phrases: Phrases) {
  (first, last) = each(("M", "Li"), ("Marie-Hélène", "Van Chen"), ("Dana", "Kim"))
  var is_named = false, expected = List<Text>()
  for phrase in phrases {
    if phrase is :full { is_named = true }
    expected.push(match phrase {
      :full => "{first} {last}"
      :surname if is_named => last
      :given if is_named => first
      :possessive if is_named => "{last}’s"
      else => phrase.text
    })
  }

  var yearbook = book_of([phrases.map(phrase => phrase.text).join(", ")])
  yearbook.correct_student(maya, student(first, last))
  page = yearbook.pages[0]
  expect page.draft.text == expected.join(", ")
  expect page.mentions.count(each => each.student() == maya and each.text == "{first} {last}")
    == phrases.count(phrase => phrase is :full)
}

test "a surname's capital can be corrected, but the writer's stands while the surname does" {
  var yearbook = book_of(["Ana de la Cruz, said De la Cruz"])
  yearbook.correct_student(ana, student("Anna", "de la Cruz"))
  expect shown(yearbook) == "[Anna de la Cruz=3], said [De la Cruz=3]"
  yearbook.correct_student(ana, student("Anna", "De Vries"))
  yearbook.correct_student(ana, student("Anna", "de Vries"))
  expect shown(yearbook) == "[Anna de Vries=3], said [de Vries=3]"
}

test "adding and dropping a Jr. leaves each sentence one period" {
  var yearbook = book_of(["Maya Chen ran by Chen. So did Chen."])
  yearbook.correct_student(maya, student("Maya", "Chen Jr."))
  expect shown(yearbook) == "[Maya Chen Jr.=1] ran by [Chen Jr.=1] So did [Chen Jr.=1]"
  yearbook.correct_student(maya, student("Maya", "Chen"))
  expect shown(yearbook) == "[Maya Chen=1] ran by [Chen=1]. So did [Chen=1]."
}

test "a new Jr. doesn't take the period that begins the next name" {
  var yearbook = Book(samples.roster_of([student("Maya", "Chen"), student(".Al", "Ng")]), [
    Draft("Maya Chen.Al Ng"),
  ])
  yearbook.correct_student(maya, student("Maya", "Chen Jr."))
  expect shown(yearbook) == "[Maya Chen Jr.=1][.Al Ng=2]"
}
