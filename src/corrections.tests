import ./roster { Name }
import ./roster_csv
import ./samples {
  ana, bobby, book_of, book_with, dana, maya, older_alex, shown, student, younger_alex,
}

test "a correction reaches every linked mention on every page, and nothing else" {
  var yearbook = book_of(["Maya Chen's goal. Chen, Maya and Mr. Chen.", "Chen? Maya Chen!"])
  yearbook.correct_student(maya, student("Maïa", "Cheng"))
  expect shown(yearbook)
    == "[Maïa Cheng=1]'s goal. [Cheng=1], [Maïa=1] and Mr. Chen. / [Chen?]? [Maïa Cheng=1]!"
}

test "each mention keeps its form" {
  var yearbook = book_of(["Robert Diaz, Bobby Diaz, Bobby, Robert"])
  yearbook.correct_student(bobby, student("Roberto", "Díaz", preferred: "Beto"))
  expect shown(yearbook) == "[Roberto Díaz=2], [Beto Díaz=2], [Beto=2], [Roberto=2]"
}

test "a new preferred name replaces the first name" {
  var yearbook = book_of(["Dana Kim, Dana"])
  yearbook.correct_student(dana, student("Dana", "Kim", preferred: "Dee"))
  expect shown(yearbook) == "[Dee Kim=6], [Dee=6]"
}

test "a surname gets a capital where it begins a sentence" {
  var yearbook = book_of(["Ana de la Cruz ran. De la Cruz won, said de la Cruz."])
  yearbook.correct_student(ana, student("Ana", "del Río"))
  expect shown(yearbook) == "[Ana del Río=3] ran. [Del Río=3] won, said [del Río=3]."
}

test "correcting one namesake leaves the other, and doesn't settle what was open" {
  var yearbook = book_of(["Alex Kim", "Alex Kim", "Alex Kim"])
  for page, id in [older_alex, younger_alex] {
    _ = yearbook.write_name(page, Span { start: 0, end: 8 }, Name { student: id, form: :full })
  }

  yearbook.correct_student(older_alex, student("Alec", "Kim"))
  expect shown(yearbook) == "[Alec Kim=4] / [Alex Kim=5] / [Alex Kim?]"
  expect yearbook.answers_for(yearbook.pages[2].mentions[0]).size == 3
}

test "a correction that makes namesakes keeps the corrected student's mentions" {
  var yearbook = book_of(["Maya Chen", "Dana Kim"])
  yearbook.correct_student(maya, student("Dana", "Kim"))
  expect shown(yearbook) == "[Dana Kim=1] / [Dana Kim?]"
}

test "if the writer was right and the roster wrong, the correction links the name" {
  var yearbook = book_of(["Maia Chen", "Maia Chen"])
  _ = yearbook.settle(1, Span { start: 0, end: 9 }, :not_a_student)
  yearbook.correct_student(maya, student("Maia", "Chen"))
  expect shown(yearbook) == "[Maia Chen=1] / [Maia Chen?]"
}

test "a new student raises a query where there's now a doubt" {
  var yearbook = book_of(["Maya Chen", "Pat Kim", "Jo Park"])
  _ = yearbook.settle(1, Span { start: 0, end: 7 }, :not_a_student)
  yearbook.enroll(roster_csv.read("first,last\nMaya,Chen\nPat,Kim\nJo,Park"))
  expect shown(yearbook) == "[Maya Chen?] / [Pat Kim?] / [Jo Park=11]"
}

test "a removed student's mentions are queried, and don't pass to a namesake" {
  var yearbook = book_of(["Alex Kim", "Alex Kim", "Maya Chen, Chen"])
  _ = yearbook.write_name(0, Span { start: 0, end: 8 }, Name { student: older_alex, form: :full })
  yearbook.remove_student(older_alex)
  yearbook.remove_student(maya)
  expect shown(yearbook) == "[Alex Kim?] / [Alex Kim?] / [Maya Chen?], [Chen?]"
}

test "removing a misspelled duplicate offers the student who's left" {
  var yearbook = book_of(["Maya Chenn"])
  duplicate = yearbook.add_student(student("Maya", "Chenn"))
  yearbook.remove_student(duplicate)
  expect yearbook.answers_for(yearbook.pages[0].mentions[0])[0]
    == :student(Name { student: maya, form: :full })
}

table Phrase  | text: Str {
  full        | "Maya Chen"
  surname     | "Chen"
  given       | "Maya"
  possessive  | "Chen’s"
  near_miss   | "Maya Chne"
  adult       | "Mr. Chen"
  other       | "Dana Kim"
  other_short | "Kim"
  namesake    | "Alex Kim"
  filler      | "ran à la"
}

type Phrases = List<Phrase> where it.size <= 12

// The model knows only these phrases, and that a short name needs the full one above it.
test "a correction agrees with a plain model" (phrases: Phrases) {
  (first, last) = each(("M", "Li"), ("Marie-Hélène", "Van Chen"), ("Dana", "Kim"))
  var is_named = false, expected = List<Text>()
  for phrase in phrases {
    if phrase is :full { is_named = true }
    expected.push(match phrase {
      :full => "{first} {last}"
      :surname if is_named => last
      :given if is_named => first
      :possessive if is_named => "{last}’s"
      else => phrase.text
    })
  }

  var yearbook = book_of([phrases.map(phrase => phrase.text).join(", ")])
  yearbook.correct_student(maya, student(first, last))
  page = yearbook.pages[0]
  expect page.draft.text == expected.join(", ")
  expect page.mentions.count(each => each.student() == maya and each.text == "{first} {last}")
    == phrases.count(phrase => phrase is :full)
}

test "a surname's capital can be corrected, but the writer's stands while the surname does" {
  var yearbook = book_of(["Ana de la Cruz, said De la Cruz"])
  yearbook.correct_student(ana, student("Anna", "de la Cruz"))
  expect shown(yearbook) == "[Anna de la Cruz=3], said [De la Cruz=3]"
  yearbook.correct_student(ana, student("Anna", "De Vries"))
  yearbook.correct_student(ana, student("Anna", "de Vries"))
  expect shown(yearbook) == "[Anna de Vries=3], said [de Vries=3]"
}

test "a surname that the writer left in lower case gets no capital from a correction" {
  var yearbook = book_of(["Ana de la Cruz ran. “We won!” de la Cruz said."])
  last = each("de la Cruz", "del Río")
  yearbook.correct_student(ana, student("Ana", last, grade: "11"))
  expect shown(yearbook) == "[Ana {last}=3] ran. “We won!” [{last}=3] said."
}

test "adding and dropping a Jr. leaves each sentence one period" {
  var yearbook = book_of(["Maya Chen ran by Chen. So did Chen."])
  yearbook.correct_student(maya, student("Maya", "Chen Jr."))
  expect shown(yearbook) == "[Maya Chen Jr.=1] ran by [Chen Jr.=1] So did [Chen Jr.=1]"
  yearbook.correct_student(maya, student("Maya", "Chen"))
  expect shown(yearbook) == "[Maya Chen=1] ran by [Chen=1]. So did [Chen=1]."
}

test "adding a Jr. and dropping it again gives back the text, however its sentence goes on" {
  closing = each("", "”", "\"", "’", ")", "’”")
  next = each("", "\nWe", " We", " “We", " \"We", " ‘We", "\u{a0}We")
  rest = each(
    ".{closing}{next}",
    "...{closing}{next}",
    "!{closing}{next}",
    "{closing} ran",
    "’s",
    " (Grade 9)",
  )
  var yearbook = book_of(["Maya Chen{rest}"])
  yearbook.correct_student(maya, student("Maya", "Chen Jr."))
  yearbook.correct_student(maya, student("Maya", "Chen"))
  expect shown(yearbook) == "[Maya Chen=1]{rest}"
}

test "dropping a Jr. leaves the sentence its period before a quotation" {
  var yearbook = book_with([student("Al", "King Jr.")], "said Al King Jr. “We won.”")
  yearbook.correct_student(Id(1), student("Al", "King"))
  expect shown(yearbook) == "said [Al King=1]. “We won.”"
}

test "a new Jr. doesn't take the period that begins the next name" {
  var yearbook = book_with([student("Maya", "Chen"), student(".Al", "Ng")], "Maya Chen.Al Ng")
  yearbook.correct_student(maya, student("Maya", "Chen Jr."))
  expect shown(yearbook) == "[Maya Chen Jr.=1][.Al Ng=2]"
}

test "a name that two students had in full stays open when one of them gains a surname" {
  var yearbook = book_with([student("Alex", ""), student("Alex", "")], "Alex")
  yearbook.correct_student(Id(1), student("Alex", "Kim"))
  expect shown(yearbook) == "[Alex?]"
  expect yearbook.answers_for(yearbook.pages[0].mentions[0])
    .has(:student(Name { student: Id(1), form: :full }))
}

test "a shared surname stays open when the near miss above it no longer fits its student" {
  var yearbook = book_with([student("Dana", "Kim"), student("Jo", "Kim")], "Jo Kim, Dana Kin, Kim")
  expect shown(yearbook) == "[Jo Kim=2], [Dana Kin?], [Kim?]"
  yearbook.correct_student(Id(1), student("Bartholomew", "Kim"))
  expect shown(yearbook) == "[Jo Kim=2], [Dana Kin?], [Kim?]"
}

test "a name that loses its last punctuation doesn't run into the word after it" {
  var yearbook = book_with([student("Andre'", "King Jr.")], "Andre' King Jr.won. Andre's turn")
  yearbook.correct_student(Id(1), student("Andre", "King"))
  expect shown(yearbook) == "[Andre King=1].won. [Andre=1]'s turn"
}

test "a name that loses its first punctuation doesn't run into the word before it" {
  var yearbook = book_with([student(".Bo", "Li")], ".Bo Li ran.Bo won.")
  yearbook.correct_student(Id(1), student("Bo", "Li"))
  expect shown(yearbook) == "[Bo Li=1] ran.[Bo=1] won."
}

test "punctuation that alone parts a name from a word stays, through a correction or an answer" {
  mark = each(".", "...", "!", "(", "/", "…", "¡")
  (name, text, expected) = each(
    ("{mark}Bo", "ran{mark}Bo won", "ran{mark}[Al=1] won"),
    ("Bo{mark}", "so Bo{mark}won", "so [Al=1]{mark}won"),
    ("{mark}Bo{mark}", "ran{mark}Bo{mark}won", "ran{mark}[Al=1]{mark}won"),
    ("{mark}Bo{mark}", "ran {mark}Bo{mark} won", "ran [Al=1] won"),
  )
  var yearbook = book_with([student(name, "Li")], "{name} Li, {text}, {name} Li")
  yearbook.correct_student(Id(1), student("Al", "Li"))
  expect shown(yearbook) == "[Al Li=1], {expected}, [Al Li=1]"

  yearbook = book_with([student(name, "Li", preferred: "Al")], text)
  samples.choose(edit yearbook, Id(1))
  expect shown(yearbook) == expected.replace("Al", "Al Li")
}

test "a removed student's mention is queried even after a title" {
  var yearbook = book_with([student("Maya", ""), student("Maya", "Chen")], "Coach Maya")
  _ = yearbook.write_name(0, Span { start: 6, end: 10 }, Name { student: Id(1), form: :full })
  yearbook.remove_student(Id(1))
  expect shown(yearbook) == "Coach [Maya?]"
}

test "a student who has one name isn't taken for others who have it as a surname" {
  var yearbook = book_with([student("Lee", "")], "Lee, Mr. Lee and Harper Lee")
  yearbook.correct_student(Id(1), student("Li", ""))
  expect shown(yearbook) == "[Li=1], Mr. Lee and [Harper Lee?]"
}

test "a new, longer name takes no words unasked that were someone else's" {
  var yearbook = book_of(["Maya Chen Lopez ran. Maya won."])
  _ = yearbook.add_student(student("Maya", "Chen Lopez"))
  expect shown(yearbook) == "[Maya Chen Lopez?] ran. [Maya?] won."
}

test "a correction that makes two mentions spell another name doesn't count them for that one" {
  var yearbook = book_of(["Maya Chen met Lin He. We gave Maya He's hat."])
  yearbook.correct_student(maya, student("Lin", "Chen"))
  expect shown(yearbook) == "[Lin Chen=1] met [Lin He=8]. We gave [Lin He?]'s hat."
}

test "a query about the old spelling is still open after the correction" {
  var yearbook = book_of(["Chen won.", "CHEN", "Goalie Chen", "Maya Chen and Maya chne"])
  yearbook.correct_student(maya, student("Maya", "Zheng"))
  expect shown(yearbook)
    == "[Chen?] won. / [CHEN?] / [Goalie Chen?] / [Maya Zheng=1] and [Maya chne?]"
}

test "a link or a query isn't lost in what has become an adult's name" {
  (typed, expected) = each(("Mr. Kim Lee Park", "[Lee Park?]"), ("Mr. Kim Lee Prak", "[Lee Prak?]"))
  var yearbook = book_with([student("Lee", "Park")], typed)
  _ = yearbook.add_student(student("Jo", "Kim Lee"))
  expect shown(yearbook) == "Mr. Kim {expected}"
}

test "a query that stays open takes in the whole of a name that it overlaps" {
  people = [student("Maya", "Chen Jr."), student("J.R.", "Chen")]
  var yearbook = book_with(people, "Maya Chen Jr., J.R.q Chen Jr.")
  expect shown(yearbook) == "[Maya Chen Jr.=1], [J.R.q Chen?] [Jr?]."
  yearbook.correct_student(Id(2), student("Alex", "Kim"))
  expect shown(yearbook) == "[Maya Chen Jr.=1], [J.R.q Chen Jr.?]"
}

test "correcting a grade keeps an answer that overlaps the student's name" {
  var yearbook = book_of(["Chen Diaz"])
  _ = yearbook.settle(0, Span { start: 0, end: 9 }, :not_a_student)
  yearbook.edit_page(0, (edit page) => page.replace(Span { start: 0, end: 0 }, "Maya "))
  yearbook.correct_student(maya, student("Maya", "Chen", grade: "12"))
  expect shown(yearbook) == "[Maya Chen=1] Diaz"
}

test "keeping one query open doesn't close another below it" {
  people = [student("Alex", "", preferred: "Lee"), student("Lee", "de la Cruz", preferred: "Alex")]
  var yearbook = book_with(people, "Mr. Lee de la Cruzq, Alexq")
  yearbook.remove_student(Id(2))
  expect shown(yearbook) == "Mr. [Lee de la Cruzq?], [Alexq?]"
}

test "a corrected student keeps a full name whose words didn't change" {
  people = [student("Maya", "Kim Lee"), student("Maya", "", preferred: "Lee")]
  var yearbook = book_with(people, "Lee Lee ran to Maya")
  yearbook.correct_student(Id(2), student("Maya", ""))
  expect yearbook.pages[0].mentions.last()?.student() == Id(2)
}

test "a query about a removed student stays open when another's name takes part of it" {
  people = [student("Bo", "Ng"), student("Ann", "Lee")]
  var yearbook = book_with(people, "Bo Ng gave Mary Ann Lee's hat")
  yearbook.remove_student(Id(2))
  yearbook.correct_student(Id(1), student("Mary Ann", "Ng"))
  expect shown(yearbook) == "[Mary Ann Ng=1] gave [Mary Ann Lee?]'s hat"
}

test "students who swap their whole names keep their own mentions" {
  var yearbook = book_of(["Maya Chen met Dana Kim. Chen thanked Dana."])
  var school = copy yearbook.roster.value
  school.correct(maya, student("Dana", "Kim"))
  school.correct(dana, student("Maya", "Chen"))
  yearbook.change_roster(school)
  expect shown(yearbook) == "[Dana Kim=1] met [Maya Chen=6]. [Kim=1] thanked [Maya=6]."
}

test "a corrected name keeps its mentions from a new namesake, but a corrected grade doesn't" {
  (last, expected) = each(("Cheng", "[Maya Cheng=1]"), ("Chen", "[Maya Chen?]"))
  var yearbook = book_of(["Maya Chen"])
  var school = copy yearbook.roster.value
  school.correct(maya, student("Maya", last, grade: "12"))
  _ = school.add(student("Maya", last, grade: "9"))
  yearbook.change_roster(school)
  expect shown(yearbook) == expected
}
