// Full names that have the preferred name in quotation marks.
import unicode
import ./driver { Driver, left }
import ./roster { Details, Id, Student }
import ./samples { answer, bobby, book_of, book_with, choose, maya, shown, student }
import ./words

test "a quoted preferred name is part of one full name, through its corrections" {
  var yearbook = book_of(["Robert “Bobby” Diaz scored. Diaz waved."])
  expect shown(yearbook) == "[Robert “Bobby” Diaz=2] scored. [Diaz=2] waved."
  yearbook.correct_student(bobby, student("Roberto", "Díaz", preferred: "Beto"))
  expect shown(yearbook) == "[Roberto “Beto” Díaz=2] scored. [Díaz=2] waved."
  yearbook.correct_student(bobby, student("Roberto", "Díaz"))
  expect shown(yearbook) == "[Roberto Díaz=2] scored. [Díaz=2] waved."
}

fn people() -> List<Student> {
  [
    student("Robert", "Diaz", preferred: "Bobby"),
    student("Ana María", "de la Cruz", preferred: "Ana"),
    student("Theodore", "King Jr.", preferred: "T.J."),
    student("Minh", "O'Brien-Lee", preferred: "Mary Kate"),
  ]
}

const quotes: List<(Str, Str)> = [("\"", "\""), ("“", "”")]

fn quoted(member: Student, marks: (Str, Str)) -> Text {
  Details { first, last, preferred, .. } = member.details
  middle: Text = if preferred.is_empty() { "" } else { " {marks.0}{preferred}{marks.1}" }
  "{first}{middle} {last}".trim()
}

test "a quoted name counts once, and any correction keeps its form" {
  everyone = people() + [student("Cherilyn", "", preferred: "Cher")]
  (before, marks) = (each(everyone), each(quotes))
  after = each(everyone + [student("Jo", "Li"), student("Jo", "")])
  name = quoted(before, marks)
  var yearbook = book_with([before], "by {name}, and “{name}’s” hat")
  expect shown(yearbook) == "by [{name}=1], and “[{name}=1]’s” hat"
  yearbook.correct_student(Id(1), after)
  expect shown(yearbook) == "by [{quoted(after, marks)}=1], and “[{quoted(after, marks)}=1]’s” hat"
}

test "a quoted name with any one wrong letter is one query, whose answer keeps its form" {
  member = each(people())
  name = quoted(member, each(quotes))
  var letters = name.char_list()
  at = each(0..letters.size)
  if not unicode.is_letter(letters[at]) { return }
  letters[at] = if unicode.is_upper(letters[at]) { 'Q' } else { 'q' }
  var yearbook =
    book_with([member], "{member.full_name} saw {letters.map(c => "{c}").join("")}, who")
  expect yearbook.pages[0].mentions.size == 2
  choose(edit yearbook, Id(1))
  expect shown(yearbook) == "[{member.full_name}=1] saw [{name}=1], who"
}

test "choosing between namesakes keeps the quoted name" {
  member = each(people())
  name = quoted(member, each(quotes))
  var yearbook = book_with([member, member], "by {name}, who")
  expect shown(yearbook) == "by [{name}?], who"
  choose(edit yearbook, Id(2))
  expect shown(yearbook) == "by [{name}=2], who"
}

test "Tab in a quoted name, or in its unfinished surname, repeats none of it" {
  member = each(people())
  name = quoted(member, each(quotes))
  begun = name.first_bytes(each(1..=name.size))
  if not words.split(name).any(word => word.span.end == begun.size) { return }
  is_in_surname = begun.size > name.size - member.details.last.size
  rest = if is_in_surname { each(name[begun.size..], "") } else { name[begun.size..] }
  var writer = Driver.of(book_with([member], "by {begun}{rest}, who"))
  expect writer.book_after("{left.repeat(rest.char_count() + 5)}\t") == "by [{name}=1], who"
}

test "a correction that makes a quoted name of an open query and a link settles neither" {
  members = [student("Maya", "Kim"), student("Maya", "Kim"), student("Alex", "")]
  var yearbook = book_with(members, "Maya Kim, Maya “Alex” ran")
  expect shown(yearbook) == "[Maya Kim?], [Maya?] “[Alex=3]” ran"
  yearbook.correct_student(Id(3), student("Maya", "", preferred: "Lee"))
  expect shown(yearbook) == "[Maya Kim?], [Maya “Lee”?] ran"
}

test "other quotations beside a name aren't part of it" {
  expect shown(book_of(["Robert Diaz: Robert “Bobby” said, and Diaz “Great game” too"]))
    == "[Robert Diaz=2]: [Robert=2] “[Bobby=2]” said, and [Diaz=2] “Great game” too"
}

test "a nickname that the roster lacks is one query, and choosing writes the roster's name" {
  var yearbook = book_of([`Bobby Diaz ran. Robert "Tank" Diaz won.`])
  expect shown(yearbook) == `[Bobby Diaz=2] ran. [Robert "Tank" Diaz?] won.`
  choose(edit yearbook, bobby)
  expect shown(yearbook) == `[Bobby Diaz=2] ran. [Robert "Bobby" Diaz=2] won.`
}

test "a nickname goes if its student has no preferred name, or can be left as typed" {
  var yearbook = book_of(["Maya “Ace” Chen won."])
  expect shown(yearbook) == "[Maya “Ace” Chen?] won."

  var untouched = copy yearbook
  answer(edit untouched, each => each is :not_a_student)
  expect shown(untouched) == "(Maya “Ace” Chen) won."

  choose(edit yearbook, maya)
  expect shown(yearbook) == "[Maya Chen=1] won."
}

test "any nickname in any name is one query, whose answer changes only the name" {
  (member, marks) = (each(people() + [student("J.R.", "Li")]), each(quotes))
  nickname = each("Tank", "tank", "Z", "Q.B.", "Smokin'", "Lil’ Tank-man", "Lord of the Big Dance")
  typed = "{each(member.details.first, member.given_name)} {marks.0}{nickname}{marks.1} {member.details.last}"
  var yearbook = book_with([member], "{member.full_name} gave a {typed} a hat")
  expect yearbook.pages[0].mentions.size == 2 and yearbook.query_count() == 1
  choose(edit yearbook, Id(1))
  expect shown(yearbook) == "[{member.full_name}=1] gave a [{quoted(member, marks)}=1] a hat"
}

test "a nickname's query takes in a misspelled name, keeps an ending and offers each namesake" {
  yearbook = book_of([`Alex "Ace" Kim, Robert "Tank" Dias, a Maya "Dana" Chen-led team`])
  expect shown(yearbook)
    == `[Alex "Ace" Kim?], [Robert "Tank" Dias?], a [Maya "Dana" Chen?]-led team`
  expect yearbook.pages[0].mentions[0].candidates() == [Id(4), Id(5)]
}

test "a quoted sentence isn't a nickname, and nor are the words between two quotations" {
  middle = each(` "Well done." `, " “Go!” ", `" and "`, "” and “", " “Ace”\n", " “Big\nAce” ")
  expect shown(book_of(["Maya Chen, Maya{middle}Chen"]))
    == "[Maya Chen=1], [Maya=1]{middle}[Chen=1]"
}

test "Tab after a nickname that the roster lacks and a surname's first letter writes one name" {
  var writer = Driver.of(book_with([student("Robert", "Diaz", preferred: "Bobby")], ""))
  expect writer.book_after("Robert \"Tank\" D\t") == `[Robert "Bobby" Diaz=1]`
}

test "Tab replaces a name with any nickname whole, however little of its surname is typed" {
  (member, marks) = (each(people() + [student("Priya", "Raghunathan")]), each(quotes))
  given = each(member.details.first, member.given_name, "{member.details.first}q")
  begun = member.details.last.first_bytes(each(1..=member.details.last.size))
  if not words.ends_with_word_char(begun) { return }
  var writer = Driver.of(book_with([member], "by {given} {marks.0}Big Tank{marks.1} {begun}"))
  expect writer.book_after("\t, who") == "by [{quoted(member, marks)}=1], who"
}

test "Tab keeps a quotation that isn't the student's nickname" {
  before = each(`Pat "Tank" `, `Robert said "Tank" `, `Robert "Well done." `, "Robert\n“Tank” ")
  var writer = Driver.of(book_with(people()[..1], "{before}D"))
  _ = writer.press("\t")
  expect writer.state.text() == "{before}Bobby Diaz"
}
