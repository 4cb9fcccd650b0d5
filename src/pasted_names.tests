// Names that have a word processor's hyphens and apostrophes.
import unicode
import ./book { Book }
import ./draft { Draft, Span }
import ./driver { Driver, left }
import ./roster { Form, Id, Student }
import ./samples { answer, book_with, choose, roster_of, sample_book, shown, student }
import ./words

test "a name with a non-breaking hyphen or a left quotation mark is replaced whole" {
  var yearbook = book_with(
    [student("Mary-Kate", "Olsen"), student("Sean", "O'Brien")],
    "Mary\u{2011}Kate Olsen met Sean O‘Brien.",
  )
  expect shown(yearbook) == "[Mary\u{2011}Kate Olsen?] met [Sean O‘Brien?]."
  for id in [Id(1), Id(2)] { choose(edit yearbook, id) }
  expect shown(yearbook) == "[Mary-Kate Olsen=1] met [Sean O'Brien=2]."
}

test "an en dash may be in a name or between two" {
  var yearbook = sample_book("Zoë O'Brien–Kowalski ran.")
  expect yearbook.query_count() == 1
  choose(edit yearbook, Id(7))
  expect shown(yearbook) == "[Zoë O'Brien-Kowalski=7] ran."
  expect shown(sample_book("Maya Chen met Bobby Diaz. The Chen–Diaz final was long."))
    == "[Maya Chen=1] met [Bobby Diaz=2]. The [Chen=1]–[Diaz=2] final was long."
}

const dashes: List<Str> = ["\u{2010}", "\u{2011}", "–"]

fn pasted(name: Str) -> Text {
  name.replace("-", each(dashes)).replace("'", each("‘", "´", "’"))
}

fn people() -> List<Student> {
  [
    student("Mary-Kate", "Olsen", preferred: "Mary-K"),
    student("Sean", "O'Brien"),
    student("Zoë", "O'Brien-Kowalski"),
    student("Min-jun", "al-Rashid"),
    student("Ka'iulani", "Ka'ahu'ai"),
    student("So-yeon", "de la Cruz-Li-d'Arcy"),
    student("'Aukai", "Calo'"),
    student("Andre'", "'Ofa"),
  ]
}

// Each has a piece of one of those names.
fn neighbors() -> List<Student> {
  [student("Mary", "Min"), student("Kate", "Kowalski"), student("Rashid", "Brien")]
}

test "any form of a pasted name is one query, whose answer leaves just the roster's spelling" {
  member = each(people())
  name = member.spelled(each(Form.all))
  typed = pasted(name)
  if typed == name { return }
  everyone = [member] + each([], neighbors())
  above = everyone.map(each => each.full_name).join(", ")
  rest = each(" won", "‘s hat", "–a senior–won")
  var yearbook = book_with(everyone, "{above}, by {typed}{rest}")
  expect yearbook.pages[0].mentions.size == everyone.size + 1 and yearbook.query_count() == 1
  choose(edit yearbook, Id(1))
  expect shown(yearbook).ends_with("], by [{name}=1]{rest}")
}

test "a pasted full name with any one wrong letter is replaced whole" {
  member = each(people()[..6])
  var letters = pasted(member.formal_name).char_list()
  at = each(0..letters.size)
  if not unicode.is_letter(letters[at]) { return }
  letters[at] = if unicode.is_upper(letters[at]) { 'Q' } else { 'q' }
  var yearbook = book_with([member] + neighbors(), "by {letters.map(c => "{c}").join("")}, who")
  choose(edit yearbook, Id(1))
  expect shown(yearbook) == "by [{member.formal_name}=1], who"
}

test "Tab after a pasted name, finished or not, leaves just the roster's spelling" {
  member = each(people())
  name = member.full_name
  typed = pasted(name.first_bytes(name.size - each(0, 1)))
  to_last_letter = left.repeat(words.trailing_punctuation(typed).char_count())
  expect Driver.of(book_with([member], "by {typed}")).book_after("{to_last_letter}\t")
    == "by [{name}=1]"
}

test "a roster's own dashes and apostrophes are its spelling" {
  details = each(people()).details
  member = student(pasted(details.first), pasted(details.last))
  expect shown(book_with([member] + neighbors(), "by {member.full_name}, {member.details.last}"))
    == "by [{member.full_name}=1], [{member.details.last}=1]"
}

test "a dash separates two names, and a name from the words beside it" {
  members = [student("Jordan", "Chen"), student("Ann", "Lee"), student("Ana", "de la Cruz")]
  others = [student("Lee-Ann", "Chan-Lee"), student("Anna", "Chen Lee")]
  pair = each(
    "[Chen=1]-[Lee=2]",
    "[Jordan=1]-[Chen=1]",
    "[Ann Lee=2]-[Ann Lee=2]",
    "[Chen=1]-[de la Cruz=3]",
    "[Chen=1]-run",
    "anti-[Chen=1]",
    "[Jordan Chen=1]-Goalie",
  ).replace("-", each(dashes))
  text = unicode.split_where(pair, c => c is '[' | ']' | '=' | '1'..='3').join("")
  yearbook = book_with(
    members[..] + others,
    "Jordan Chen, Ann Lee, Ana de la Cruz, the {text} game, Ann–a senior",
  )
  expect shown(yearbook).ends_with(", the {pair} game, [Ann=2]–a senior")
}

test "a near miss across a dash takes no part of a full name" {
  members = [student("Jo", "Kim Lee", preferred: "Maya"), student("Alex", "Kim Lee")]
  name = each("Jo Kim Lee", "Jo “Maya” Kim Lee")
  expect shown(book_with(members, "{name}–Kim Lee")) == "[{name}=1]–[Kim Lee=1]"
}

test "a dash doesn't join a first name to someone else's full name" {
  expect shown(
    book_with([student("Maya", "Chen"), student("Al", "Chen")], "Maya Chen, Maya–Al Chen")
  ) == "[Maya Chen=1], [Maya=1]–[Al Chen=2]"
}

test "a dash separates two names that are misspelled" {
  (first, second) =
    each(("Chne", "Daiz"), ("Maya Chne", "Bobbie Diaz"), ("Zoë O‘Brien", "Bobbie Diaz"))
  dash = each(dashes)
  expect shown(sample_book("Maya Chen, Bobby Diaz, {first}{dash}{second}"))
    .ends_with(", [{first}?]{dash}[{second}?]")
}

test "a stranger's or an adult's pasted name is read whole" {
  stranger = each("Mary\u{2011}Jo Chen", "Ji\u{2010}won Chen", "Maya O‘Neil", "D´Arcy Chen")
  var yearbook = sample_book("Maya Chen met {stranger} and Dr. O‘Brien–Kowalski")
  expect shown(yearbook) == "[Maya Chen=1] met [{stranger}?] and Dr. O‘Brien–Kowalski"
  answer(edit yearbook, each => each is :only(_))
  expect yearbook.query_count() == 0
}

test "a correction that makes two names spell a third across their dash is queried" {
  members = [student("Maya", "Ng"), student("Al", "Chen"), student("Maya", "Kim-Chen")]
  var yearbook = book_with(members, "Al Chen, Maya Ng–Chen")
  yearbook.correct_student(Id(1), student("Maya", "Kim"))
  expect shown(yearbook) == "[Al Chen=2], [Maya Kim–Chen?]"
}

test "an open query after a dash stays open, though it has an ending" {
  var yearbook = book_with([student("Maya", "Chen")], "ex\u{2011}Maya Chen-led")
  yearbook.remove_student(Id(1))
  expect shown(yearbook) == "ex\u{2011}[Maya Chen?]-led"
}

test "a saved answer that stops at a dash or an apostrophe still holds" {
  var page = Draft("Mary\u{2011}Kate Olsen, Sean O‘Brien")
  page.mark(Span { start: 7, end: 17 }, :student(Id(2)))
  page.mark(Span { start: 19, end: 25 }, :not_a_student)
  members = [student("Mary-Kate", "Olsen"), student("Kate", "Olsen"), student("Sean", "O'Neil")]
  expect shown(Book(roster_of(members), [page])) == "Mary\u{2011}[Kate Olsen=2], (Sean O)‘Brien"
}
