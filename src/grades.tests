import ./book { Book }
import ./driver { Driver, backspace, ctrl, down, home }
import ./roster { Details, Id, Student }
import ./samples { book_with, imported, namesakes_file, shown, student }
import ./tally

fn typed(keys: Str) -> Driver {
  var writer = Driver.of(imported(namesakes_file))
  _ = writer.press(keys)
  writer
}

fn after_typing(keys: Str) -> Text { shown(typed(keys).state.book) }

// The counts of the Alex Kims in grades 12 and 9.
fn alex_counts(yearbook: Book) -> (Int, Int) {
  counts = tally.counts(yearbook)
  (counts.get(Id(3)) else 0, counts.get(Id(4)) else 0)
}

test "a grade says which namesake is meant, whether it's typed or pasted" {
  text = "Alex Kim (12) passed to Alex Kim (9)."
  yearbook = typed(each("{text}", "\x1b[200~{text}\x1b[201~")).state.book
  expect shown(yearbook) == "[Alex Kim=3] (12) passed to [Alex Kim=4] (9)."
  expect alex_counts(yearbook) == (1, 1)
}

test "a bare surname follows a grade's link, but the next full name is queried" {
  var writer = typed("Alex Kim (9) sang. Kim bowed.")
  expect writer.state.book.query_count() == 0 and alex_counts(writer.state.book) == (0, 2)
  expect writer.book_after(" Alex Kim left.")
    == "[Alex Kim=4] (9) sang. [Kim=4] bowed. [Alex Kim?] left."
  expect alex_counts(writer.state.book) == (0, 2)
}

test "a grade that's nobody's, or in another form, says nothing" {
  text = each(
    "Alex Kim (10) ran. Alex Kim (12th) ran. Alex Kim(12) ran. Alex Kim, 12, ran. Alex Kim (1) ran.",
    "Alex Kim (left), Alex Kim  (12), Alex Kim\u{a0}(12), Alex Kim\n(12), Alex Kim's (12)",
    "Alex Kim ( 12), Alex Kim (12 ), Alex Kim (09), Alex Kim (é), Alex Kim-led (12), Alex Kim (12",
  )
  expect after_typing(text) == text.replace("Alex Kim", "[Alex Kim?]")
}

test "the link follows the grade as it's retyped" {
  var writer = typed("")
  expect writer.book_after("Alex Kim (12)") == "[Alex Kim=3] (12)"
  expect writer.book_after(backspace.repeat(3)) == "[Alex Kim?] ("
  expect writer.book_after("9)") == "[Alex Kim=4] (9)"
}

test "an answer comes before a grade that's typed after it" {
  answered = each("Alex Kim{ctrl('n')}2", "Alex Kim{ctrl('k')}2", "Alex K{down}\t")
  expect after_typing("{answered} (12)") == "[Alex Kim=4] (12)"
}

test "Ctrl-K changes or removes a link that a grade made" {
  var writer = typed("Alex Kim (12) ran.{home}")
  expect writer.press(ctrl('k')).contains("This counts for Alex Kim (grade 12).")
  expect writer.book_after("2") == "[Alex Kim=4] (12) ran."
  expect writer.book_after(ctrl('z')) == "[Alex Kim=3] (12) ran."
  expect writer.book_after("{ctrl('k')}x") == "(Alex Kim) (12) ran."
}

test "a grade does nothing for a misspelled name, or one that only one student has" {
  var yearbook = typed("Alex Kimm (12) met Maya Chen (10).").state.book
  expect shown(yearbook) == "[Alex Kimm?] (12) met [Maya Chen=1] (10)."
  samples.choose(edit yearbook, Id(3))
  expect shown(yearbook) == "[Alex Kim=3] (12) met [Maya Chen=1] (10)."
}

test "a grade tells a preferred name from a first name, and needn't be a number" {
  expect after_typing("Bobby Diaz (K) met Bobby Diaz (12).")
    == "[Bobby Diaz=5] (K) met [Bobby Diaz=2] (12)."
  expect after_typing("Bobby Diaz (k)") == "[Bobby Diaz?] (k)"
}

test "a grade may have parentheses of its own, but says nothing if it's blank or shared" {
  members = ["9", "9", "", "9 (B)"].map(grade => student("Al", "Li", grade: grade))
  expect shown(book_with(members, "Al Li (9), Al Li (), Al Li (9 (B))"))
    == "[Al Li?] (9), [Al Li?] (), [Al Li=4] (9 (B))"
}

test "a grade never settles a bare name" {
  expect after_typing("Kim (9), Alex Kim (12), Kim (9), Alex Kim (9), Kim (9), Alex (9)")
    == "[Kim?] (9), [Alex Kim=3] (12), [Kim=3] (9), [Alex Kim=4] (9), [Kim?] (9), [Alex?] (9)"
}

test "a student's only name isn't settled by a grade that also fits a surname above" {
  (grade, expected) = each(("9", "[Lee?]"), ("10", "[Lee=1]"))
  members = [student("Lee", "", grade: "9"), student("Jo", "Lee", grade: grade)]
  expect shown(book_with(members, "Jo Lee, Lee (9), Lee (10)"))
    == "[Jo Lee=2], {expected} (9), [Lee?] (10)"
}

// Gives both Alex Kims this surname and these grades, in one change to the roster.
fn change_alexes(edit yearbook: Book, last: Str, older: Str, younger: Str) {
  var school = copy yearbook.roster.value
  for (id, grade) in [(Id(3), older), (Id(4), younger)] {
    school.correct(id, Student(Details { ..school.student(id).details, last, grade }))
  }

  yearbook.change_roster(school)
}

test "a new grade on the roster never passes a mention on, and one answer settles those below" {
  var yearbook = imported(namesakes_file, "Alex Kim (12) sang. Kim bowed.")
  last = each("Kim", "Kimura")
  (older, younger) = each(("9", "12"), ("11", "9"), ("12", "12"))
  change_alexes(edit yearbook, last, older, younger)
  expect shown(yearbook) == "[Alex {last}?] (12) sang. [{last}?] bowed."
  samples.choose(edit yearbook, Id(3))
  expect shown(yearbook) == "[Alex {last}=3] (12) sang. [{last}=3] bowed."
}

test "a new grade on the roster neither settles a query nor overrules an answer" {
  var yearbook = imported(namesakes_file, "Alex Kim (10), Alex Kim (10)")
  samples.choose(edit yearbook, Id(3))
  last = each("Kim", "Kimura")
  change_alexes(edit yearbook, last, "12", "10")
  expect shown(yearbook) == "[Alex {last}=3] (10), [Alex Kim?] (10)"
}

test "a student who gains a namesake keeps just the mentions that have their grade" {
  var yearbook = imported(namesakes_file, "Maya Chen (11), Maya Chen (9), Maya Chen")
  _ = yearbook.add_student(student("Maya", "Chen", grade: "9"))
  expect shown(yearbook) == "[Maya Chen=1] (11), [Maya Chen?] (9), [Maya Chen?]"
}

test "a removed namesake's mentions are queried, whatever their grade" {
  var yearbook = typed("Alex Kim{ctrl('n')}1 (9), Alex Kim (12), Alex Kim (9)").state.book
  if each(false, true) { _ = yearbook.add_student(student("Alex", "Kim", grade: "K")) }

  yearbook.remove_student(Id(3))
  expect shown(yearbook) == "[Alex Kim?] (9), [Alex Kim?] (12), [Alex Kim=4] (9)"
}

test "a respelled name still follows its grade" {
  var yearbook = imported(namesakes_file, "Alex Kim (12)")
  if each(false, true) {
    yearbook.correct_student(Id(3), student("Alex", "Ng", grade: "12"))
  }

  change_alexes(edit yearbook, "Kimura", "12", "9")
  expect shown(yearbook) == "[Alex Kimura=3] (12)"

  var writer = Driver.of(yearbook)
  expect writer.book_after("{backspace.repeat(3)}9)") == "[Alex Kimura=4] (9)"
}

test "a student who's corrected into a namesake keeps their mentions, whatever their grade" {
  var yearbook = imported(namesakes_file, "Maya Chen (11), Maya Chen (9)")
  yearbook.correct_student(Id(1), student("Alex", "Kim", grade: each("9", "11")))
  expect shown(yearbook) == "[Alex Kim=1] (11), [Alex Kim=1] (9)"
}

test "retyping the grade settles a name that a change left open, but typing beside it doesn't" {
  var yearbook = imported(namesakes_file, "Alex Kim (12), Alex Kim (12)")
  change_alexes(edit yearbook, "Kim", "9", "12")
  var writer = Driver.of(yearbook)
  expect writer.book_after("{home}So {driver.end}.{backspace}")
    == "So [Alex Kim?] (12), [Alex Kim?] (12)"
  expect writer.book_after("{driver.left}{backspace}{backspace}9")
    == "So [Alex Kim?] (12), [Alex Kim=3] (9)"
}

test "no grade gives a removed student's mention to the only one who still has the name" {
  var yearbook = imported(namesakes_file, "Alex Kim (12)")
  yearbook.remove_student(Id(3))
  var writer = Driver.of(yearbook)
  expect writer.book_after("{backspace.repeat(3)}9)") == "[Alex Kim?] (9)"
}

test "a grade that's spelled like a name isn't counted, queried or corrected" {
  members = [
    student("Junior", "Santos"),
    student("Al", "Li", grade: "Junior"),
    student("Al", "Li", grade: "Senior"),
  ]
  var yearbook = book_with(members, "Al Li (Junior), Junior Santos, Al Li (Junior), Junior")
  expect shown(yearbook) == "[Al Li=2] (Junior), [Junior Santos=1], [Al Li=2] (Junior), [Junior=1]"
  yearbook.correct_student(Id(1), student("Júnior", "Santos"))
  expect shown(yearbook) == "[Al Li=2] (Junior), [Júnior Santos=1], [Al Li=2] (Junior), [Júnior=1]"
}

test "a name in parentheses that's nobody's grade is still a mention" {
  expect after_typing("Robert Diaz (Bobby), Alex Kim (Maya Chen)")
    == "[Robert Diaz=2] ([Bobby=2]), [Alex Kim?] ([Maya Chen=1])"
}
