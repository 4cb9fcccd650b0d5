import ./driver { Driver, ctrl, down, escape, left }
import ./roster { Id }
import ./samples { book_with, maya, sample_book, student }
import ./tally

const next = ctrl('n')

test "it asks which namesake is meant" {
  var writer = Driver([""])
  expect writer.press("Alex Kim ran. ").contains("? Alex Kim")
  asked = writer.press(next)
  expect asked.contains("Which is meant?")
  expect asked.contains("1  Alex Kim (grade 12)") and asked.contains("2  Alex Kim (grade 9)")
  expect writer.book_after("{down}\rKim won") == "[Alex Kim=5] ran. [Kim=5] won"
  expect writer.press("").contains("✓ Alex Kim ×2")
}

test "one answer leads to the page's next query, and the cursor keeps its place" {
  var writer = Driver(["Chen met Bobby Dias and Pat Kim at noon"])
  expect writer.book_after("{left.repeat(4)}{next}11xhigh ")
    == "[Maya Chen=1] met [Bobby Diaz=2] and (Pat Kim) at high noon"
}

test "skipping goes through the book and around, and changes nothing" {
  var writer = Driver(["Chen, Diaz", "none", "Kim"])
  for (page, name) in [(1, "Chen"), (1, "Diaz"), (3, "Kim"), (1, "Chen")] {
    screen = writer.press(next)
    expect screen.contains("Page {page} of 3") and screen.contains("“{name}”")
  }

  expect writer.book_after("{escape}!") == "[Chen?], [Diaz?]! / none / [Kim?]"
}

test "a link can be changed, or taken off and put back" {
  var writer = Driver(["Alex Kim"])
  expect writer.book_after("{next}1{ctrl('k')}2") == "[Alex Kim=5]"
  expect writer.book_after("{ctrl('k')}x") == "(Alex Kim)"
  expect writer.book_after("{ctrl('k')}\r") == "[Alex Kim?]"
}

test "it says when there's nothing to ask" {
  expect Driver(["Maya Chen ran"]).press(next).contains("no open queries")
  expect Driver(["Maya Chen ran"]).press(ctrl('k')).contains("to a name first")
}

test "the queried name is highlighted" {
  var writer = Driver(["Maya Chen and Bobby Dias ran"])
  expect ui.highlighted_text(writer.frame()).trim() == "Bobby Dias"
}

test "o keeps the name and sets aside the word beside it" {
  expect Driver(["Dana Kim. Goalie Kim"]).book_after("{next}o") == "[Dana Kim=6]. (Goalie) [Kim=6]"
}

test "a misspelled surname counts for the namesake who's chosen, and not the one above it" {
  var writer = Driver(["Alex Kim ran. Kimm won."])
  asked = writer.press("{next}1")
  expect writer.book_after("2") == "[Alex Kim=4] ran. [Alex Kim=5] won."
  expect asked.contains("1  Kim, for Alex Kim (grade 12)")
    and asked.contains("2  Alex Kim (grade 9)")
}

test "accepting a name leaves no piece of the misspelled one beside it" {
  (typed, first, last) = each(
    ("Marcus King, Jr.", "Marcus", "King Jr."),
    ("Minh Nguyen", "Minh Anh", "Nguyễn"),
    ("'Aukia Lee", "'Aukai", "Lee"),
    ("A.J. Smith", "T.J.", "Smith"),
    ("Lucca Calo'", "Luca", "Calo'"),
  )
  var writer = Driver([""])
  _ = writer.press("{ctrl('r')}+{first}\t\t{last}\r{escape}")
  expect writer.book_after("by {typed} and{next}1") == "by [{first} {last}=9] and"
}

test "a name after a title and one before an ending each get a question of their own" {
  var writer = Driver.of(sample_book(""))
  expect writer.press("Maya Chen met Sgt. Chen and the Chen-led Tigers.{next}")
    .contains("Is this a student, or an adult with a title?")
  expect writer.press("x").contains("Is this a student, or part of someone else's name?")
  expect writer.book_after("1") == "[Maya Chen=1] met Sgt. (Chen) and the [Maya Chen=1]-led Tigers."
  expect tally.counts(writer.state.book).get(maya) == 2
}

test "a tenth namesake has no number key, but can be chosen with Down and Enter" {
  namesakes = List.filled_by(10, at => student("Alex", "Kim", grade: "{at + 1}"))
  var writer = Driver.of(book_with(namesakes, ""))
  listed = writer.press("Alex Kim{next}{down.repeat(9)}")
  expect listed.contains("9  Alex Kim (grade 9)") and listed.contains("│    Alex Kim (grade 10)")
  expect writer.book_after("\r") == "[Alex Kim=10]"
  expect tally.counts(writer.state.book).get(Id(10)) == 1
}
