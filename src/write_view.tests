import ./driver { Driver, backspace, ctrl, delete, down, end, home, left, right, up }
import ./samples { maya, sample_book }
import ./tally

test "names are linked as they're typed" {
  var writer = Driver([""])
  expect writer.book_after("Maya Chen ran.\rChen won") == "[Maya Chen=1] ran.\n[Chen=1] won"
  expect writer.press("").contains("Chen won")
}

test "the cursor moves and deletes by whole characters" {
  var writer = Driver(["ae\u{308}王b"])
  expect writer.book_after("{left}{left}{backspace}{delete}{right}{right}!") == "ab!"
  expect writer.book_after("{home}{left}{backspace}<{end}{delete} two  {ctrl('w')}>") == "<ab! >"
}

test "Up and Down keep their column across a short row" {
  expect Driver(["first row\nb\nthird row"]).book_after("{left}{up}{up}{up}X{down}{down}Y")
    == "first roXw\nb\nthird rowY"
}

test "a paste loses its controls, and keeps its lines" {
  expect Driver([""]).book_after("\x1b[200~Maya\tChen\r\n\x07x\ry\x1b[201~")
    == "[Maya Chen=1]\nx\ny"
}

test "Ctrl-H deletes back, and Ctrl-J breaks the line" {
  var writer = Driver.of(sample_book(""))
  expect writer.book_after("Maya Chenx{ctrl('h')}{ctrl('j')}Chen") == "[Maya Chen=1]\n[Chen=1]"
  expect tally.counts(writer.state.book).get(maya) == 2
}

test "a pasted line separator or form feed breaks the line" {
  var writer = Driver.of(sample_book(""))
  expect writer.book_after("\x1b[200~Maya Chen\u{2028}Chen\x0cChen\x1b[201~")
    == "[Maya Chen=1]\n[Chen=1]\n[Chen=1]"
  expect tally.counts(writer.state.book).get(maya) == 3
}

test "the page's names are listed beside it from 72 columns" {
  (columns, is_listed) = each((72, true), (71, false))
  var writer = Driver.of(sample_book(""))
  writer.session.resize((columns, 24))
  expect writer.press("Maya Chen").contains("On this page") == is_listed
}

test "a long page scrolls with the cursor" {
  var writer = Driver([List.filled_by(60, row => "row {row}.").join("\n")])
  bottom = writer.press("")
  expect bottom.contains("row 59.") and not bottom.contains("row 0.")
  expect writer.press("\x1b[5~".repeat(4)).contains("row 0.")
}
