import ./driver { Driver, backspace, ctrl, down, escape }
import ./reports
import ./samples { imported, office_file }

const open = ctrl('r')

test "the roster can be searched, and shows each student's mentions" {
  screen = Driver(["Dana Kim, Kim"]).press("{open}kim")
  expect screen.lines().any(line => line.words().list().join(" ").contains("6 Kim Dana 10 2"))
  expect screen.contains("Alex") and not screen.contains("Maya")
}

test "correcting a student updates the copy, and can be undone" {
  var writer = Driver(["Maya Chen ran. Chen won.", "Dana Kim"])
  expect writer.press("{open}maya\r\t\tg\r")
    .contains("Maya Cheng was corrected, which changed 1 page.")
  expect writer.book_after("") == "[Maya Cheng=1] ran. [Cheng=1] won. / [Dana Kim=6]"
  expect writer.book_after(ctrl('z')) == "[Maya Chen=1] ran. [Chen=1] won. / [Dana Kim=6]"
}

test "the cursor goes to the end of a page that a correction has changed" {
  expect Driver(["Maya Chen"]).book_after("{open}maya\r{backspace}{backspace}\r{escape}!")
    == "[Ma Chen=1]!"
}

test "a new student is linked, and can be completed" {
  expect Driver(["Jo Park, "]).book_after("{open}+Jo\t\tPark\r{escape}Par\t")
    == "[Jo Park=9], [Jo Park=9]"
}

test "a student with no first name is refused, and Esc changes nothing" {
  var writer = Driver([""])
  expect writer.press("{open}+\t\tPark\r").contains("needs a first name")
  expect writer.press(escape).contains("Roster of 8 students") and writer.state.revision == 0
}

test "the form keeps the keys that would change the book behind it" {
  expect Driver([""]).book_after("Hi{open}\r{ctrl('z')}{ctrl('p')}{escape}") == "Hi"
}

test "a student can be removed" {
  var writer = Driver(["Ana de la Cruz"])
  expect writer.book_after("{open}{down}\r\t\t\t\t\t\t\r") == "[Ana de la Cruz?]"
  expect writer.press("").contains("Roster of 7 students")
}

test "a student can't take another's ID, is found by their own, and is exported without it" {
  var writer = Driver.of(imported(office_file, "Zoe Novak sang."))
  expect writer.press("{open}zoe\r\t\t\t\t\t{backspace}1 \r")
    .contains("Not saved: that ID belongs to Maya Chen.")
  expect writer.state.revision == 0

  screen = writer.press("{backspace.repeat(4)}0101\r{open}0101")
  expect screen.words().list().join(" ").contains("5 Novak Zoe 10 0101 1")
  expect not screen.contains("Maya")

  yearbook = writer.state.book
  expect not (reports.copy_text(yearbook) + reports.too_rare_text(yearbook)).contains("0101")
}

test "a new student can have an ID only once its student has given it up" {
  add_jo = "{open}+Jo\t\t\t\t\t101\r"
  var writer = Driver.of(imported(office_file))
  expect writer.press(add_jo).contains("that ID belongs to Maya Chen")
  expect writer.press("{escape}maya\r\t\t\t\t\t{each("9", backspace.repeat(3), "\t")}\r{add_jo}")
    .contains("Jo was added.")
}

test "an exact ID is found first, and no ID is completed in the copy" {
  yearbook = imported("id,first,last\n12,Al,Abe\n21,Bo,Bell\n1,Cy,Cole\n")
  expect yearbook.directory.look_up(" 1").map(id => Int(id)) == [3, 1]
  expect Driver.of(yearbook).book_after("12\t") == "12"
}
