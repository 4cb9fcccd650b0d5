import extra/term_ui as ui
import ./driver { Driver, down, escape, left, up }
import ./roster { Form }
import ./samples { book_with, student }

test "names are offered as they're typed, with how often each is mentioned" {
  var writer = Driver(["Dana Kim and "])
  screen = writer.press("Ki")
  expect screen.contains("Alex Kim (grade 9) · not yet mentioned")
  expect screen.contains("Dana Kim (grade 10) · ×1")
  _ = writer.press(up)
  expect ui.highlighted_text(writer.frame()).contains("Dana Kim")
}

test "Tab writes the preferred name in full" {
  expect Driver([""]).book_after("Rob\t and cruz\t") == "[Bobby Diaz=2] and [Ana de la Cruz=3]"
}

test "choosing a namesake from the list settles it" {
  expect Driver([""]).book_after("Alex Kim{down}\t") == "[Alex Kim=5]"
  expect Driver([""]).book_after("al\t\t") == "[Alex Kim=4]"
}

test "typing on, Enter and Esc take no suggestion" {
  expect Driver([""]).book_after("Mark\rMa\rAl{escape}{up}!") == "Mark\nMa!\nAl"
}

test "ordinary words bring up no list" {
  expect not Driver([""]).press(each("ma", "M", "An", "Maya Chen", "Maya Chen'")).contains("·")
}

test "Tab says if nobody fits" {
  expect Driver(["Xy"]).press("\t").contains("No student's name")
}

test "Tab inside a name doesn't write the rest of it twice" {
  expect Driver(["Ma Chen ran"]).book_after("{left.repeat(9)}y\t") == "[Maya Chen=1] ran"
}

test "Tab after a finished name keeps the space or the quotation mark after it" {
  expect Driver([""]).book_after("We saw Maya Chen \twin.") == "We saw [Maya Chen=1] win."
  expect Driver([""]).book_after("We cheered 'Maya Chen'\t!") == "We cheered '[Maya Chen=1]'!"
}

test "Tab keeps whatever was typed after a whole name, and the cursor stays after it" {
  member = each(
    student("Maya", "Chen"),
    student("Lee", "Lee"),
    student("Robert", "Diaz", preferred: "Bobby"),
    student("Zoë", "O'Brien-Kowalski"),
    student("Marcus", "King Jr."),
    student("Sukarno", ""),
  )
  name = member.spelled(each(Form.full, Form.curly, Form.surname))
  mark = each(" ", "'", "’", "\"", "”", "-", ",", ")", "' ")
  var writer = Driver.of(book_with([member], ""))
  _ = writer.press("by {name}{mark}\t|")

  // Only a surname may have grown, into the full name.
  expect writer.state.text() == "by {name}{mark}|"
    or name == member.details.last and writer.state.text() == "by {member.full_name}{mark}|"
}

test "Tab keeps a space, a hyphen or an apostrophe, unless the name goes on with it" {
  (typed, expected) = each(
    ("Maya ", "Maya Chen"),
    ("Maya Ch ", "Maya Chen "),
    ("'Maya'", "'Maya Chen'"),
    ("Robert ", "Bobby Diaz"),
    ("Ana de la ", "Ana de la Cruz"),
    ("Zoë O'Brien-", "Zoë O'Brien-Kowalski"),
    ("Zoë O'", "Zoë O'Brien-Kowalski"),
    ("Luca Calo'", "Luca Calo'"),
    ("Luca Cal'", "Luca Calo'"),
    ("Will Young ran. Young ", "Will Young ran. Young "),
  )
  members = samples.students() + [student("Luca", "Calo'"), student("Will", "Young")]
  var writer = Driver.of(book_with(members, ""))
  _ = writer.press("{typed}\t|")
  expect writer.state.text() == "{expected}|" and writer.state.book.query_count() == 0
}
