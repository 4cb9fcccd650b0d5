// Misspelled full names that lack some of their capitals.
import unicode
import ./roster { Form, Id }
import ./samples { book_with, choose, sample_book, shown, student }

test "a misspelling of a long surname is queried in lower case" {
  expect shown(sample_book("Priya Raghunathan won. Priya ragunatan bowed. priya ragunathan left."))
    == "[Priya Raghunathan=12] won. [Priya ragunatan?] bowed. [priya ragunathan?] left."

  var yearbook = sample_book("Katelyn van der Berg won. Katelyn van den burg bowed.")
  expect yearbook.query_count() == 1
  choose(edit yearbook, Id(9))
  expect shown(yearbook) == "[Katelyn van der Berg=9] won. [Katelyn van der Berg=9] bowed."
}

test "an ordinary word isn't taken for a short surname" {
  expect shown(sample_book("Maya Chen won. Maya then left."))
    == "[Maya Chen=1] won. [Maya=1] then left."
}

test "a full name with a long surname gets its usual slips in any case, and is replaced whole" {
  (member, slips) = each(
    (student("Al", "Kowalski"), 2),
    (student("An", "Anderson"), 2),
    (student("Ana", "de la Cruz"), 2),
    (student("Priya", "Raghunathan", preferred: "Pia"), 3),
    (student("Katelyn", "van der Berg"), 3),
    (student("Zoë", "O'Brien-Kowalski"), 3),
  )
  name = member.spelled(each(Form.formal, Form.curly))
  (front, surname) = (name.trim_suffix(member.details.last), member.details.last)
  cased =
    each("{front}{unicode.lower(surname)}", "{unicode.lower(front)}{surname}", unicode.lower(name))

  // The slips are next to each other, and may begin at the first name's last letter.
  var letters = cased.char_list(), made = 0
  for at in each(front.char_count() - 2..letters.size)..letters.size {
    if made < slips and unicode.is_lower(letters[at]) and at > 1 {
      letters[at] = 'q'
      made += 1
    }
  }

  typed = letters.map(c => "{c}").join("")
  var yearbook = book_with([member], "{name} said that {typed} was glad")
  expect shown(yearbook) == "[{name}=1] said that [{typed}?] was glad"
  choose(edit yearbook, Id(1))
  expect shown(yearbook) == "[{name}=1] said that [{name}=1] was glad"
}

test "the slips may all be in a first name that's in lower case" {
  typed =
    each("preeya Raghunathan", "preeya raghunathan", "prea raghunathan", "katlin van der Berg")
  expect shown(sample_book("by {typed}")) == "by [{typed}?]"
}

test "a surname of seven letters, or a short part of a long one, gets no more slips" {
  people = [student("Maya", "Johnson"), student("Katelyn", "van der Berg")]
  expect book_with(people, "Maya Johnson, Maya jonsen, Katelyn van der Berg, Katelyn beat us")
      .query_count()
    == 0
}

test "no ordinary word beside a long surname is taken for the rest of the name" {
  (member, before, name, after) = each(
    (student("Sam", "Kowalski"), "said ", "Kowalski", ""),
    (student("Sam", "Raghunathan"), "said ", "Ragunathan", ""),
    (student("Sam", "van der Berg"), "said ", "van der berg", ""),
    (student("Tom", "Kowalski"), "to ", "Kowalski", ""),
    (student("Andy", "Kowalski"), "and ", "Kowalski", ""),
    (student("Noah", "Kowalski"), "coach ", "Kowalski", ""),
    (student("Maria", "Garcia Lopez"), "", "Maria Garcia", " lost"),
    (student("Maria", "Garcia Lopez"), "", "maria garcia", " loves"),
    (student("Maria", "Garcia Lopez"), "", "Maria Garcia", "-led"),
    (student("Marcus", "Anderson Jr."), "", "Marcus Anderson", " or"),
  )
  yearbook = book_with([member], "{member.full_name}, {before}{name}{after}")
  expect yearbook.pages[0].mentions.map(mention => mention.text) == [member.full_name, name]
}
