import ./samples { book_of }

fn sample() -> Book {
  book_of([
    "Maya Chen and Dana Kim ran. Chen won.\n",
    "Alex Kim, Maya Chen and Dana Kim. Kim sang, and so did Bobby Diaz.",
  ])
}

test "the copy has each page, and warns of open queries" {
  expect copy_text(sample()) == """
    === Page 1 ===
    Maya Chen and Dana Kim ran. Chen won.

    === Page 2 (2 open queries) ===
    Alex Kim, Maya Chen and Dana Kim. Kim sang, and so did Bobby Diaz.

    """
}

test "the list has the rarest first, by surname, and a queried name counts for nobody" {
  expect too_rare_text(sample()) == """
    Fewer than 3 mentions: 7 of 8 students
    The book has 2 open queries. A queried name counts for nobody.

    0  Ana de la Cruz (grade 10)
    0  Lin He (grade 11)
    0  Alex Kim (grade 12)
    0  Alex Kim (grade 9)
    0  Zoë O'Brien-Kowalski (grade 9)
    1  Bobby Diaz (grade 12), on page 2
    2  Dana Kim (grade 10), on pages 1, 2

    """
}

test "a student who has just the minimum isn't listed" {
  var yearbook = sample()
  for minimum, listed in [5, 6, 7, 8] {
    yearbook.minimum = minimum + 1
    expect tally.too_rare(yearbook).size == listed
  }
}

test "a listed student's line has each page that mentions them, once" {
  var yearbook = book_of(["Maya Chen, Chen", "Dana Kim", "Maya Chen", "Maya Chen"])
  yearbook.minimum = 5
  expect too_rare_text(yearbook).ends_with("\n4  Maya Chen (grade 11), on pages 1, 3, 4\n")
}
