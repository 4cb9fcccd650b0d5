// Names that are also ordinary words, from typing them to correcting them.
import ./driver { Driver }
import ./roster { Id }
import ./samples { answer, book_with, choose, shown, student }

test "a name that's also a word is queried where it begins a sentence" {
  var yearbook = book_with(
    [student("Will", "Young")],
    "Will Young ran. Will we win? Young said yes. We thanked Young.",
  )
  expect shown(yearbook)
    == "[Will Young=1] ran. [Will?] we win? [Young?] said yes. We thanked [Young=1]."
  answer(edit yearbook, each => each is :not_a_student)
  choose(edit yearbook, Id(1))
  expect shown(yearbook)
    == "[Will Young=1] ran. (Will) we win? [Young=1] said yes. We thanked [Young=1]."
  yearbook.correct_student(Id(1), student("William", "Yung"))
  expect shown(yearbook)
    == "[William Yung=1] ran. (Will) we win? [Yung=1] said yes. We thanked [Yung=1]."
}

test "Tab settles a name that's also a word, and keeps it short" {
  var writer = Driver.of(book_with([student("Will", "Young")], "Will Young ran. "))
  expect writer.book_after("Young\t won. Wil\t sat.")
    == "[Will Young=1] ran. [Young=1] won. [Will Young=1] sat."
}

test "a mention that's corrected to an ordinary word stays linked" {
  var yearbook = book_with([student("Maya", "Chen")], "Maya Chen ran. Chen won.")
  yearbook.correct_student(Id(1), student("Maya", "Long"))
  expect shown(yearbook) == "[Maya Long=1] ran. [Long=1] won."
}
