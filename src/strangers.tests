// Names that are only partly a student's, and what their queries take in.
import ./roster { Id, Student }
import ./samples { ana, answer, book_of, book_with, shown, student }

test "a first name that particles join to a stranger's surname is queried with it" {
  var yearbook = book_of(["Ana de la Cruz met Ana del Rio."])
  expect shown(yearbook) == "[Ana de la Cruz=3] met [Ana del Rio?]."
  answer(edit yearbook, each => each is :not_a_student)
  yearbook.correct_student(ana, student("Anna", "de la Cruz"))
  expect shown(yearbook) == "[Anna de la Cruz=3] met (Ana del Rio)."
}

test "a surname that particles join to a stranger's first name is queried with it" {
  expect shown(book_with([student("Leo", "Rio")], "Leo Rio met Maria del Rio."))
    == "[Leo Rio=1] met [Maria del Rio?]."
}

const particles: List<Str> = [
  "de ", "del ", "de la ", "de los ", "da ", "dos ", "di ", "van ", "von ", "van der ", "bin ",
  "al ", "Del ", "De La ", "Van der ",
]

// Some of these are a slip away from a part of the strangers' names below.
fn people() -> List<Student> {
  [
    student("Leo", "Rio", preferred: "Lionel"),
    student("Mario", "Puzo"),
    student("Dan", "Rio"),
    student("Cher", ""),
  ]
}

test "no bare name is linked inside a stranger's name that has particles" {
  particle = each(particles)
  bare = each("Leo", "Lionel", "Rio", "Cher")
  stranger = each(
    "{bare} {particle}Angelou",
    "Harper {particle}{bare}",
    "Maria {particle}{bare}",
    "Harper {particle}{bare} {particle}Angelou",
    "Mario {particle}{bare}",
    "{bare} al-Rashid",
    "{bare}-{particle.lower_ascii()}Angelou",
  )
  yearbook = book_with(people(), "Leo Rio and Mario Puzo met {stranger}, who")
  if stranger.starts_with("{bare}-") {
    expect yearbook.pages[0].mentions.count(mention => mention.student() is not none) == 2
  } else {
    expect shown(yearbook) == "[Leo Rio=1] and [Mario Puzo=2] met [{stranger}?], who"
  }
}

test "no bare name is linked inside an adult's name that has particles" {
  particle = each(particles)
  adult = each("Mr. {particle}Rio", "Coach Harper {particle}Rio", "Dr. Rio {particle}Leo")
  expect shown(book_with(people()[..1], "Leo Rio met {adult}.")) == "[Leo Rio=1] met {adult}."
}

test "a particle that leads to no other name leaves a bare name linked" {
  yearbook = book_with(
    people()[..2],
    "Leo Rio ate with Leo al fresco. The van Rio drove was Leo, van Gogh, Leo bin Friday or Leo van Mario Puzo.",
  )
  expect yearbook.query_count() == 0
  expect yearbook.pages[0].mentions.count(mention => mention.student() == Id(1)) == 6
}
