import unicode
import ./draft { Draft }
import ./name_index { NameIndex }
import ./roster { Form }
import ./samples { dana, older_alex, roster_of, school, student, younger_alex }

fn mentions_in(students: Roster, page: Draft) -> List<Mention> {
  link(students, page, spotting.spot(NameIndex(students), page))
}

// A link is shown as its student's number, and a query as its reason and its choices.
fn links_in(students: Roster, page: Draft) -> Text {
  mentions_in(students, page)
    .map(mention => match mention.status {
      :linked(name) => "{Int(name.student)}"
      :queried(query) => "{query.reason.name} {query.choices.map(choice => Int(choice.student))}"
      :left_alone => "-"
    })
    .join(" | ")
}

fn links(text: Str) -> Text { links_in(school(), Draft(text)) }

fn with_first_marked(text: Str, size: Size, decision: Decision) -> Draft {
  var page = Draft(text)
  page.mark(Span { start: 0, end: size }, decision)
  page
}

test "a full name is linked, and then its short forms are" {
  expect links("Bobby Diaz. Diaz, Bobby, Robert and Robert Diaz") == "2 | 2 | 2 | 2 | 2"
  expect links("Ana de la Cruz won. De la Cruz smiled.") == "3 | 3"
}

test "a first mention has to be in full, even if only one student has the surname" {
  expect links("Chen won, said Maya Chen. Chen") == "not_in_full [1] | 1 | 1"
  expect links("Kim, Dana Kim, Kim") == "not_in_full [4, 5, 6] | 6 | 6"
}

test "namesakes count for nobody until the writer chooses" {
  expect links("Alex Kim, Kim") == "namesakes [4, 5] | shared [4, 5]"
  expect links_in(school(), with_first_marked("Alex Kim, Kim", 8, :student(younger_alex)))
    == "5 | 5"
}

test "a surname stops being linked once a second student has it" {
  page = with_first_marked("Alex Kim, Kim, Dana Kim, Kim, Dana", 8, :student(older_alex))
  expect links_in(school(), page) == "4 | 4 | 6 | shared [4, 6] | 6"
}

test "an unsettled name above keeps a surname from going to someone else" {
  expect links("Dana Kim, Alex Kim, Kim") == "6 | namesakes [4, 5] | shared [4, 5, 6]"
}

test "one student's surname can be another's first name, or their only name" {
  students = roster_of([student("Jordan", "Lee"), student("Al", "Jordan"), student("Lee", "")])
  expect links_in(students, Draft("Jordan Lee, Al Jordan, Jordan")) == "1 | 2 | shared [1, 2]"
  expect links_in(students, Draft("Lee, Jordan Lee, Lee")) == "3 | 1 | namesakes [1, 3]"
}

test "a preferred name can make namesakes" {
  students = roster_of([student("Samuel", "Ng", preferred: "Sam"), student("Sam", "Ng")])
  expect links_in(students, Draft("Sam Ng, Samuel Ng")) == "namesakes [1, 2] | 1"
}

test "a name that was chosen for one student never passes to another unasked" {
  expect links_in(school(), with_first_marked("Maya Chen", 9, :student(dana)))
    == "roster_changed [1, 6]"
  expect links_in(school(), with_first_marked("Maya Chen", 9, :maybe(Id(99))))
    == "roster_changed [1]"
}

test "any one slip in a full name is queried, with the right student on offer" {
  number = each(0..samples.students().size)
  right = samples.students()[number].full_name.char_list()
  at = each(0..right.size)
  var slipped = right
  match each(0..3) {
    0 => _ = slipped.remove(at)
    1 => slipped.insert(at, 'q')
    else => slipped[at] = 'q'
  }

  typed = slipped.map(c => "{c}").join("")
  expect mentions_in(school(), Draft("by {typed}.")).any(
    mention => mention.status is :queried(query)
      and query.choices.any(name => name.student == Id(number + 1))
  )
}

test "a slip in the surname of a student who's named above is queried, whatever follows it" {
  member = samples.students()[each(0, 1, 2, 6)]
  var slipped = member.details.last.char_list()

  // With a small first letter, a surname of one word may be an ordinary word.
  at = each(1..slipped.size)
  slipped[at] = if unicode.is_upper(slipped[at]) {
    each('Q', slipped[at].lower_ascii())
  } else {
    'q'
  }

  typed = slipped.map(c => "{c}").join("")
  rest = each("", " won", "'s hat", " Friday", " Dana Kim's hat")
  expect mentions_in(school(), Draft("{member.full_name}, and {typed}{rest}")).any(
    mention => mention.status is :queried(_)
      and mention.candidates().any(id => school().student(id) == member)
  )
}

test "no name of one word is linked inside an adult's or a stranger's name" {
  member = each(student("Lee", ""), student("Leroy", "", preferred: "Lee"), student("Jo", "Lee"))
  word = member.spelled(each(Form.surname, Form.given, Form.first))
  other = each("Mr. {word}", "Coach Pat {word}", "Harper {word}", "{word} Angelou", "{word} Cher")
  students = roster_of([member, student("Cher", "")])
  mentions = mentions_in(students, Draft("{member.full_name} met {other}."))
  expect mentions.filter_map(mention => mention.student()) == [Id(1)]
}
