// What a writer may do at the keyboard, and plain models of what has to hold afterward.
import ./book { Book, Page }
import ./driver { backspace, ctrl, delete, down, escape, home, left, up }
import ./linking { Mention }
import ./roster { Details, Id }

pub const first_pages: List<Str> = [
  "Dana Kim met Alex Kim. Kim",
  "Dana Kim and Maya Chen ran. Chen won, and Kim hugged Maya.",
]

pub table Step    | keys: Text {
  namesake        | "Alex Kim, "
  graded_namesake | "Alex Kim (9)"
  grade           | " (12)"
  sibling         | "Dana Kim"
  surname         | "Kim"
  long_name       | "Ana de la Cruz. "
  quoted_name     | "Robert “Bobby” Diaz"
  near_miss       | "Maya Chne "
  stranger        | "Pat "
  title           | "coach "
  dash            | "–"
  pasted_name     | "Zoë O‘Brien\u{2011}Kowalski"
  ending          | "-led "
  particle        | " del "
  accent          | "e\u{308}"
  space           | " "
  enter           | "\r"
  tab             | "\t"
  erase           | backspace
  remove          | delete
  go_left         | left.repeat(3)
  go_up           | up
  go_down         | down
  go_home         | home
  cancel          | escape
  first_answer    | "{ctrl('n')}1"
  second_answer   | "{ctrl('n')}2"
  leave_alone     | "{ctrl('n')}x"
  only_part       | "{ctrl('n')}o"
  this_name       | ctrl('k')
  new_page        | "{ctrl('p')}a"
  pages           | ctrl('p')
  roster          | ctrl('r')
  tally           | ctrl('t')
  correct_surname | "{ctrl('r')}kim\r\t\tm\r{escape}"
  correct_first   | "{ctrl('r')}kim\rs\r{escape}"
  prefer_name     | "{ctrl('r')}kim\r\tMaya\r{escape}"
  drop_surname    | "{ctrl('r')}kim\r\t\t{backspace.repeat(8)}\r{escape}"
  correct_grade   | "{ctrl('r')}kim\r\t\t\t{backspace.repeat(2)}9\r{escape}"
  add_junior      | "{ctrl('r')}chen\r\t\t Jr.\r{escape}"
  make_namesake   | "{ctrl('r')}+Dana\t\tKim\r{escape}"
  remove_student  | "{ctrl('r')}kim\r\t\t\t\t\t\t\r{escape}"
  give_id         | "{ctrl('r')}kim\r\t\t\t\t\t7\r{escape}"
  give_same_id    | "{ctrl('r')}chen\r\t\t\t\t\t7\r{escape}"
  lower_minimum   | "{ctrl('t')}-{escape}"
  raise_minimum   | "{ctrl('t')}+{escape}"
  move_page       | "{ctrl('p')}[{escape}"
  remove_page     | "{ctrl('p')}{delete}{escape}"
  undo            | ctrl('z')
  redo            | ctrl('y')
}

pub type Steps = List<Step> where it.size <= 30

fn is_full_name(details: Details, text: Str) -> Bool {
  beginnings = [
    details.first,
    details.preferred,
    "{details.first} \"{details.preferred}\"",
    "{details.first} “{details.preferred}”",
  ]
  beginnings.any(given => not given.is_empty() and text == "{given} {details.last}".trim())
}

// An answer comes first. Without one, a shared full name goes to the one student in its grade.
fn expect_right_namesake(yearbook: Book, page: Page, mention: Mention) {
  mark = page.draft.marks.first_where(each => each.span == mention.span)
  if mark?.decision is some(decision) and decision is not :a_name {
    if mention.student() is some(id) { expect decision == :student(id) }
    return
  }

  students = yearbook.roster.students
  namesakes = students.keys().filter(id => is_full_name(students[id].details, mention.text))
  in_grade = students.keys().filter(id => {
    grade = students[id].details.grade
    grade != "" and page.draft.text[mention.span.end..].starts_with(" ({grade})")
  })

  match mention.status {
    :linked(name) if namesakes.size > 1 =>
      expect in_grade.filter(id => namesakes.has(id)) == [name.student]
    :queried(query) if query.reason is :namesakes => if in_grade.filter(
      id => mention.candidates().has(id)
    ) is [only] {
      expect not namesakes.has(only)
    }
    else => {}
  }
}

// This works from the roster's details and the page's text, and shares no code with the linker.
pub fn expect_rules_hold(yearbook: Book) {
  school_ids = yearbook.roster.students
    .map((_, student) => student.details.school_id)
    .filter(each => not each.is_empty())
  expect Set.of(school_ids).size == school_ids.size

  for page in yearbook.pages {
    var named = List<Id>(), end = 0
    for mention in page.mentions {
      text = page.draft.text[mention.span.start..mention.span.end]
      expect mention.span.start >= end and mention.text == text
      end = mention.span.end
      expect_right_namesake(yearbook, page, mention)

      :linked(name) = mention.status else continue
      if is_full_name(yearbook.roster.student(name.student).details, text) {
        named.push_unique(name.student)
      } else {
        expect named.filter(id => {
          other = yearbook.roster.student(id).details
          [other.first, other.preferred, other.last].any(
            part => part.lower_ascii() == text.lower_ascii()
          )
        }) == [name.student]
      }
    }
  }
}

// The page number of each of the student's mentions.
fn places_of(yearbook: Book, id: Id) -> List<Int> {
  var places = List<Int>()
  for at, page in yearbook.pages {
    for mention in page.mentions {
      if mention.status is :linked(name) and name.student == id { places.push(at + 1) }
    }
  }

  places
}

pub fn unmentioned_count(yearbook: Book) -> Int {
  yearbook.roster.students.count((id, _) => places_of(yearbook, id).is_empty())
}

fn queries_on(yearbook: Book, page: Size) -> Int {
  yearbook.pages[page].mentions.count(mention => mention.status is :queried(_))
}

fn counted(count: Int, one: Str, many: Str) -> Text {
  "{count} {if count == 1 { one } else { many }}"
}

// What copy.txt has to say.
pub fn model_copy(yearbook: Book) -> Text {
  var text = ""
  for at, page in yearbook.pages {
    queries = queries_on(yearbook, at)
    if at > 0 { text.add("\n") }
    text.add("=== Page {at + 1}")
    if queries > 0 {
      text.add(" ({counted(queries, "open query", "open queries")})")
    }

    text.add(" ===\n{page.draft.text.trim_end()}\n")
  }

  text
}

// What too-rare.txt has to say. Students who tie by count and by name stay in the roster's order.
pub fn model_too_rare(yearbook: Book) -> Text {
  students = yearbook.roster.students
  by_name = students.keys().sorted_by(id => students[id].sort_key[..])
  var lines = List<Text>()
  for count in 0..yearbook.minimum {
    for id in by_name {
      var places = places_of(yearbook, id)
      if places.size != count { continue }
      places.dedup()
      numbers = places.map(place => "{place}").join(", ")
      pages: Text = match places.size {
        0 => ""
        1 => ", on page {numbers}"
        else => ", on pages {numbers}"
      }

      lines.push("{count}  {students[id].label()}{pages}\n")
    }
  }

  var text = "Fewer than {counted(yearbook.minimum, "mention", "mentions")}: "
  text.add("{lines.size} of {counted(students.size, "student", "students")}\n")
  var queries = 0
  for at in 0..yearbook.pages.size { queries += queries_on(yearbook, at) }
  if queries > 0 {
    text.add("The book has {counted(queries, "open query", "open queries")}. ")
    text.add("A queried name counts for nobody.\n")
  }

  "{text}\n{lines.join("")}"
}
