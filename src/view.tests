// Random sessions at the keyboard, checked against the rules after every step.
import ./book { Book }
import ./book_json
import ./driver { Driver, backspace, ctrl, delete, down, escape, home, left, up }
import ./roster { Id }
import ./samples

table Step        | keys: Text {
  namesake        | "Alex Kim, "
  sibling         | "Dana Kim"
  surname         | "Kim"
  long_name       | "Ana de la Cruz. "
  near_miss       | "Maya Chne "
  stranger        | "Pat "
  accent          | "e\u{308}"
  space           | " "
  enter           | "\r"
  tab             | "\t"
  erase           | backspace
  remove          | delete
  go_left         | left.repeat(3)
  go_up           | up
  go_down         | down
  go_home         | home
  cancel          | escape
  first_answer    | "{ctrl('n')}1"
  second_answer   | "{ctrl('n')}2"
  leave_alone     | "{ctrl('n')}x"
  only_part       | "{ctrl('n')}o"
  this_name       | ctrl('k')
  new_page        | "{ctrl('p')}a"
  pages           | ctrl('p')
  roster          | ctrl('r')
  tally           | ctrl('t')
  correct_surname | "{ctrl('r')}kim\r\t\tm\r{escape}"
  make_namesake   | "{ctrl('r')}+Dana\t\tKim\r{escape}"
  remove_student  | "{ctrl('r')}kim\r\t\t\t\t\t\r{escape}"
  undo            | ctrl('z')
  redo            | ctrl('y')
}

type Steps = List<Step> where it.size <= 30

// This works from the roster's details and the page's text, and shares no code with the linker.
fn expect_rules_hold(yearbook: Book) {
  for page in yearbook.pages {
    var named = List<Id>(), end = 0
    for mention in page.mentions {
      text = page.draft.text[mention.span.start..mention.span.end]
      expect mention.span.start >= end and mention.text == text
      end = mention.span.end

      :linked(name) = mention.status else continue
      details = yearbook.roster.student(name.student).details
      if [details.first, details.preferred].any(given => text == "{given} {details.last}".trim()) {
        named.push_unique(name.student)
      } else {
        expect named.filter(id => {
          other = yearbook.roster.student(id).details
          [other.first, other.preferred, other.last].any(
            part => part.lower_ascii() == text.lower_ascii()
          )
        }) == [name.student]
      }
    }
  }
}

test "no keys break a rule, and all that they do can be saved and undone" (steps: Steps) {
  var writer = Driver(["Dana Kim met Alex Kim. Kim"])
  original = book_json.encode(writer.state.book)
  for step in steps {
    _ = writer.press(step.keys)
    expect_rules_hold(writer.state.book)
  }

  saved = book_json.encode(writer.state.book)
  expect samples.shown(book_json.decode(saved)) == samples.shown(writer.state.book)

  _ = writer.press(escape)
  while not writer.press(ctrl('z')).contains("nothing to undo") {}
  expect book_json.encode(writer.state.book) == original
}

test "every screen can be drawn on a tiny terminal" {
  var writer = Driver(["Dana Kim met Alex Kim. Kim"], (each(0, 1, 5, 20), each(0, 1, 4, 7)))
  for keys in [" Al", down, ctrl('n'), ctrl('p'), ctrl('t'), ctrl('r'), "\r"] {
    _ = writer.press(keys)
  }

  expect writer.state.form is not none
}
