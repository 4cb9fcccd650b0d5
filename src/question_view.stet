// The panel that asks the writer about a name.
import extra/term_ui as ui
import extra/tui { Run, Style }
import ./app { App, Question }
import ./book { Answer }
import ./corrections

pub fn show(edit state: App, question: Question) {
  ui.panel("“{question.mention.text}”", padding: (1, 0), () => {
    ui.text(prompt(state, question), style: Style { bold: true })
    count = question.answers.size
    selected = ui.list("answers", count, question.selected, height: :fixed(min(count, 7)), at => {
      key = shortcut(question.answers[at], at) else ' '
      ui.styled_text(
        [Run { text: "{key}  " }] + described(state, question, question.answers[at]),
        wraps: false,
      )
    })

    state.select_answer(selected)

    if ui.is_pressed(:enter) { state.answer(selected) }
    for at, answer in question.answers {
      if shortcut(answer, at) is some(key) and ui.is_pressed(:char(key)) { state.answer(at) }
    }

    if ui.is_pressed(:escape) { state.close_question() }
  })
}

fn shortcut(answer: Answer, position: Size) -> Char? {
  match answer {
    :student(_) | :check_again => if position < 9 { Char(u8('1' + position)) } else { none }
    :only(_) => 'o'
    :not_a_student => 'x'
  }
}

// These are in the help too, since a long list of students pushes them out of sight.
pub fn keys(question: Question) -> List<(Str, Str)> {
  var listed: List<(Str, Str)> = [("1-9 Enter", "choose")]
  if question.mention.core is not none { listed.push(("o", "only part")) }
  if question.answers.has(:not_a_student) { listed.push(("x", "not a student")) }
  listed + [("^N", "skip"), ("Esc", "close")]
}

fn prompt(state: App, question: Question) -> Text {
  match question.mention.status {
    :queried(query) => query.reason.question
    :linked(name) => "This counts for {state.book.roster.student(name.student).label()}."
    :left_alone => "This is being left alone."
  }
}

fn described(state: App, question: Question, answer: Answer) -> List<Run> {
  match answer {
    :student(name) => {
      student = state.book.roster.student(name.student)
      spelled =
        corrections.spelling_at(state.text(), question.mention.span.start, student, name.form)
      text = if spelled == student.full_name {
        student.label()
      } else {
        "{spelled}, for {student.label()}"
      }

      // Namesakes may have nothing else to tell them apart.
      [Run { text }, Run { text: "  no. {Int(name.student)}", style: Style { dim: true } }]
    }
    :only(core) => [Run { text: "Only “{state.text()[core.start..core.end]}” is the name" }]
    :not_a_student => [Run { text: "Not a student: leave it as typed" }]
    :check_again => [Run { text: "Check it against the roster again" }]
  }
}
