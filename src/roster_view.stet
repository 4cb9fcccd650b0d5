// The roster, with a search, and a form for adding or correcting a student.
import extra/term_ui as ui
import extra/tui { Style }
import ./app { App }
import ./tally

const columns = [
  ui.TableColumn { title: "No.", width: :fixed(5), align: :right },
  ui.TableColumn { title: "Surname", width: :weighted(3) },
  ui.TableColumn { title: "First", width: :weighted(2) },
  ui.TableColumn { title: "Preferred", width: :weighted(2) },
  ui.TableColumn { title: "Grade", width: :fixed(5) },
  ui.TableColumn { title: "Note", width: :weighted(2) },
  ui.TableColumn { title: "ID", width: :at_most(16) },
  ui.TableColumn { title: "Mentions", width: :fixed(8), align: :right },
]

pub fn keys(state: App) -> List<(Str, Str)> {
  if state.form is not none {
    return [("Tab", "next field"), ("Enter", "save"), ("Esc", "cancel")]
  }

  [("↑↓", "choose"), ("Enter", "correct or remove"), ("+", "add a student")]
}

pub fn show(edit state: App) {
  // The search would take this key as text.
  ui.intercept_keys(event => {
    is_adding = state.form is none and event is :key(:char('+'), :plain)
    if is_adding { state.open_form(none) }
    is_adding
  })

  title = "Roster of {state.book.roster.students.size.with_noun("student", "students")}"
  ui.panel(title, height: :fill, () => {
    is_entered = ui.text_input("search", edit state.search, placeholder: "Type to search")
    if ui.has_changed("searched", state.search) { state.selected = 0 }

    ids = state.book.directory.look_up(state.search)
    counts = tally.counts(state.book)
    state.selected = ui.table_list(
      "students",
      columns,
      ids.size,
      state.selected,
      takes_focus: false,
      (row, column) => {
        details = state.book.roster.student(ids[row]).details
        match column {
          0 => ui.label("{Int(ids[row])}", style: Style { dim: true }, align: :right)
          1 => ui.label(details.last)
          2 => ui.label(details.first)
          3 => ui.label(details.preferred)
          4 => ui.label(details.grade)
          5 => ui.label(details.note)
          6 => ui.label(details.school_id)
          else => ui.label("{counts.get(ids[row]) else 0}", align: :right)
        }
      },
    )
    if is_entered and ids.get(state.selected) is some(id) { state.open_form(id) }
  })

  student_form(edit state)
}

fn student_form(edit state: App) {
  var form = state.form else return
  var is_submitted = false, is_removed = false, is_canceled = false
  title = if form.id is none { "Add a student" } else { "Correct a student" }
  ui.dialog("student", title, width: :fixed(56), () => {
    is_submitted = [
      field("First name", edit form.details.first),
      field("Preferred name", edit form.details.preferred),
      field("Surname", edit form.details.last),
      field("Grade", edit form.details.grade),
      field("Note", edit form.details.note),
      field("School ID", edit form.details.school_id),
    ].has(true)
    ui.label(form.problem, style: Style { color: :red })
    is_removed = form.id is not none and ui.button("remove", "Remove from the roster")
    is_canceled = ui.is_pressed(:escape)
  })

  id = form.id
  state.form = if is_canceled { none } else { form }
  if is_submitted { state.submit_form() }
  if is_removed and id is some(known) { state.remove_student(known) }
}

// Returns true at Enter.
fn field(title: Str, edit value: Text) -> Bool {
  var is_entered = false
  ui.row(() => {
    ui.label(title, style: Style { dim: true }, width: :fixed(16))
    is_entered = ui.text_input(title, edit value)
  })

  is_entered
}
