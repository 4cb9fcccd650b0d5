// The students who are mentioned too rarely.
import extra/term_ui as ui
import extra/tui { Style }
import ./app { App }
import ./reports
import ./tally

const columns = [
  ui.TableColumn { title: "Mentions", width: :fixed(8), align: :right },
  ui.TableColumn { title: "Student", width: :weighted(2) },
  ui.TableColumn { title: "Where" },
]

pub const keys: List<(Str, Str)> = [
  ("↑↓", "scroll"),
  ("+ -", "change the minimum"),
  ("^E", "export the copy and this list"),
]

pub fn show(edit state: App) {
  entries = tally.too_rare(state.book)
  pages = tally.pages_by_student(state.book)
  ui.panel(reports.too_rare_heading(state.book, entries.size), height: :fill, () => {
    state.selected = ui.table_list("rare", columns, entries.size, state.selected, (row, column) => {
      entry = entries[row]
      match column {
        0 => ui.label("{entry.mentions}", align: :right)
        1 => ui.label(state.book.roster.student(entry.student).label())
        else => if pages.get(entry.student) is some(numbers) {
          ui.label(reports.page_list(numbers))
        } else {
          ui.label("not yet mentioned", style: Style { color: :red })
        }
      }
    })

    if ui.is_pressed(:char('+')) or ui.is_pressed(:char('=')) { state.change_minimum(1) }
    if ui.is_pressed(:char('-')) { state.change_minimum(-1) }
  })
}
