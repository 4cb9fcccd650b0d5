// The list of pages, each known by its first line.
import extra/term_ui as ui
import extra/tui { Style }
import ./app { App }

const columns = [
  ui.TableColumn { title: "Page", width: :fixed(4), align: :right },
  ui.TableColumn { title: "Begins" },
  ui.TableColumn { title: "Mentions", width: :fixed(8), align: :right },
  ui.TableColumn { title: "Queries", width: :fixed(7), align: :right },
]

pub const keys: List<(Str, Str)> = [
  ("Enter", "write"),
  ("a", "add a page"),
  ("[ ]", "move it"),
  ("Del", "remove it"),
]

pub fn show(edit state: App) {
  ui.panel("Pages", height: :fill, () => {
    selected = ui.table_list("pages", columns, state.book.pages.size, state.page, (row, column) => {
      page = state.book.pages[row]
      match column {
        0 => ui.label("{row + 1}", align: :right)
        1 => ui.label(page.draft.text.trim_start().cut('\n').0)
        2 => ui.label(
          "{page.mentions.count(mention => mention.status is :linked(_))}",
          align: :right,
        )
        else => if page.query_count() > 0 {
          ui.label("{page.query_count()}", style: Style { color: :yellow }, align: :right)
        }
      }
    })

    if selected != state.page { state.turn_to(selected) }

    if ui.is_pressed(:enter) { state.go_to(:write) }
    if ui.is_pressed(:char('a')) { state.add_page() }
    if ui.is_pressed(:char('[')) { state.move_page(-1) }
    if ui.is_pressed(:char(']')) { state.move_page(1) }
    if ui.is_pressed(:delete) { state.remove_page() }
  })
}
