// The frame around every screen, and the keys that work on all of them.
import extra/term_ui as ui
import extra/tui { Style }
import ./app { App }
import ./write_view

pub fn show(edit state: App) {
  write_view.show(edit state)
  if state.save_problem is some(problem) {
    ui.label("Not saved: {problem}", style: Style { color: :red, bold: true })
  }

  if ui.is_pressed(:char('q'), mods: :ctrl) { ui.quit() }
}
