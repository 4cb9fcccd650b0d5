// The frame around every screen, and the keys that work on all of them.
import extra/term_ui as ui
import extra/tui { Run, Style }
import ./app { App }
import ./question_view
import ./write_view

pub fn show(edit state: App) {
  ui.intercept_keys(event => handle(edit state, event))
  write_view.show(edit state)
  if state.save_problem is some(problem) {
    ui.label("Not saved: {problem}", style: Style { color: :red, bold: true })
  }

  if state.notice.is_empty() {
    key_help(keys_now(state))
  } else {
    ui.text(state.notice, style: Style { color: :cyan })
  }
}

fn handle(edit state: App, event: tui.Event) -> Bool {
  state.notice.clear()
  match event {
    :key(:char('n'), :ctrl) => state.ask_next_query()
    :key(:char('q'), :ctrl) => ui.quit()
    else => return false
  }

  true
}

fn keys_now(state: App) -> List<(Str, Str)> {
  if state.question is some(question) { return question_view.keys(question) }
  if state.suggestions is not none {
    return [("Tab", "write this name"), ("↑↓", "choose"), ("Esc", "close")]
  }

  [("Tab", "complete"), ("^N", "next query"), ("^K", "this name"), ("^Q", "quit")]
}

fn key_help(keys: [(Str, Str)]) {
  ui.styled_text(keys.flat_map(((key, action)) => [
    Run { text: key, style: Style { bold: true } },
    Run { text: " {action}  ", style: Style { dim: true } },
  ]))
}
