// The frame around every screen, and the keys that work on all of them.
import extra/term_ui as ui
import extra/tui { Run, Style }
import ./app { App, Screen }
import ./pages_view
import ./reports
import ./review_view
import ./roster_view
import ./tally
import ./tally_view
import ./write_view

pub fn show(edit state: App) {
  ui.intercept_keys(event => handle(edit state, event))
  title_bar(state)
  if copy state.review is some(update) {
    review_view.show(edit state, update)
  } else {
    show_screen(edit state)
  }

  if state.save_problem is some(problem) {
    ui.label("Not saved: {problem}", style: Style { color: :red, bold: true })
  }

  if state.notice.is_empty() {
    key_help(keys_now(state))
  } else {
    ui.text(state.notice, style: Style { color: :cyan })
  }
}

fn show_screen(edit state: App) {
  match state.screen {
    :write => write_view.show(edit state)
    :pages => pages_view.show(edit state)
    :roster => roster_view.show(edit state)
    :tally => tally_view.show(edit state)
  }

  if state.screen is not :write and ui.is_pressed(:escape) { state.go_to(:write) }
}

fn title_bar(state: App) {
  ui.row(gap: 1, () => {
    for screen in Screen.all {
      is_shown = screen == state.screen and state.review is none
      ui.label(" {screen.key} {screen.title}", style: Style {
        bold: is_shown,
        underline: is_shown,
        dim: not is_shown,
      })
    }

    ui.spacer()
    unmentioned = state.book.roster.students.size - tally.counts(state.book).size
    queries = state.book.query_count()
    if queries > 0 {
      ui.label("{reports.open_queries(queries)},", style: Style { color: :yellow })
    }

    ui.label("{unmentioned.with_commas()} unmentioned ")
  })
}

fn handle(edit state: App, event: tui.Event) -> Bool {
  state.notice.clear()
  match event {
    :key(:char('q'), :ctrl) => ui.quit()
    // Behind a form or a review, the book and the screen stay as they are. Ctrl-Z would otherwise
    // suspend.
    _ if state.form is not none or state.review is not none =>
      return event is :key(:char('z'), :ctrl)
    :key(:char('n'), :ctrl) => state.ask_next_query()
    :key(:char('p'), :ctrl) => state.go_to(:pages)
    :key(:char('r'), :ctrl) => state.go_to(:roster)
    :key(:char('t'), :ctrl) => state.go_to(:tally)
    :key(:char('e'), :ctrl) => state.wants_export = true
    :key(:char('z'), :ctrl) => state.undo()
    :key(:char('y'), :ctrl) => state.redo()
    else => return false
  }

  true
}

fn keys_now(state: App) -> List<(Str, Str)> {
  if state.review is some(update) { return review_view.keys(state, update) }

  match state.screen {
    :write => write_view.keys(state)
    :pages => pages_view.keys
    :roster => roster_view.keys(state)
    :tally => tally_view.keys
  }
}

fn key_help(keys: [(Str, Str)]) {
  ui.styled_text(keys.flat_map(((key, action)) => [
    Run { text: key, style: Style { bold: true } },
    Run { text: " {action}  ", style: Style { dim: true } },
  ]))
}
