// What a newer roster would change, and the keys that decide it.
import extra/term_ui as ui
import extra/tui { Style }
import ./app { App }
import ./review { Action, Entry, Review }
import ./roster { Details, Id, Student }
import ./tally

table help(action: Action, is_taking_back: Bool) -> (Str, Str) {
  :pair     | _     => ("p", "pair with a missing student")
  :call_new | _     => ("n", "new")
  :split    | _     => ("s", "split")
  :decline  | false => ("d", "decline")
  :decline  | true  => ("d", "accept")
  :remove   | false => ("r", "remove")
  :remove   | true  => ("r", "keep")
}

fn shortcut(action: Action) -> Char { Char(help(action, false).0[0]) }

pub fn keys(state: App, update: Review) -> List<(Str, Str)> {
  if state.pairing is not none {
    return [("↑↓", "choose"), ("Enter", "pair"), ("Esc", "go back")]
  }

  entry = update.entries[state.selected]
  var listed: List<(Str, Str)> = [("↑↓", "choose")]
  for action in Action.all {
    if update.allows(action, entry) { listed.push(help(action, is_marked(update, entry))) }
  }

  listed + [("a", "apply all"), ("Esc", "cancel")]
}

pub fn show(edit state: App, update: Review) {
  counts = tally.counts(state.book)
  ui.panel("Review the newer roster", height: :fill, padding: (1, 0), () => {
    ui.text(summary(update), style: Style { bold: true })
    ui.separator()
    state.selected = ui.list(
      "entries",
      update.entries.size,
      state.selected,
      at => show_entry(update, update.entries[at], counts),
    )

    entry = update.entries[state.selected]
    for action in Action.all {
      if update.allows(action, entry) and ui.is_pressed(:char(shortcut(action))) {
        state.decide(action)
      }
    }

    if ui.is_pressed(:char('a')) { state.apply_review() }
    if ui.is_pressed(:escape) { state.cancel_review() }
  })

  pairing_dialog(edit state, update, counts)
}

fn pairing_dialog(edit state: App, update: Review, counts: Map<Id, Int>) {
  var pairing = state.pairing else return
  var chosen: Id? = none, is_canceled = false
  ui.dialog(
    "pairing",
    "Pair with a missing student",
    width: :percent(90),
    height: :percent(70),
    () => {
      ui.text(described(update.rows[pairing.row].student), style: Style { bold: true })
      is_entered = ui.text_input("search", edit pairing.search, placeholder: "Type to search")
      if ui.has_changed("searched", pairing.search) { pairing.selected = 0 }

      ids = update.partners(pairing.row, state.book.directory.look_up(pairing.search))
      if ids.is_empty() { ui.label("No missing student was found.") }
      pairing.selected = ui.list(
        "missing",
        ids.size,
        pairing.selected,
        takes_focus: false,
        at => ui.text(with_mentions(update, ids[at], counts)),
      )
      if is_entered { chosen = ids.get(pairing.selected) }
      is_canceled = ui.is_pressed(:escape)
    },
  )

  state.pairing = if is_canceled { none } else { pairing }
  if chosen is some(id) { state.pair_with(id) }
}

fn summary(update: Review) -> Text {
  totals = update.totals()
  [
    "{totals.undecided.with_commas()} undecided",
    "{totals.corrected.with_commas()} corrected",
    "{totals.added.with_commas()} new",
    "{totals.missing.with_commas()} missing",
    "{totals.unchanged.with_commas()} unchanged",
  ].join(", ")
}

fn show_entry(update: Review, entry: Entry, counts: Map<Id, Int>) {
  ui.row(gap: 1, () => {
    ui.label(heading(entry), style: Style { bold: true }, width: :fixed(9))
    ui.text(lines(update, entry, counts).join("\n  "), width: :fill)
    ui.label(
      decision(entry, is_marked(update, entry)),
      style: Style { color: :yellow },
      width: :fixed(8),
    )
  })
}

table heading(entry: Entry) -> Str {
  :undecided(_) => "Undecided"
  :corrected(_) => "Corrected"
  :paired(_)    => "Paired"
  :added(_)     => "New"
  :missing(_)   => "Missing"
}

// Whether it has been declined, or marked for removal.
fn is_marked(update: Review, entry: Entry) -> Bool {
  match entry {
    :corrected(id) => update.declined.has(update.matches[id])
    :added(row) => update.declined.has(row)
    :missing(id) => update.removed.has(id)
    :undecided(_) | :paired(_) => false
  }
}

table decision(entry: Entry, has_mark: Bool) -> Str {
  :missing(_) | true  => "remove"
  :missing(_) | false => "stays"
  _           | true  => "declined"
  _           | false => ""
}

fn lines(update: Review, entry: Entry, counts: Map<Id, Int>) -> List<Text> {
  match entry {
    :undecided(row) | :added(row) => [described(update.rows[row].student)]
    :missing(id) => [with_mentions(update, id, counts)]
    :corrected(id) | :paired(id) => {
      before = update.school.student(id).details
      after = Details {
        ..update.proposed(id),
        school_id: update.row_of(id).student.details.school_id,
      }

      [with_mentions(update, id, counts)] + differences(before, after)
    }
  }
}

fn described(student: Student) -> Text {
  school_id = student.details.school_id
  label = student.label(:curly)
  if school_id.is_empty() { label } else { "{label}, ID {school_id}" }
}

// Namesakes may have nothing but their numbers to tell them apart.
fn with_mentions(update: Review, id: Id, counts: Map<Id, Int>) -> Text {
  mentions = (counts.get(id) else 0).with_noun("mention", "mentions")
  "{described(update.school.student(id))}, no. {Int(id)}, {mentions}"
}

fn differences(before: Details, after: Details) -> List<Text> {
  fields: List<(Str, Str, Str)> = [
    ("first name", before.first, after.first),
    ("preferred name", before.preferred, after.preferred),
    ("surname", before.last, after.last),
    ("grade", before.grade, after.grade),
    ("note", before.note, after.note),
    ("ID", before.school_id, after.school_id),
  ]
  fields
    .filter(((_, was, now)) => now != was and not now.is_empty())
    .map(((title, was, now)) => "{title}: {if was.is_empty() { "(none)" } else { was }} → {now}")
}
