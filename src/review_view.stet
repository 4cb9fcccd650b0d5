// What a newer roster would change, and the keys that decide it.
import extra/term_ui as ui
import extra/tui { Style }
import ./app { App }
import ./review { Entry, Review }
import ./roster { Details, Id, Student }
import ./tally

pub fn keys() -> List<(Str, Str)> { [("↑↓", "choose"), ("a", "apply all"), ("Esc", "cancel")] }

pub fn show(edit state: App, update: Review) {
  counts = tally.counts(state.book)
  ui.panel("Review the newer roster", height: :fill, padding: (1, 0), () => {
    ui.text(summary(update), style: Style { bold: true })
    ui.separator()
    state.selected = ui.list(
      "entries",
      update.entries.size,
      state.selected,
      at => show_entry(update, update.entries[at], counts),
    )

    if ui.is_pressed(:char('a')) { state.apply_review() }
    if ui.is_pressed(:escape) { state.cancel_review() }
  })
}

fn summary(update: Review) -> Text {
  totals = update.totals()
  [
    "{totals.undecided.with_commas()} undecided",
    "{totals.corrected.with_commas()} corrected",
    "{totals.added.with_commas()} new",
    "{totals.missing.with_commas()} missing",
    "{totals.unchanged.with_commas()} unchanged",
  ].join(", ")
}

fn show_entry(update: Review, entry: Entry, counts: Map<Id, Int>) {
  ui.row(gap: 1, () => {
    ui.label(heading(entry), style: Style { bold: true }, width: :fixed(9))
    ui.text(lines(update, entry, counts).join("\n  "), width: :fill)
    ui.label(decision(update, entry), style: Style { color: :yellow }, width: :fixed(8))
  })
}

table heading(entry: Entry) -> Str {
  :undecided(_) => "Undecided"
  :corrected(_) => "Corrected"
  :paired(_)    => "Paired"
  :added(_)     => "New"
  :missing(_)   => "Missing"
}

fn decision(update: Review, entry: Entry) -> Str {
  match entry {
    :corrected(id) if update.declined.has(update.matches[id]) => "declined"
    :added(row) if update.declined.has(row) => "declined"
    :missing(id) => if update.removed.has(id) { "remove" } else { "stays" }
    else => ""
  }
}

fn lines(update: Review, entry: Entry, counts: Map<Id, Int>) -> List<Text> {
  match entry {
    :undecided(row) | :added(row) => [described(update.rows[row].student)]
    :missing(id) => [with_mentions(update, id, counts)]
    :corrected(id) | :paired(id) => {
      before = update.school.student(id).details
      after = Details {
        ..update.proposed(id),
        school_id: update.row_of(id).student.details.school_id,
      }

      [with_mentions(update, id, counts)] + differences(before, after)
    }
  }
}

fn described(student: Student) -> Text {
  school_id = student.details.school_id
  label = student.label(:curly)
  if school_id.is_empty() { label } else { "{label}, ID {school_id}" }
}

// Namesakes may have nothing but their numbers to tell them apart.
fn with_mentions(update: Review, id: Id, counts: Map<Id, Int>) -> Text {
  mentions = (counts.get(id) else 0).with_noun("mention", "mentions")
  "{described(update.school.student(id))}, no. {Int(id)}, {mentions}"
}

fn differences(before: Details, after: Details) -> List<Text> {
  fields: List<(Str, Str, Str)> = [
    ("first name", before.first, after.first),
    ("preferred name", before.preferred, after.preferred),
    ("surname", before.last, after.last),
    ("grade", before.grade, after.grade),
    ("note", before.note, after.note),
    ("ID", before.school_id, after.school_id),
  ]
  fields
    .filter(((_, was, now)) => now != was and not now.is_empty())
    .map(((title, was, now)) => "{title}: {if was.is_empty() { "(none)" } else { was }} → {now}")
}
