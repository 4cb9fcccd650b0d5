// A newer roster that's waiting to be applied, with what the writer has decided about it.
import ./matching { Matches, Unmatched }
import ./roster { Details, Id, Roster, Row, Student }

// Something to review. A row is known by its position in the file.
pub type Entry =
  | undecided(row: Size)
  | corrected(Id)
  | paired(Id)  // Nothing differs, but the writer made this match and may want to split it.
  | added(row: Size)
  | missing(Id)

pub type Action = pair | call_new | split | decline | remove

pub type Review {
  pub readonly school: Frozen<Roster>,
  pub readonly rows: Frozen<List<Row>>,
  pub readonly matches: Matches,
  paired: Set<Id> = Set(),
  called_new: Set<Size> = Set(),
  pub readonly declined: Set<Size> = Set(),
  pub readonly removed: Set<Id> = Set(),
  pub readonly entries: List<Entry> = [],
}

pub fn Review.new(take school: Frozen<Roster>, take rows: List<Row>) -> Review {
  matches = matching.match_rows(school, rows)
  var review = Review { school, rows: Frozen.of(rows), matches }
  review.list_entries()
  review
}

fn Review.list_entries(edit self) {
  var undecided = List<Entry>(), added = List<Entry>()
  left = Unmatched(@school, @matches)
  for at in @unmatched_rows() {
    is_new = @called_new.has(at) or left.fitting(@rows[at]).is_empty()
    if is_new { added.push(:added(at)) } else { undecided.push(:undecided(at)) }
  }

  var matched = List<Entry>(), missing = List<Entry>()
  for id in @school.students.keys().sorted_by(id => (@school.student(id).sort_key[..], id)) {
    if not @matches.has(id) {
      missing.push(:missing(id))
    } else if @proposed(id) != @school.student(id).details {
      matched.push(:corrected(id))
    } else if @paired.has(id) {
      matched.push(:paired(id))
    }
  }

  @entries = undecided + matched + added + missing
}

fn Review.unmatched_rows(self) -> List<Size> {
  taken = Set.of(@matches.values())
  List.filled_by(@rows.size, at => Size(at)).filter(at => not taken.has(at))
}

pub fn Review.row_of(self, id: Id) -> read Row { @rows[@matches[id]] }

pub fn Review.proposed(self, id: Id) -> Details { @school.proposed(id, @row_of(id)) }

pub data Totals { undecided: Int, corrected: Int, added: Int, missing: Int, unchanged: Int }

pub fn Review.totals(self) -> Totals {
  corrected = @entries.count(entry => entry is :corrected(_))
  Totals {
    undecided: @entries.count(entry => entry is :undecided(_)),
    corrected,
    added: @entries.count(entry => entry is :added(_)),
    missing: @entries.count(entry => entry is :missing(_)),
    unchanged: @matches.size - corrected,
  }
}

pub fn Review.allows(self, action: Action, entry: Entry) -> Bool {
  match action {
    :pair => entry is :undecided(_) | :added(_)
    :call_new => entry is :undecided(_)
    :split => entry is :corrected(id) | :paired(id) and not @is_matched_by_id(id)
    :decline => entry is :corrected(_) | :added(_)
    :remove => entry is :missing(_)
  }
}

fn Review.is_matched_by_id(self, id: Id) -> Bool {
  @school.by_school_id.get(@row_of(id).student.details.school_id) == id
}

// Returns the missing students among these, beginning with any whom the row fits by name.
pub fn Review.partners(self, row: Size, among: [Id]) -> List<Id> {
  fitting = Set.of(Unmatched(@school, @matches).fitting(@rows[row]))
  among.filter(id => not @matches.has(id)).sorted_by(id => not fitting.has(id))
}

pub fn Review.pair(edit self, row: Size, id: Id) {
  require not @matches.has(id) and not @matches.values().has(row)

  @matches[id] = row
  @paired.add(id)
  _ = @declined.swap_remove(row)
  _ = @removed.swap_remove(id)
  @list_entries()
}

pub fn Review.call_new(edit self, row: Size) {
  @called_new.add(row)
  @list_entries()
}

// Returns the row that the student had.
pub fn Review.split(edit self, id: Id) -> Size {
  require @matches.has(id) and not @is_matched_by_id(id)

  row = @matches[id]
  _ = @matches.swap_remove(id)
  _ = @declined.swap_remove(row)
  @list_entries()
  row
}

pub fn Review.toggle_declined(edit self, row: Size) {
  if not @declined.add(row) { _ = @declined.swap_remove(row) }
}

pub fn Review.toggle_removed(edit self, id: Id) {
  require not @matches.has(id)

  if not @removed.add(id) { _ = @removed.swap_remove(id) }
}

spec fn Review.is_updated(self, id: Id, ours: Student, now: Student) -> Bool {
  at = @matches.get(id) else return now == ours
  @rows.get(at) is some(row)
    and roster.has_taken(
      now.details,
      ours.details,
      @school.last_said(id).details,
      row.student.details,
      @declined.has(at),
    )
}

// Returns the roster as it is once the review has been applied.
pub fn Review.updated_roster(self) -> Roster {
  require @totals().undecided == 0

  // Nobody leaves unless they were marked, and a student changes only as their own row says.
  claim every id, student in @school.students {
    if result.students.get(id) is some(now) {
      not @removed.has(id) and @is_updated(id, student, now)
    } else {
      @removed.has(id)
    }
  }

  // A row that repeats the office's spelling never undoes a fix.
  claim every id, at in @matches {
    if @rows.get(at) is some(row)
        and @school.records.get(id) is some(record)
        and row.student.details.has_names_of(record.details)
        and @school.students.get(id) is some(ours)
        and result.students.get(id) is some(now) {
      now.details.has_names_of(ours.details)
    }
  }

  var school = copy @school.value
  for id, at in @matches {
    invariant school.next_id == @school.next_id
    invariant every known, student in @school.students {
      if _rest.has(known) {
        school.students.get(known) == student
          and school.records.get(known) == @school.records.get(known)
      } else {
        school.students.get(known) is some(now) and @is_updated(known, student, now)
      }
    }

    school.take_row(id, @rows[at], @declined.has(at))
  }

  spec corrected = school
  for id in @removed {
    invariant school.next_id == @school.next_id
    invariant every known: Id {
      if @removed.has(known) and not _rest.has(known) {
        not school.students.has(known)
      } else {
        school.students.get(known) == corrected.students.get(known)
      }
    }

    school.remove(id)
  }

  spec kept = school
  for at in @unmatched_rows() {
    invariant school.next_id >= @school.next_id
    invariant every known, _ in @school.students {
      school.students.get(known) == kept.students.get(known)
    }

    if not @declined.has(at) { school.enroll(@rows[at]) }
  }

  school
}
