part of app

// Opens the review of a newer roster, or applies it at once if there's nothing to review.
pub fn App.take_in(edit self, take rows: List<Row>) {
  update = Review(@book.roster, rows)
  if update.entries.is_empty() {
    return @apply(update, "The roster was taken in, with nothing to review.")
  }

  @review = update
}

fn App.apply(edit self, update: Review, message: Str) {
  @change((edit yearbook) => yearbook.change_roster(update.updated_roster()))
  @close_review()
  @turn_to(@page)
  @announce(message)
}

pub fn App.apply_review(edit self) {
  update = @review else panic("a review is open")
  undecided = update.totals().undecided
  if undecided > 0 {
    @notice = "Not applied: {undecided.with_noun("row is", "rows are")} undecided. Pair each with p, or call it new with n."
    return
  }

  @apply(update, "The roster was updated. Ctrl-Z takes it all back.")
}

pub fn App.cancel_review(edit self) {
  @close_review()
  @notice = "The update was cancelled, and the book is as it was."
}

fn App.close_review(edit self) {
  @review = none
  @go_to(:write)
}

// A row for which a missing student is being chosen.
pub data Pairing { row: Size, search: Text = "", selected: Size = 0 }

// Acts on the review's selected entry.
pub fn App.decide(edit self, action: Action) {
  edit update = @review else panic("a review is open")
  match (action, update.entries[@selected]) {
    (:pair, :undecided(row) | :added(row)) => @pairing = Pairing { row }
    (:call_new, :undecided(row)) => update.call_new(row)
    (:split, :corrected(id) | :paired(id)) => {
      row = update.split(id)
      @selected = update.entries.find_where(each => each == :undecided(row) or each == :added(row))
        else panic("every unmatched row is listed")
    }
    (:decline, :corrected(id)) => update.toggle_declined(update.matches[id])
    (:decline, :added(row)) => update.toggle_declined(row)
    (:remove, :missing(id)) => update.toggle_removed(id)
    else => panic("only the actions that an entry allows are offered")
  }
}

pub fn App.pair_with(edit self, id: Id) {
  pairing = @pairing.take() else panic("a row is being paired")
  edit update = @review else panic("a review is open")

  // allow(slow-guard): it runs once for a key, and pairing lists every entry again anyway.
  update.pair(pairing.row, id)
}
