part of app

// Opens the review of a newer roster, or applies it at once if there's nothing to review.
pub fn App.take_in(edit self, take rows: List<Row>) {
  update = Review(@book.roster, rows)
  if update.entries.is_empty() {
    return @apply(update, "The roster was taken in, with nothing to review.")
  }

  @review = update
}

fn App.apply(edit self, update: Review, message: Str) {
  @change((edit yearbook) => yearbook.change_roster(update.updated_roster()))
  @close_review()
  @turn_to(@page)
  @announce(message)
}

pub fn App.apply_review(edit self) {
  update = @review else panic("a review is open")
  undecided = update.totals().undecided
  if undecided > 0 {
    @notice = "Not applied: {undecided.with_noun("row is", "rows are")} undecided. Pair each with p, or call it new with n."
    return
  }

  @apply(update, "The roster was updated. Ctrl-Z takes it all back.")
}

pub fn App.cancel_review(edit self) {
  @close_review()
  @notice = "The update was cancelled, and the book is as it was."
}

fn App.close_review(edit self) {
  @review = none
  @go_to(:write)
}
