part of app

// A mention on the current page that the writer is being asked about.
pub data Question { mention: Mention, answers: List<Answer>, selected: Size = 0 }

fn App.ask_about(edit self, take mention: Mention) {
  @suggestions = none
  answers = @book.answers_for(mention).map(answer => match answer {
    :student(name) => Answer.student(@book.in_clear_form(@page, mention.span, name))
    else => answer
  })

  @question = Question { answers, mention }
}

fn first_query(page: Page, from: Size) -> Mention? {
  page.mentions.first_where(mention => mention.span.start >= from and mention.status is :queried(_))
}

// Asks the query after the one that's open, or else this page's first. It goes on through the later
// pages, and then around to the start.
pub fn App.ask_next_query(edit self) {
  from = @question?.mention.span.end else 0
  for step in 0..=@book.pages.size {
    page = (@page + step) % @book.pages.size
    mention = first_query(@book.pages[page], if step == 0 { from } else { 0 }) else continue
    @go_to(:write)
    if page != @page { @turn_to(page) }
    return @ask_about(mention)
  }

  @notice = "There are no open queries."
}

pub fn App.mention_at_cursor(self) -> Mention? {
  @current_page().mentions.first_where(mention => mention.span.start <= @cursor <= mention.span.end)
}

pub fn App.ask_at_cursor(edit self) {
  mention = @mention_at_cursor() else {
    @notice = "Move the cursor to a name first."
    return
  }

  @ask_about(mention)
}

pub fn App.close_question(edit self) { @question = none }

pub fn App.select_answer(edit self, position: Size) {
  if edit @question is some(open) { open.selected = position }
}

// The cursor stays with the words that it was at, so that the writer can carry on from there.
pub fn App.answer(edit self, position: Size) {
  open = @question.take() else panic("a question is open")
  span = open.mention.span
  page = @page
  size_before = @text().size
  end = @change((edit yearbook) => yearbook.settle(page, span, open.answers[position]))
  if @cursor > span.start { @move_to(max(@cursor + @text().size - size_before, end)) }
  if first_query(@current_page(), end) is some(next) { @ask_about(next) }
}
