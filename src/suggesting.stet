part of app

pub data Suggestions { completion: Completion, selected: Size = 0 }

// Names are offered unasked once two letters of a capitalized word fit one.
fn App.suggest(edit self) {
  found = @book.directory.complete(@text(), @cursor) else return
  typed = @text()[found.span.start..found.span.end]
  looks_like_name = typed.char_count() >= 2
    and typed.bytes.last() is not some(' ' | '-' | '\'')
    and words.split(typed).any(word => word.is_capitalized and not word.is_everyday)
  is_finished = found.students is [only] and @book.roster.student(only).has_full_name(typed)
  if looks_like_name and not is_finished { @suggestions = Suggestions { completion: found } }
}

// Takes the selected suggestion or the only one, or else lists them.
pub fn App.complete(edit self) {
  if @suggestions is some(open) {
    return @accept(open.completion.span, open.completion.students[open.selected])
  }

  found = @book.directory.complete(@text(), @cursor) else {
    @notice = "No student's name begins like that."
    return
  }

  if found.students is [only] {
    @accept(found.span, only)
  } else {
    @suggestions = Suggestions { completion: found }
  }
}

fn App.accept(edit self, typed: Span, student: Id) {
  page = @page
  (span, name) = @book.completed(page, typed, student)
  size_before = @text().size
  written = @change((edit yearbook) => yearbook.write_name(page, span, name))

  // The cursor stays after anything that was typed beyond the name.
  @move_to(max(typed.end + @text().size - size_before, written.end))
}

pub fn App.move_suggestion(edit self, step: Int) {
  if edit @suggestions is some(open) {
    open.selected = (open.selected + step).floor_mod(open.completion.students.size)
  }
}

pub fn App.close_suggestions(edit self) { @suggestions = none }
