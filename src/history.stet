part of app

// Each step keeps a version of the pages that it changed, so the oldest have to go some time.
const max_undo_steps = 500

data Version { book: Book, page: Size, cursor: Size }

fn App.version(self) -> Frozen<Version> {
  Frozen.of(Version { book: @book, page: @page, cursor: @cursor })
}

// Every change to the book goes through here. With `extends_step`, it's undone with the one before.
fn App.change<R: Owned>(edit self, extends_step: Bool = false, apply: fn(edit Book) -> R) -> R {
  if not extends_step { @past.push(@version()) }
  if @past.size > max_undo_steps { _ = @past.remove(0) }
  @future.clear()
  @revision += 1
  @is_typing_word = false
  apply(edit @book)
}

pub fn App.undo(edit self) {
  earlier = @past.pop() else return @notice.add("There's nothing to undo.")
  @future.push(@version())
  @restore(earlier)
}

pub fn App.redo(edit self) {
  later = @future.pop() else return @notice.add("There's nothing to redo.")
  @past.push(@version())
  @restore(later)
}

fn App.restore(edit self, version: Version) {
  @book = version.book
  @page = version.page
  @move_to(version.cursor)
  @question = none
  @revision += 1
}
