// The two things that the committee takes away.
import ./book { Book }
import ./tally

// A page that still has queries says so in its heading, so that it isn't printed by mistake.
pub fn copy_text(yearbook: Book) -> Text {
  var pages = List<Text>()
  for at, page in yearbook.pages {
    warning: Text = if page.query_count() == 0 {
      ""
    } else {
      " ({open_queries(page.query_count())})"
    }

    pages.push("=== Page {at + 1}{warning} ===\n{page.draft.text.trim_end()}\n")
  }

  pages.join("\n")
}

pub fn too_rare_text(yearbook: Book) -> Text {
  entries = tally.too_rare(yearbook)
  pages = tally.pages_by_student(yearbook)
  var text = "{too_rare_heading(yearbook, entries.size)}\n"
  if yearbook.query_count() > 0 {
    text.add(
      "The book has {open_queries(yearbook.query_count())}. A queried name counts for nobody.\n"
    )
  }

  text.add("\n")
  for entry in entries {
    text.add("{entry.mentions}  {yearbook.roster.student(entry.student).label()}")
    if pages.get(entry.student) is some(numbers) { text.add(", on {page_list(numbers)}") }
    text.add("\n")
  }

  text
}

pub fn too_rare_heading(yearbook: Book, count: Size) -> Text {
  minimum = yearbook.minimum.with_noun("mention", "mentions")
  "Fewer than {minimum}: {count.with_commas()} of {yearbook.roster.students.size.with_noun("student", "students")}"
}

pub fn open_queries(count: Int) -> Text { count.with_noun("open query", "open queries") }

pub fn page_list(numbers: [Int]) -> Text {
  "{if numbers.size == 1 { "page" } else { "pages" }} {numbers.map(number => "{number}").join(", ")}"
}
