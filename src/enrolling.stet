part of app

// A student's details as they're being typed. A new student has no id yet.
pub data StudentForm { id: Id?, details: Details, problem: Text = "" }

pub fn App.open_form(edit self, id: Id?) {
  details = if id is some(known) {
    @book.roster.student(known).details
  } else {
    Details { first: "" }
  }

  @form = StudentForm { id, details }
}

// The form stays open if its names or its ID can't be used.
pub fn App.submit_form(edit self) {
  edit form = @form else panic("a form is open")
  student = Student(form.details) catch problem {
    form.problem = "Not saved: {problem.message}."
    return
  }

  if @book.roster.clash(student, except: form.id) is some(holder) {
    form.problem = "Not saved: that ID belongs to {@book.roster.student(holder).full_name}."
    return
  }

  target = form.id
  @form = none
  if target is some(id) { @correct(id, student) } else { @add_student(student) }
}

fn App.add_student(edit self, student: Student) {
  _ = @change((edit yearbook) => yearbook.add_student(student))
  @announce("{student.full_name} was added.")
}

fn App.correct(edit self, id: Id, student: Student) {
  if student == @book.roster.student(id) { return }
  before = @book.pages
  @change((edit yearbook) => yearbook.correct_student(id, student))

  // The cursor's offset means nothing in a text that has been respelled.
  if @text() != before[@page].draft.text { @turn_to(@page) }

  var changed = 0
  for at, page in @book.pages {
    if page.draft.text != before[at].draft.text { changed += 1 }
  }

  @announce(
    "{student.full_name} was corrected, which changed {changed.with_noun("page", "pages")}."
  )
}

pub fn App.remove_student(edit self, id: Id) {
  name = copy @book.roster.student(id).full_name
  @form = none
  @change((edit yearbook) => yearbook.remove_student(id))
  @announce("{name} was removed. Ctrl-Z brings them back.")
}
