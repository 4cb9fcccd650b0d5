// These tests run the real main on a simulated machine.
import extra/tui
import server/scenarios {
  HostProcess, becomes_true, power_loss, read_file, run_command, set_disk_fault, start_command,
  wait, write_file,
}
import ./driver { Driver, ctrl, escape }
import ./samples
import ./sessions { Steps }

const roster_file = "first,last\nMaya,Chen\nAlex,Kim\nAlex,Kim\n"
const quit = "\x11"

fn with_machine(scene: fn()) {
  scenarios.run(main, autostart: false, files: [("roster.csv", roster_file)], scene)
}

fn screen(editor: HostProcess) -> Text {
  var pane = tui.Pane.new(80, 24, 0)
  _ = pane.push(editor.terminal_output().bytes)
  pane.frame(0).text()
}

// Types the keys, and waits for the screen to show the text.
fn press(editor: HostProcess, keys: Str, expected: Str) {
  editor.type_text(keys)
  expect becomes_true(2s, () => screen(editor).contains(expected))
}

fn start(arguments: Str = "book --roster roster.csv") -> HostProcess {
  editor = start_command(arguments, has_terminal: true)
  expect becomes_true(2s, () => screen(editor).contains("Page 1"))
  editor
}

fn saved_book() -> Text {
  samples.shown(book_json.decode(read_file("book/book.json") else panic("the book was saved")))
}

fn refusal(arguments: Str) -> Text {
  result = run_command(arguments)
  expect result.exit_code == 1
  result.stderr
}

test "the last keys before quitting are saved, and the book opens again" with scenarios {
  with_machine(() => {
    first = start()
    first.type_text("Maya Chen ran.{quit}")
    expect first.wait_for_exit(1s) == 0

    second = start("book")
    second.type_text(" Chen won.\x03")
    expect second.wait_for_exit(1s) == 130
    expect saved_book() == "[Maya Chen=1] ran. [Chen=1] won."
  })
}

test "a signal loses nothing" with scenarios {
  with_machine(() => {
    editor = start()
    press(editor, "Hello", "Hello")
    editor.signal(each(:term, :hup))
    expect editor.wait_for_exit(5s) is not none
    expect saved_book() == "Hello"
  })
}

test "a power cut loses no more than the last second, even while typing never pauses"
    with scenarios {
  with_machine(() => {
    editor = start()
    for _ in 0..30 {
      editor.type_text("a")
      wait(100ms)
    }

    power_loss()
    expect saved_book().starts_with("a".repeat(20))
  })
}

test "a second editor can't open the book until the first has quit" with scenarios {
  with_machine(() => {
    first = start()
    expect refusal("book") == "yearbook: that book is open in another editor\n"
    first.type_text("Mine{quit}")
    expect first.wait_for_exit(1s) == 0
    expect screen(start("book")).contains("Mine")
  })
}

test "a failed save is shown, and tried again" with scenarios {
  with_machine(() => {
    editor = start()
    set_disk_fault(:full)
    press(editor, "Hello", "Not saved")
    set_disk_fault(:ok)
    expect becomes_true(2s, () => not screen(editor).contains("Not saved"))
    expect saved_book() == "Hello"
  })
}

test "a book that can't be saved at the end is printed" with scenarios {
  with_machine(() => {
    editor = start()
    set_disk_fault(:full)
    editor.type_text("Hello{quit}")
    expect editor.wait_for_exit(5s) == 1
    expect editor.terminal_output().contains(`"text": "Hello"`)
  })
}

test "a damaged book is left as it is" with scenarios {
  with_machine(() => {
    write_file("book/book.json", "shopping list")
    expect refusal("book").contains("book.json is damaged")
    expect read_file("book/book.json") == "shopping list"
  })
}

test "a roster is refused if it's missing or bad" with scenarios {
  with_machine(() => {
    write_file("bad.csv", "first,last\n,Kim\n")
    expect refusal("book --roster none.csv").contains("no such file")
    expect refusal("book --roster bad.csv")
      == "yearbook: can't use the roster: line 2: a student needs a first name\n"
  })
}

test "the reason that a roster isn't CSV has no quotation marks around it" with scenarios {
  with_machine(() => {
    write_file("bad.csv", "first,last\n\"Maya,Chen{each("", "\n")}")
    expect refusal("book --roster bad.csv")
      == "yearbook: can't use the roster: a quote isn't closed, on line 2\n"
  })
}

test "a newer roster that repeats an ID is refused, and the book is untouched" with scenarios {
  saved = book_json.encode(samples.imported(samples.office_file, "Maya Chen ran."))
  with_machine(() => {
    write_file("book/book.json", saved)
    write_file("newer.csv", "{samples.office_file}101,Priya,,Shah,9\n")
    expect refusal("book --roster newer.csv")
      == "yearbook: can't use the roster: line 7: that ID is on line 2 too\n"
    expect read_file("book/book.json") == saved
  })
}

test "a newer roster is saved only if it's applied" with scenarios {
  with_machine(() => {
    first = start()
    first.type_text("Maya Chen ran.{quit}")
    expect first.wait_for_exit(1s) == 0
    saved = read_file("book/book.json")

    write_file("newer.csv", "first,preferred,last\nMaya,May,Chen\n")
    second = start_command("book --roster newer.csv", has_terminal: true)
    press(second, "", "1 corrected")
    (keys, shown) = each(("", "Review"), (escape, "cancelled"), ("a", "updated"))
    press(second, keys, shown)
    second.type_text(quit)
    expect second.wait_for_exit(1s) == 0
    if keys == "a" {
      expect saved_book() == "[May Chen=1] ran."
    } else {
      expect read_file("book/book.json") == saved
    }
  })
}

test "a roster with nothing to review is saved without a key being pressed" with scenarios {
  with_machine(() => {
    write_file("book/book.json", book_json.encode(samples.imported("first,last\nAl,Li")))
    write_file("newer.csv", "id,first,last\nS77,Al,Li\n")
    expect screen(start("book --roster newer.csv")).contains("nothing to review")
    expect becomes_true(1s, () => read_file("book/book.json")?.contains("S77") == true)
  })
}

test "it says so if there's no terminal" with scenarios {
  with_machine(() => { expect refusal("book").contains("can't use the terminal") })
}

test "Ctrl-E writes the copy and the list" with scenarios {
  with_machine(() => {
    editor = start()
    press(
      editor,
      "Maya Chen and Alex Kim.\x05",
      "Wrote copy.txt and too-rare.txt. The book has 1 open query.",
    )
    expect read_file("book/copy.txt") == "=== Page 1 (1 open query) ===\nMaya Chen and Alex Kim.\n"
    expect read_file("book/too-rare.txt")
        ?.ends_with("0  Alex Kim\n0  Alex Kim\n1  Maya Chen, on page 1\n")
      == true

    set_disk_fault(:full)
    press(editor, "\x05", "Not exported")
  })
}

test "README.md's first book runs as shown" with scenarios {
  with_machine(() => {
    write_file("sample-roster.csv", samples.sample_file)
    editor = start("my-book --roster sample-roster.csv")
    caption = "Maya Chen passed to Ana Cruz. Chen hugged Alex Kim."
    press(editor, "{caption}{ctrl('n')}", "This is close to a name on the roster.")
    press(editor, "1", "2  Alex Kim (grade 9, D3)")
    press(editor, "2{ctrl('e')}", "Wrote copy.txt and too-rare.txt.")
    editor.type_text(quit)
    expect editor.wait_for_exit(1s) == 0

    expect read_file("my-book/copy.txt")
      == "=== Page 1 ===\nMaya Chen passed to Ana de la Cruz. Chen hugged Alex Kim.\n"
    expect read_file("my-book/too-rare.txt") == """
      Fewer than 3 mentions: 12 of 12 students

      0  Seun Adeyemi (grade 11, B2)
      0  Bobby Diaz (grade 12, A1)
      0  Alex Kim (grade 12, A1)
      0  Dana Kim (grade 10, C2)
      0  Marcus King Jr. (grade 11, B4)
      0  Minh Anh Nguyễn (grade 10, C1)
      0  Zoë O'Brien-Kowalski (grade 9, D1)
      0  Priya Raghunathan (grade 9, D3)
      0  Katelyn van der Berg (grade 12, A3)
      1  Ana de la Cruz (grade 10, C2), on page 1
      1  Alex Kim (grade 9, D3), on page 1
      2  Maya Chen (grade 11, B4), on page 1

      """
  })
}

test "a book with no roster says so, and can still be written and exported" with scenarios {
  with_machine(() => {
    editor = start("book")
    expect screen(editor)
      .words()
      .list()
      .join(" ")
      .contains("The roster is empty. Add students with Ctrl-R, or start again with --roster FILE.")
    press(editor, "Maya Chen{ctrl('e')}", "Wrote copy.txt")
    expect read_file("book/copy.txt") == "=== Page 1 ===\nMaya Chen\n"
    expect read_file("book/too-rare.txt") == "Fewer than 3 mentions: 0 of 0 students\n\n"
  })
}

test "names that grades have linked are exported as typed, and count when the book opens again"
    with scenarios {
  text = "Alex Kim (12) passed to Alex Kim (9)."
  with_machine(() => {
    write_file("roster.csv", samples.namesakes_file)
    for (arguments, keys) in [("book --roster roster.csv", text), ("book", "")] {
      editor = start(arguments)
      press(editor, "{keys}{ctrl('e')}", "Wrote copy.txt")
      expect read_file("book/copy.txt") == "=== Page 1 ===\n{text}\n"
      expect read_file("book/too-rare.txt")
          ?.ends_with("1  Alex Kim (grade 12), on page 1\n1  Alex Kim (grade 9), on page 1\n")
        == true
      editor.type_text(quit)
      expect editor.wait_for_exit(1s) == 0
    }
  })
}

test "after any keys, the saved book and both exported files have all that was done" (steps: Steps)
    with scenarios {
  var writer = Driver(sessions.first_pages)
  with_machine(() => {
    write_file("book/book.json", book_json.encode(writer.state.book))
    editor = start("book")
    for step in steps {
      _ = writer.press(step.keys)
      editor.type_text(step.keys)
      wait(200ms)
    }

    press(editor, "{escape}{ctrl('e')}", "Wrote copy.txt")
    editor.type_text(quit)
    expect editor.wait_for_exit(1s) == 0

    yearbook = writer.state.book
    expect read_file("book/book.json") == book_json.encode(yearbook)
    expect read_file("book/copy.txt") == sessions.model_copy(yearbook)
    expect read_file("book/too-rare.txt") == sessions.model_too_rare(yearbook)
  })
}
