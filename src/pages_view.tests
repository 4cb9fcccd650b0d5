import ./driver { Driver, ctrl, delete, down, escape }

const pages = ctrl('p')

test "the list shows each page's first line and its counts" {
  screen = Driver(["\nSoccer\nMaya Chen, Chen and Diaz", "Band"]).press(pages)
  expect screen.lines().any(line => line.words().list().join(" ").contains("1 Soccer 2 1"))
  expect screen.contains("Band")
}

test "a page can be opened, and a new one goes after the selected one" {
  var writer = Driver(["one", "two"])
  expect writer.book_after("{pages}{down}\r!") == "one / two!"
  expect writer.book_after("{pages}anew") == "one / two! / new"
}

test "a page can be moved as far as either end, and removed" {
  var writer = Driver(["one", "two", "three"])
  expect writer.book_after("{pages}[]]]") == "two / three / one"
  expect writer.book_after("{delete}{escape}!") == "two / three!"
}

test "undo takes back a word at a time, and redo puts it back" {
  var writer = Driver([""])
  expect writer.book_after("Maya Chen ran{ctrl('z')}") == "[Maya Chen=1]"
  expect writer.book_after(ctrl('z')) == "[Maya?]"
  expect writer.book_after("{ctrl('y')}{ctrl('y')}!") == "[Maya Chen=1] ran!"
  expect writer.press(ctrl('y')).contains("nothing to redo")
}

test "undo brings back a removed page, and an answer's query" {
  var writer = Driver(["Alex Kim", "two"])
  expect writer.book_after("{ctrl('n')}1{pages}{delete}") == "two"
  expect writer.book_after(ctrl('z')) == "[Alex Kim=4] / two"
  expect writer.book_after(ctrl('z')) == "[Alex Kim?] / two"
  expect writer.press(ctrl('z')).contains("nothing to undo")
}
