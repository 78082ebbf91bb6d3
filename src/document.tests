import ./fixtures { Sketch }

test "the example is written as it's saved" {
  expect Document.example().text().bytes == example_text
}

test "what's saved reads back the same" (sketch: Sketch, situations: List<Situation>) {
  document = Document { tree: sketch.tree(), situations }
  expect parse(document.text()) == document
}

test "a file from another editor is read" {
  expect parse("\u{feff}selector a \r\n\r\n  do b\r\nsituation c\r\n  +d").text()
    == "selector a\n  do b\n\nsituation c\n  +d => (any)\n"
  expect parse(" \n") == Document.blank()
}

test "a mistake is reported with its line" {
  (text, line) = each(
    ("do flee", 1),
    ("  selector a", 1),
    ("situation a", 1),
    ("selector a\nselector b", 2),
    ("selector a\n\n   do b", 3),
    ("selector a\n\t\tdo b", 2),
    ("selector a\n    do b", 2),
    ("selector a\n  do b\n    do c", 3),
    ("selector a\n  do draw +armed -armed", 2),
    ("selector a\n  do draw +armed for 2", 2),
    ("selector a\n  do draw armed", 2),
    ("selector a\n  do draw +", 2),
    ("selector a\nsituation", 2),
    ("selector a\nsituation b\n=> c", 3),
    ("selector a\nsituation b\n  do c", 3),
    ("selector a\nsituation b\n  => draw !shoot", 3),
    ("selector a\nsituation b\n  => draw +armed +armed", 3),
  )
  var reported: Int? = none
  _ = parse(text) catch e { reported = e.number }
  expect reported == line
}

test "a damaged file is refused, or else can be saved and read again" (position: u16, byte: u8) {
  var bytes = copy example_text
  bytes[Int(position) % bytes.size] = byte
  document = parse(bytes.utf8_lossy()) catch _ { return }
  expect parse(document.text()) == document
}
