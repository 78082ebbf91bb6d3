const mine = "selector guard\n"
const theirs = "selector sentry\n"

fn History.text(self) -> Text { @present().document.text() }

fn with_reload_undone() -> History {
  var history = History.new(document.parse(mine))
  history.add_reload(document.parse(theirs))
  expect not history.is_behind_file() and history.undo()
  history
}

test "an edit drops what could be redone, and each version keeps its cursor" {
  var history = History.new(document.parse(mine))
  history.select(Cursor { turn: 1 })
  history.add_edit(document.parse(theirs), Cursor { turn: 2 })
  expect history.undo() and not history.undo() and history.present().cursor.turn == 1
  expect history.redo() and not history.redo() and history.present().cursor.turn == 2
  expect history.undo()
  history.add_edit(Document.blank(), Cursor {})
  expect not history.redo() and history.undo() and history.text() == mine
}

test "an undone reload is behind the file until it's redone, saved or reloaded" {
  var history = with_reload_undone()
  expect history.is_behind_file()
  match each("redo", "save", "reload") {
    "redo" => expect history.redo()
    "save" => history.mark_saved()
    else => history.add_reload(document.parse(theirs))
  }

  expect not history.is_behind_file()
}

test "a reload that changes nothing brings up just the last versions that have the file's text" {
  var history = with_reload_undone()
  for text in [theirs, mine, theirs, theirs] { history.add_edit(document.parse(text), Cursor {}) }
  history.add_reload(document.parse(theirs))
  var behind = List<Bool>()
  while history.undo() { behind.push(history.is_behind_file()) }
  expect behind == [false, false, true, true, true]
}
