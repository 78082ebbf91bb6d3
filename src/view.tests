import ./document { Document }

const left = "\x1b[D"
const right = "\x1b[C"
const down = "\x1b[B"

type Desk { app: App, session: ui.Session }

fn Desk.new(take opened: Document = Document.example()) -> Desk {
  Desk { app: App.new("shop.tree", opened), session: ui.Session.new((80, 24)) }
}

// Returns the text on the screen after these keys are typed.
fn Desk.press(edit self, keys: Str) -> Text {
  @session.send_keys(keys, uses_alt: false)
  @session.render((edit provider) => with ui.View = edit provider { show(edit @app) }).text()
}

// Returns the screen's words with single spaces between them, however they were laid out.
fn words_after(keys: Str, take opened: Document = Document.example()) -> Text {
  var desk = Desk.new(opened)
  desk.press(keys).words().list().join(" ")
}

test "the screen opens at the first failure, and names its turn and branch" {
  screen = words_after("")
  expect screen.contains("3 of 4 pass ⊘ 3 interrupted 1 unvisited")
  expect screen.contains("? shopkeeper reactive ◀ departed")
  expect screen.contains("turn 3, at 'shopkeeper'")
  expect screen.contains("✗ 3 +fire flee serve")
  expect screen.contains("Turn 3: serve continued. Facts: customer, fire.")
  expect screen.contains(
    "Departed on turn 3: expected flee, but did serve. "
      + "At 'shopkeeper': 'customer' has a higher priority."
  )
}

test "interrupted actions and unvisited rows are marked" {
  screen = words_after(right)
  expect screen.contains("⊘ do serve for 3 ⊘ 1") and screen.contains("flee ⊘ serve")
  expect screen.contains("Turn 4: serve canceled, flee started. Facts: fire.")
  expect screen.contains("do shout unvisited")
}

test "turns and situations are selected from any pane" {
  pane = each("", "\t", "\t\t")
  expect words_after("{pane}{left}").contains("Turn 2: serve started.")
  expect words_after("{pane}[").contains("Turn 1: sweep started. Facts: none.")
  expect words_after("{pane}[[f").contains("Turn 3: serve continued.")
}

test "the arrows move in the pane that has the focus" {
  expect words_after("\t{down}").contains("Turn 1: sweep started.")
  expect words_after("\t\t{down}").contains("Turn 4: serve canceled")
}

test "a blank document is drawn, and a notice lasts until the next key" {
  expect words_after("", Document.blank()).contains("0 of 0 pass")
  expect words_after("f", Document.blank()).contains("No situation fails.")
  expect not words_after("f]", Document.blank()).contains("No situation fails.")
}
