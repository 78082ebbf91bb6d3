import ./desk { Desk, to_escape, words_after }
import ./document { Document }
import ./fixtures { disarmed_file, drawing_guard, restless, with_turns }
import ./screens {
  Focus, Mouse, clear_line, down, end, esc, left, lines_in, shift_down, shift_left, shift_right,
}

// Selecting

test "turns and situations are selected from any pane" {
  pane = each(Focus.all).tabs
  expect words_after("{pane}{left}").contains("Turn 2: serve started.")
  expect words_after("{pane}[").contains("Turn 1: sweep started. Facts: none.")
  expect words_after("{pane}[[f").contains("Turn 3: serve continued.")
}

test "the arrows move in the pane that has the focus" {
  expect words_after("\t{down}").contains("Turn 1: sweep started.")
  expect words_after("\t\t{down}").contains("Turn 4: serve canceled")
}

test "a click selects a turn, and gives its pane the keys" {
  var desk = Desk.new(document.parse(disarmed_file))
  row = desk.press("").lines().find_where(line => line.contains("3 -armed"))
    else panic("turn 3 is in sight")
  expect desk.press(Mouse.click.at(50, row + 1)).contains("Turn 3: draw started. Facts: enemy.")
  _ = desk.press("d")
  expect desk.app.bench.document().text() == disarmed_file.replace("  -armed => draw\n", "")
}

// Editing with one key

test "each key of the tree edits it" {
  (keys, text) = each(
    ("J", "  do sweep for 2\n  sequence escape\n"),
    ("L", "    do serve for 3\n    sequence escape\n"),
    ("{down}H", "      do shout\n  if fire\n"),
    ("r", "  reactive sequence escape\n"),
    ("t", "  selector escape\n"),
    ("d", "    do serve for 3\n  do sweep for 2\n"),
  )
  var desk = Desk.new()
  _ = desk.press(to_escape + keys)
  expect desk.app.bench.document().text().contains(text)
  _ = desk.press("u")
  expect desk.app.bench.document() == Document.example()
  _ = desk.press("U")
  expect desk.app.bench.document().text().contains(text)
}

test "Shift and an arrow move a node into a branch, and out again" {
  var desk = Desk.new(document.parse(disarmed_file))
  expect desk.press(end + shift_right)
    .contains("The last edit changed no decision in any situation.")
  expect desk.app.bench.document().text() == disarmed_file.replace("  do patrol", "    do patrol")
  _ = desk.press(shift_left)
  expect desk.app.bench.document().text() == disarmed_file
  expect desk.press(shift_down).contains("Can't do that: it's already last in its branch.")
}

test "deleting the only situation empties its panes and the findings, and can be undone" {
  var desk = Desk.new(document.parse(disarmed_file))
  screen = desk.press("\td")
  expect lines_in(:situations, screen) == ["None yet. Press a here to add one."]
  for part in ["0 of 0 pass", " 8 unvisited", "╭ Turns ─"] { expect screen.contains(part) }

  // The footer's two lines are all that's there.
  expect lines_in(:below_panes, screen).size == 2
  _ = desk.press("u")
  expect desk.app.bench.document().text() == disarmed_file
}

test "expecting what a turn did keeps its cues" {
  expect words_after("\t\t=", document.parse(restless)).contains("Turns: !patrol => (none)")
}

test "expecting what a turn did corrects the facts that it expects, and adds none" {
  (before, after) = each(
    ("=> patrol -enemy -armed +fire", "=> patrol -enemy +armed -fire"),
    ("-armed => (any) +armed", "-armed => patrol -armed"),
    ("+enemy => patrol", "+enemy => shoot"),
  )
  var desk = Desk.new(with_turns(drawing_guard, "+enemy, , , {before}"))
  expect desk.press("\t\t=").contains("1 of 1 pass")
  expect desk.app.bench.document().text().ends_with("\n  {after}\n")
}

// Notices

test "a blank document is drawn, and a notice lasts until the next key" {
  expect words_after("", Document.blank()).contains("0 of 0 pass")
  expect words_after("f", Document.blank()).contains("No situation fails.")
  expect not words_after("f]", Document.blank()).contains("No situation fails.")
}

test "it says when a key does nothing, or an edit changes nothing" {
  expect words_after("d").contains("Can't do that: the root has to stay a branch, at the top.")
  expect words_after("{down}{down}r").contains("Select a branch first.")
  expect words_after("u").contains("There's nothing to undo.")
  expect words_after("{down.repeat(7)}r")
    .contains("The last edit changed no decision in any situation.")
}

// The help

test "the help fits on the screen, and takes the keys while it's open" {
  var desk = Desk.new()
  screen = desk.press("?r")
  expect help.lines().all(line => screen.contains(line))
  expect not desk.press(esc).contains("Help") and desk.app.bench.document() == Document.example()
}

test "? or q closes the help, and the program goes on" {
  var desk = Desk.new(document.parse(disarmed_file))
  expect desk.press("?").contains("Help")
  expect not desk.press(each("?", "q")).contains("Help") and not desk.session.has_quit()
}

test "the help and the prompts explain effects and expected facts" {
  expect words_after("?").contains("Effects:") and words_after("?").contains("Expected facts:")
  expect words_after("a").contains("effects, as in: do draw for 2 +armed -rested")
  expect words_after("\t\ta").contains("Expected facts can follow, as in: => draw +armed -noise")
}

test "the help gives n, which is only a letter in the help or in another prompt" {
  expect words_after("?").contains("n rename a fact")
  expect not words_after("?n").contains("Rename a fact")
  expect words_after("an").contains("Add a node") and not words_after("an").contains("Rename a")
}

test "the help explains the warning" {
  expect words_after("?").contains("⚠ no turns, or a fact or blocked action that isn't in the tree")
}

// Any keys at all

table Answer | keys: Str {
  branch     | "sequence b\r"
  condition  | "if fire\r"
  action     | "do flee for 2\r"
  turn       | "+fire => flee\r"
  rename     | "fire customer\r"
}

test "whatever is pressed, on a screen of any size, the document can be saved" (
  gestures: [(u8, Answer); 30],
  size: (u8, u8),
  is_blank: Bool,
) {
  var desk = Desk.new(if is_blank { Document.blank() } else { Document.example() })
  desk.session.resize((size.0, size.1))
  _ = desk.press("")
  for (choice, answer) in gestures {
    events = desk.session.active_events()
    desk.session.send_event(events[Int(choice) % events.size])
    _ = desk.press("")
    if desk.app.prompt is not none { _ = desk.press("{clear_line}{answer.keys}{esc}") }
    text = desk.app.bench.document().text()
    expect document.parse(text).text() == text
  }
}
