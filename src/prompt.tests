import ./desk { Desk, words_after }
import ./document { Document }
import ./editing { Cursor }
import ./fixtures { disarmed_file, weapon_out_file }
import ./screens { Focus, clear_line, down, esc, home, right }

// Nodes, situations and turns

test "a tree and its situations are written from a blank document" {
  var desk = Desk.new(Document.blank())
  _ = desk.press("asequence alarm\riif noise\rado look\re for 2\r{home}ado patrol\r")
  _ = desk.press("\taNight\r\ta+noise => look\ri\r=a\rd")
  _ = desk.press("\t\ty again\re{clear_line}Dawn\r\t{right}e{clear_line}!patrol => (none)\r")
  expect desk.app.bench.document().text() == """
    reactive selector character
      sequence alarm
        if noise
        do look for 2
      do patrol

    situation Night
      => patrol
      +noise => look

    situation Dawn
      => patrol
      !patrol => (none)

    """
  expect desk.press("").contains("2 of 2 pass")
  expect desk.press("\t\td").contains("1 of 1 pass")
}

test "Enter edits what's selected in the pane that has the focus" {
  (focus, title, answer) = each(
    (Focus.tree, "Edit the node", "reactive selector guard"),
    (Focus.situations, "Rename the situation", "Disarmed"),
    (Focus.turns, "Edit the turn", "+enemy => draw -armed"),
  )
  screen = words_after("{focus.tabs}\r", document.parse(disarmed_file))
  expect screen.contains(title) and screen.contains("│ {answer} │")
}

test "effects are shown and saved as they're typed, even if only their order changes" {
  var desk = Desk.new(Document.blank())
  for line in ["do draw +armed -calm", "do draw -calm +armed"] {
    key = if desk.app.bench.cursor().row == 0 { "a" } else { "e" }
    expect desk.press("{key}{clear_line}{line}\r").contains(line)
    expect desk.app.bench.document().text() == "reactive selector character\n  {line}\n"
  }
}

test "an answer that's refused can be corrected or dismissed" {
  var desk = Desk.new()
  expect desk.press("ado quit for\r").contains("expected 'do ACTION' or 'do ACTION for TURNS'")
  expect desk.press(" 2\r").contains("do quit for 2") and desk.app.prompt is none
  expect desk.press("{home}e{clear_line}do nap\r").contains("the root has to stay a branch")
  expect not desk.press(esc).contains("do nap") and not desk.session.has_quit()
}

test "a mistake in effects or expected facts is refused" {
  (line, problem) = each(
    ("do draw +armed -armed", "'armed' is named twice"),
    ("do draw +armed for 2", "expected +FACT or -FACT, and not 'for'"),
    ("do draw armed", "expected +FACT or -FACT, and not 'armed'"),
    ("do draw +", "expected +FACT or -FACT, and not '+'"),
    ("=> draw !shoot", "expected +FACT or -FACT, and not '!shoot'"),
    ("=> draw +armed +armed", "'armed' is named twice"),
  )
  var desk = Desk.new()
  pane = if line.starts_with("do") { "" } else { "\t\t" }
  expect desk.press("{pane}a{line}\r").contains(problem)
  expect desk.app.bench.document() == Document.example()
}

test "nothing is asked about what isn't there" {
  keys = each("\te", "\ty", "\t\ta", "\t\te", "\t\t=")
  expect words_after(keys, Document.blank()).contains("there's no situation yet")
  expect words_after("{down}{down}i").contains("only a branch can have children")
}

// Renaming a fact

test "n renames a fact from any pane, and the selection and the focus stay" {
  focus = each(Focus.all)
  var desk = Desk.new(document.parse(disarmed_file))
  _ = desk.press("{down.repeat(4)}{right.repeat(2)}{focus.tabs}")
  expect desk.press("n").contains("Rename a fact") and desk.app.prompt?.answer == ""
  screen = desk.press("armed weapon_out\r")
  expect desk.app.prompt is none and desk.app.bench.document().text() == weapon_out_file
  expect desk.app.bench.cursor() == Cursor { row: 4, turn: 2 } and screen.contains(focus.hint)
  for part in ["1 of 1 pass", "if weapon_out", "+weapon_out", "Turns: -weapon_out => draw"] {
    expect screen.contains(part)
  }
}

test "a rename that can't be made is refused in the prompt, which Esc closes" {
  (line, problem) = each(
    ("", "expected two words"),
    ("armed", "expected two words"),
    ("armed weapon out", "expected two words"),
    ("ghost spirit", "there's no fact named 'ghost'"),
    ("draw pull", "there's no fact named 'draw'"),
    ("armed not", "'not' can't be a name"),
    ("armed gun(1)", "'gun(1)' can't be a name"),
    ("armed rested", "'rested' would be named twice in 'do draw for 2 +armed -rested'"),
    ("armed enemy", "'enemy' would be expected twice on turn 5 of 'Disarmed'"),
  )
  var desk = Desk.new(document.parse(disarmed_file))
  expect desk.press("n{line}\r").contains(problem) and desk.app.prompt?.answer == line
  expect not desk.press(esc).contains("Rename a fact")
  expect desk.app.bench.document().text() == disarmed_file and desk.app.bench.history.revision == 0
}

test "a rename to the same name, or one that's canceled, leaves nothing to undo" {
  keys = each("narmed armed\r", "narmed weapon_out{esc}")
  var desk = Desk.new(document.parse(disarmed_file))
  expect not desk.press(keys).contains("Rename a fact") and desk.app.bench.history.revision == 0
  expect desk.press("u").contains("There's nothing to undo.")
}

test "a refusal that quotes a long line leaves the answer and the reason in sight" {
  many = List.filled_by(500, at => " +customer_{at}").join("")
  screen = words_after("ncustomer_1 customer_2\r", document.parse("selector r\n  do a{many}"))
  expect screen.contains("customer_1 customer_2") and screen.contains("would be named twice")
}
