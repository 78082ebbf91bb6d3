import ./desk { Columns, Desk, Rows, screen_after, words_after }
import ./document
import ./fixtures { disarmed_file, drawing_guard, restless, two_fights, with_turns }
import ./screens { down, end, home, line_with, lines_in, right, squeezed }

// Counts and marks

test "interrupted actions and unvisited rows are marked" {
  screen = words_after(right)
  expect screen.contains("⊘ do serve for 3 ⊘ 1") and screen.contains("flee ⊘ serve")
  expect screen.contains("Turn 4: serve canceled, flee started. Facts: fire.")
  expect screen.contains("do shout unvisited")
}

test "each count is of cancels, and leaves out an action that failed" {
  screen = words_after("", document.parse(restless))
  expect screen.contains("1 of 2 pass ⊘ 2 interrupted 0 unvisited")
  expect screen.contains("do patrol for 9 ⊘ 2 │")
  expect screen.contains("✓ Twice ⊘ 2 │") and screen.contains("✗ Stuck │")
}

// The rows of the tree

// Each branch is the only child of the one before it.
fn nest(levels: Size) -> Text {
  List.filled_by(levels, at => "{"  ".repeat(at)}selector b{at}\n").join("")
}

test "a deep row can be read" {
  expect words_after(end, document.parse(nest(20))).contains("? b19 unvisited")
}

test "at any depth, a row shows what it is and how deep" (columns: Columns, depth: u8) {
  var desk = Desk.new(document.parse(nest(Int(depth) + 1)))
  desk.session.resize((columns, 24))
  screen = desk.press(end)
  expect screen.contains("│  {"  ".repeat(depth)}? b{depth} ")
    or screen.contains(" {depth} ? b{depth} ")
}

test "a long title gives way to whether its branch is reactive" {
  text = disarmed_file
    .replace("guard", "village shopkeeper daily routine")
    .replace("fight", "fight off the intruder at the gate")
  var desk = Desk.new(document.parse(text))
  for (keys, title) in [("", "? village"), (down, "→ fight")] {
    expect line_with(title, :tree, desk.press(keys)).contains("… reactive")
    expect not line_with(title, :tree, desk.press("r")).contains("reactive")
    _ = desk.press("u")
  }

  screen = desk.press("J")
  expect line_with("? village", :tree, screen).contains("… reactive ◀ departed Δ")
  expect line_with("→ fight", :tree, screen).contains("… reactive unvisited")
}

test "where the word doesn't fit, a reactive branch has a sign, which the help explains" {
  text = nest(10).replace("selector b9", "reactive selector b9")
  expect words_after(end, document.parse(text)).contains("9 ? b9 ↻ unvisited")
  expect words_after("?").contains("↻ reactive")
}

// The keys that give the marks are typed on the branch's first child.
table Marks        | keys: Str | expected: Str | shown: Str {
  unmarked         | ""        | "a"           | ""
  departed         | ""        | "b"           | "◀ departed"
  changed          | "J"       | "b"           | "◀ changed"
  departed_changed | "J"       | "a"           | "◀ departed Δ"
  unvisited        | ""        | ""            | "unvisited"
}

type Depth = Int where 0 <= it <= 12

test "whatever its title, depth and marks, a branch's row shows whether it's reactive" (
  columns: Columns,
  depth: Depth,
  title_size: u8,
  is_wide: Bool,
  is_reactive: Bool,
) {
  marks = each(Marks.all)
  title = "t" + (if is_wide { "店" } else { "x" }).repeat(title_size)
  indent = "  ".repeat(depth)
  var text = "{nest(depth)}{indent}{if is_reactive { "reactive " } else { "" }}selector {title}\n"
  text.add("{indent}  do a\n{indent}  do b\n")
  if marks is not :unvisited { text.add("situation s\n  => {marks.expected}") }

  var desk = Desk.new(document.parse(text))
  desk.session.resize((columns, 24))
  row = line_with("? t", :tree, desk.press("{home}{down.repeat(depth + 1)}{marks.keys}"))
  expect row.contains(marks.shown)
  expect (row.contains(" reactive") or row.contains(" ↻")) == is_reactive
}

// The table of turns

test "effects are shown in the tree, and on the turn when they take place" {
  opened = with_turns(drawing_guard, two_fights)
  expect lines_in(:turns, screen_after("", opened))[1..] == [
    "1 +enemy (any) draw",
    "2 (any) draw +armed",
    "3 (any) shoot -enemy",
    "4 (any) patrol",
    "5 +enemy (any) shoot -enemy",
  ]
  expect words_after("", opened).contains("do draw for 2 +armed")
  expect words_after("", opened).contains("Turn 1: draw started. Facts: enemy.")
  expect words_after(right, opened).contains("Turn 2: draw finished +armed. Facts: enemy.")
}

test "expected facts are shown, on further lines if they don't fit" {
  opened = with_turns(drawing_guard, "+enemy => draw -armed, => (any) +armed +enemy -fire")
  expect lines_in(:turns, screen_after("", opened))[1..]
    == ["1 +enemy draw -armed draw", "2 (any) +armed draw +armed", "+enemy -fire"]
}

test "a turn shows both its effects and its cancel" {
  opened = with_turns(drawing_guard.replace("do flee", "do flee +safe -fire"), "+enemy, +fire")
  expect lines_in(:turns, screen_after("", opened))[1..]
    == ["1 +enemy (any) draw", "2 +fire (any) flee ⊘ draw", "+safe -fire"]
}

test "a long name doesn't hide the turn on which an action was interrupted" {
  opened = document.parse(restless.replace("look", "look_behind_the_stables"))
  var desk = Desk.new(opened)
  expect line_with("2 +noise", :turns, desk.press("[")).contains("⊘ p")
}

test "whatever the names, a turn shows what acted and that it interrupted another" (
  columns: Columns,
  sizes: (u8, u8),
) {
  text = restless
    .replace("look", "look" + "x".repeat(sizes.0))
    .replace("patrol", "patrol" + "x".repeat(sizes.1))
  var desk = Desk.new(document.parse(text))
  desk.session.resize((columns, 24))
  row = line_with("2 +noise", :turns, desk.press("["))
  (_, some(cells)) = row.cut_text("+noise") else panic("it was just found")
  expect cells.count("look") == 2 and cells.contains("⊘ p")
}

test "however many effects and expected facts a turn has, its cancel and its departure are shown" (
  size: (Columns, Rows),
  count: u8,
) {
  many = List.filled_by(count, at => " +customer_{at}").join("")
  outline = drawing_guard.replace("do flee", "do flee{many}")
  var desk = Desk.new(with_turns(outline, "+enemy, +fire => flee{many} +safe, "))
  desk.session.resize((size.0, size.1))
  screen = squeezed(desk.press(""))
  for part in [
    "✗ 2⚠ +fire",
    "flee ⊘ draw",
    "Turn 2: draw canceled",
    "Departed on turn 2: expected +safe.",
  ] {
    expect screen.contains(part)
  }
}
