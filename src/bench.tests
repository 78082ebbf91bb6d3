import ./situation { Turn }
import ./tree { Refusal }
import ./node
import ./renaming

const escape = 5

fn with_escape_raised() -> Bench {
  var bench = Bench.new(Document.example())
  bench.select_row(escape)
  bench.apply(:move_node(:up))
  bench
}

test "a move reruns the situations, and selects the first decision that it changed" {
  expect Bench.new(Document.example()).results.count_of(:departure) == 1
  bench = with_escape_raised()
  expect bench.results.count_of(:departure) == 0 and bench.results.count_of(:change) == 1
  expect bench.cursor() == Cursor { row: 1, situation: 2, turn: 2 }
}

test "undo and redo are compared like any other move" {
  var bench = with_escape_raised()
  expect bench.undo() and not bench.undo()
  expect bench.document() == Document.example() and bench.results.count_of(:departure) == 1
  expect bench.cursor() == Cursor { row: escape, situation: 2, turn: 2 }
  expect bench.redo() and not bench.redo()
  expect bench.results.count_of(:departure) == 0 and bench.results.count_of(:change) == 1
}

test "an edit of a situation, or a reload, isn't compared" {
  var bench = with_escape_raised()
  bench.apply(:add_turn(:after, Turn {}))
  expect bench.results.changes is none
  expect bench.undo()
  bench.reload(document.parse(bench.document().text()))
  expect bench.results.changes is none and not bench.redo()
  expect bench.undo() and bench.results.changes is none
}

// The tree and the first situation have one spelling, and the second has another.
const two_spellings = """
  selector guard
    sequence fight
      if enemey
      do shoot
    do patrol
  situation Old
    +enemey => shoot
  situation New
    => patrol
    +enemy => shoot
  """

test "a rename that changes both the tree and situations is compared, as are its undo and redo" {
  var bench = Bench.new(document.parse(two_spellings))
  bench.apply(:rename_fact(renaming.parse("enemey enemy")))
  expect bench.results.count_of(:change) == 1 and bench.cursor() == Cursor { situation: 1, turn: 1 }
  expect bench.results.change_in(1)?.after.describe() == "start shoot"
  expect bench.undo() and bench.results.change_in(1)?.after.describe() == "start patrol"
  expect bench.redo() and bench.results.change_in(1)?.after.describe() == "start shoot"
}

test "a rename that changes only situations isn't compared" {
  var bench = Bench.new(document.parse(two_spellings))
  bench.apply(:rename_fact(renaming.parse("enemy enemey")))
  expect bench.results.count_of(:departure) == 0
    and bench.results.changes is none
    and bench.cursor() == Cursor {}
}

test "a rename that's refused partway leaves the document and the history alone" {
  opened = document.parse("{two_spellings}\n  => shoot +enemy +enemey")
  var bench = Bench.new(opened)
  expect bench.apply(
    :rename_fact(renaming.parse("enemey enemy"))
  ) fails renaming.Refusal.twice_in_expected(_, _, 2)
  expect bench.document() == opened and not bench.undo()
}

test "an edit that does nothing leaves the history and the last change alone" {
  var bench = with_escape_raised()
  expect bench.apply(:move_node(:up)) fails Refusal.is_first
  bench.apply(:reword_node(node.parse("sequence escape")))
  expect bench.results.count_of(:change) == 1 and bench.undo() and not bench.undo()
}

test "failures are visited in turn" {
  var bench = Bench.new(Document.example())
  bench.apply(:replace_turn(Turn { expected: :nothing }))
  expect bench.select_next(:departure) and bench.cursor() == Cursor { situation: 2, turn: 2 }
  expect bench.select_next(:departure) and bench.cursor() == Cursor {}
  expect not bench.select_next(:change)
}

test "a situation opens at its departure, or else at its change" {
  var bench = with_escape_raised()
  bench.select_situation(0)
  bench.select_situation(2)
  expect bench.cursor().turn == 2 and bench.results.turn_of(:departure, 2) is none

  bench.select_turn(0)
  bench.apply(:replace_turn(situation.parse_turn("+customer => (none)")))
  bench.apply(:move_node(:down))
  bench.select_situation(0)
  bench.select_situation(2)
  expect bench.cursor().turn == 0 and bench.results.turn_of(:change, 2) == 2
}

type Gesture = change(Edit) | undo | redo | row(i8) | situation(i8) | turn(i8) | next(Finding)

test "the cursor stays inside the document, which can be saved, and all can be undone" (
  gestures: List<Gesture>,
) {
  var bench = Bench.new(Document.example())
  for gesture in gestures {
    match gesture {
      :change(action) => bench.apply(action) catch _ {}
      :undo => _ = bench.undo()
      :redo => _ = bench.redo()
      :row(row) => bench.select_row(row)
      :situation(at) => bench.select_situation(at)
      :turn(turn) => bench.select_turn(turn)
      :next(finding) => _ = bench.select_next(finding)
    }

    (cursor, situations) = (bench.cursor(), bench.document().situations)
    expect cursor.row < bench.document().tree.rows.size
      and cursor.situation < max(situations.size, 1)
    expect cursor.turn < max(situations.get(cursor.situation)?.turns.size else 0, 1)
    expect document.parse(bench.document().text()).text() == bench.document().text()
  }

  while bench.undo() {}
  expect bench.document() == Document.example()
}
