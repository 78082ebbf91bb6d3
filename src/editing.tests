fn after_edits(edits: [Edit]) -> (Text, Cursor) {
  var edited = Document.blank(), cursor = Cursor {}
  for action in edits { apply(edit edited, edit cursor, action) }
  (edited.text(), cursor)
}

fn turn(line: Str) -> Turn { situation.parse_turn(line) }

test "the cursor follows a node as it's added and moved" {
  expect after_edits([
    :add_node_inside(node.parse("do sweep")),
    :add_node_after(node.parse("do hide")),
    :move_node(:up),
    :reword_node(node.parse("do flee")),
  ]) == ("reactive selector character\n  do flee\n  do sweep\n", Cursor { row: 1 })
}

test "situations and turns are added beside the cursor" {
  (text, cursor) = after_edits([
    :add_situation(Situation { title: "b" }),
    :add_situation(Situation { title: "x" }),
    :retitle_situation("a"),
    :add_turn(:after, turn("+one")),
    :add_turn(:after, turn("+three")),
    :add_turn(:before, turn("+x")),
    :replace_turn(turn("+two")),
  ])
  expect text.ends_with("b\n\nsituation a\n  +one => (any)\n  +two => (any)\n  +three => (any)\n")
  expect cursor == Cursor { situation: 1, turn: 1 }
}

test "removing the last item selects the one before it" {
  (text, cursor) = after_edits([
    :add_node_inside(node.parse("do sweep")),
    :remove_node,
    :add_situation(Situation { title: "a", turns: [Turn {}] }),
    :add_situation(Situation { title: "b" }),
    :remove_situation,
    :remove_turn,
  ])
  expect text == "reactive selector character\n\nsituation a\n" and cursor == Cursor {}
}

test "an edit of something that isn't there is refused" {
  action: Edit = each(:remove_situation, :retitle_situation("a"), :add_turn(:after, Turn {}))
  expect after_edits([action]) fails NothingSelected.no_situation
  added = Edit.add_situation(Situation { title: "a" })
  expect after_edits([
    added,
    each(:remove_turn, :replace_turn(Turn {})),
  ]) fails NothingSelected.no_turn
}
