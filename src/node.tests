test "each kind of node is read" {
  expect parse("if fire") == :condition(Condition { fact: "fire", wants: true })
  expect parse(" if  not fire ") == :condition(Condition { fact: "fire", wants: false })
  expect parse("do flee") == :action(Action { name: "flee", turns: 1 })
  expect parse("do flee for 3") == :action(Action { name: "flee", turns: 3 })
  expect parse("sequence serve a customer")
    == :branch(Branch { mode: :sequence, is_reactive: false, label: "serve a customer" })
  expect parse("reactive selector café")
    == :branch(Branch { mode: :selector, is_reactive: true, label: "café" })
}

test "an action's effects are read in order, and its first word is always its name" {
  effects: FactList = [
    FactValue { fact: "rested", is_true: false },
    FactValue { fact: "armed", is_true: true },
  ]
  expect parse("do draw for 2 -rested  +armed")
    == :action(Action { name: "draw", turns: 2, effects })
  expect parse("do -x -rested +armed") == :action(Action { name: "-x", turns: 1, effects })
  expect parse("do +x") == :action(Action { name: "+x", turns: 1 })
  expect parse("do draw for +2") == :action(Action { name: "draw", turns: 2 })
}

test "a malformed line is refused" {
  line = each(
    "",
    "flee",
    "if",
    "if not",
    "if on fire",
    "do",
    "do (none)",
    "do a=>b",
    "do flee for",
    "do flee for 0",
    "do flee for 99999999999999999999",
    "do draw +armed -armed",
    "do draw +armed +rested +armed",
    "do draw +armed for 2",
    "do draw for +armed",
    "do draw armed",
    "do draw +",
    "do draw +not",
    "do draw !shoot",
    "do draw été",
    "if armed +armed",
    "selector",
    "selector \x1b[2J",
    "reactive do flee",
  )
  expect parse(line) fails Malformed { .. }
}

test "a node's line reads back the same" (node: Node) { expect parse(node.line()) == node }
