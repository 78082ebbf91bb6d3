test "a turn lists its cues and what's expected" {
  expect parse_turn("+fire  -customer !hide=>flee")
    == Turn { cues: [:set("fire"), :clear("customer"), :block("hide")], expected: :action("flee") }
  expect parse_turn("=> (none)") == Turn { expected: :nothing }
  expect parse_turn(each("", "=> (any)")) == Turn {}
}

test "expected facts are read in order, after a first word that's always the action" {
  expected_facts: FactList = [
    FactValue { fact: "noise", is_true: false },
    FactValue { fact: "armed", is_true: true },
  ]
  expect parse_turn("+noise => draw -noise  +armed")
    == Turn { cues: [:set("noise")], expected: :action("draw"), expected_facts }
  expect parse_turn("=> (any) -noise +armed") == Turn { expected_facts }
  expect parse_turn("=> (none) -noise +armed") == Turn { expected: :nothing, expected_facts }
  expect parse_turn("=> +x") == Turn { expected: :action("+x") }
}

test "a mistake in the expected facts is refused" {
  line = each(
    "=> draw !shoot",
    "=> draw +armed +armed",
    "=> draw +armed -armed",
    "=> draw -",
    "=> a +b=>c",
  )
  expect parse_turn(line) fails Malformed { .. }
}

test "a malformed turn is refused" {
  line = each("fire", "+", "+fire =>", "=> flee now", "=> (maybe)", "=> a => b")
  expect parse_turn(line) fails Malformed { .. }
}

test "a turn's line reads back the same" (turn: Turn) { expect parse_turn(turn.line()) == turn }

test "of two cues about one fact, the later wins" {
  var world = World {}
  parse_turn("+fire -fire -rain +rain").apply(edit world)
  expect world == World { facts: Set.of(["rain"]) }
}

test "facts last until they're cleared, and a block lasts one turn" {
  var world = World {}
  parse_turn("+fire +rain !flee").apply(edit world)
  expect world == World { facts: Set.of(["fire", "rain"]), blocked: Set.of(["flee"]) }
  parse_turn("-rain -snow").apply(edit world)
  expect world == World { facts: Set.of(["fire"]) }
}

test "a turn reverses the old value of each fact that its cues, taken together, change" {
  world = World { facts: Set.of(["fire", "rain", "wind"]) }
  reversed =
    parse_turn("-fire -rain +rain +wind +snow +fog -fog -hail !fire").reversed_effects(world)
  expect reversed.keys().map(effect => effect.word()).sorted() == ["+fire", "-snow"]
}
