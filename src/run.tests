fn departures(document: Document) -> List<Text> {
  report_on(document).runs.map(each_run => match each_run.departure {
    some(departure) => "{departure.turn}: {departure.fork.explain(document.tree)}"
    none => "passes"
  })
}

test "the example's shopkeeper goes on serving in a fire" {
  expect departures(Document.example())
    == ["passes", "passes", "2: At 'shopkeeper': 'customer' has a higher priority.", "passes"]
}

test "only the first of several departures is named, and the run goes on to its end" {
  text = "selector a\n  do b\nsituation c\n  => b\n  => (any)\n  => (none)\n  => d"
  expect departures(document.parse(text)) == ["2: At 'a': it chose 'do b'."]
  expect report_on(document.parse(text)).runs[0].steps.size == 4
}

test "doing nothing can be expected, and a situation with no turns passes" {
  text = "selector a\n  do b\nsituation c\n  !b => (none)\nsituation d"
  expect departures(document.parse(text)) == ["passes", "passes"]
}

test "one situation's facts and actions don't carry over to the next" {
  text = """
    sequence a
      if fire
      do flee for 9
    situation b
      +fire => flee
    situation c
      => (none)
    """
  expect departures(document.parse(text)) == ["passes", "passes"]
}

test "a row is unvisited if no situation reaches it" {
  example = Document.example()
  is_visited = report_on(example).is_visited
  expect is_visited.count(is_reached => not is_reached) == 1
  expect example.tree.rows[is_visited.find(false) else 0].node.line() == "do shout"
}
