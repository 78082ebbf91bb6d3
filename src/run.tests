fn departures(document: Document) -> List<Text> {
  report_on(document).runs.map(each_run => match each_run.departure {
    some(departure) => "{departure.turn}: {departure.fork.explain(document.tree)}"
    none => "passes"
  })
}

test "the example's shopkeeper goes on serving in a fire" {
  expect departures(Document.example())
    == ["passes", "passes", "2: At 'shopkeeper': 'customer' has a higher priority.", "passes"]
}

test "only the first of several departures is named, and the run goes on to its end" {
  text = "selector a\n  do b\nsituation c\n  => b\n  => (any)\n  => (none)\n  => d"
  expect departures(document.parse(text)) == ["2: At 'a': it chose 'do b'."]
  expect report_on(document.parse(text)).runs[0].steps.size == 4
}

test "doing nothing can be expected, and a situation with no turns passes" {
  text = "selector a\n  do b\nsituation c\n  !b => (none)\nsituation d"
  expect departures(document.parse(text)) == ["passes", "passes"]
}

test "one situation's facts and actions don't carry over to the next" {
  text = """
    sequence a
      if fire
      do flee for 9
    situation b
      +fire => flee
    situation c
      => (none)
    """
  expect departures(document.parse(text)) == ["passes", "passes"]
}

test "coverage shows the rows that no situation reaches, and the actions that are interrupted" {
  example = Document.example()
  var notes = List<Text>()
  for row, coverage in report_on(example).coverage {
    line = example.tree.rows[row].node.line()
    if not coverage.is_visited { notes.push("{line}: unvisited") }
    if coverage.interruptions > 0 { notes.push("{line}: {coverage.interruptions}") }
  }

  expect notes == ["do serve for 3: 1", "do shout: unvisited", "do sweep for 2: 2"]
}
