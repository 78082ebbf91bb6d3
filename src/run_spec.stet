// The terms in which run.stet's claims are stated, kept apart from its code.
part of run

spec fn visits(records: [TurnRecord], row: Size) -> Bool {
  any record in records {
    record.marks.get(row) is some(mark) and mark is not :unvisited
  }
}

spec fn cancels_of(records: [TurnRecord], row: Size) -> Int {
  records.sum(record => record.events.count_of(Event { row, transition: :canceled }))
}

// Whether this is how a row fared in these runs, and then in these turns of another.
spec fn is_coverage_of(runs: [Run], records: [TurnRecord], row: Size, coverage: Coverage) -> Bool {
  coverage.is_visited
      == (visits(records, row) or any each_run in runs { visits(each_run.records, row) })
    and coverage.interruptions
      == runs.sum(each_run => cancels_of(each_run.records, row)) + cancels_of(records, row)
}

// Whether a turn leaves each of these facts with its value.
pub spec fn are_left(tree: Tree, record: TurnRecord, values: [FactValue]) -> Bool {
  every value in values {
    character.leaves_true(tree, record, value.fact) == value.is_true
  }
}

// Whether this is the real value of the first expected fact that a turn doesn't leave as expected.
pub spec fn is_first_wrong(
  tree: Tree,
  record: TurnRecord,
  expected: [FactValue],
  found: FactValue,
) -> Bool {
  character.leaves_true(tree, record, found.fact) == found.is_true and any at, value in expected {
    value.fact == found.fact
      and value.is_true != found.is_true
      and are_left(tree, record, expected[..at])
  }
}

pub spec fn is_expected(row: Row, expected: Expected) -> Bool {
  expected is :action(name) and row.node is :action(action) and action.name == name
}

pub spec fn is_as_expected(tree: Tree, record: TurnRecord, expected: Expected) -> Bool {
  match (expected, record.action) {
    (:anything, _) | (:nothing, none) => true
    (:action(name), some(row)) =>
      tree.rows.get(row)?.node is some(:action(done)) and done.name == name
    else => false
  }
}
