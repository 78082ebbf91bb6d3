// What running a version of the document found, and how that differs from the version before it.
import ./change { Change }
import ./document { Document }
import ./history { Version }
import ./run { Report, report_on }

// The screen copies this for each key, so its parts are Frozen.
pub type Results {
  pub readonly report: Frozen<Report>,
  // If the last edit changed the tree, this has the first decision that it changed in each
  // situation.
  pub readonly changes: Frozen<List<Change?>>? = none,
}
  claim if @changes is some(changes) { changes.value.size == @report.runs.size }

pub fn Results.new(document: Document) -> Results {
  Results { report: Frozen.of(report_on(document)) }
}

// Given that these are the results of `was`, returns those of the version that takes its place.
pub fn Results.rerun(self, was: Version, now: Version) -> Results {
  report = Frozen.of(report_on(now.document.value))

  // Only a rename changes both the tree and the situations, and it keeps every turn in its place.
  is_comparable = now.reading == was.reading
    and (now.document.tree != was.document.tree
      or now.document.situations == was.document.situations)
  if not is_comparable { return Results { report } }

  changes = List.filled_by(
    report.runs.size,
    at => change.first(
      was.document.tree,
      @report.runs[at].records,
      now.document.tree,
      report.runs[at].records,
    ),
  )
  Results { report, changes: Frozen.of(changes) }
}

pub type Finding = departure | change

// Returns the turn at which this situation departed, or at which the last edit changed it.
pub fn Results.turn_of(self, finding: Finding, situation: Size) -> Size? {
  match finding {
    :departure => @report.runs[situation].departure?.turn
    :change => @change_in(situation)?.turn
  }
}

pub fn Results.branch_of(self, finding: Finding, situation: Size) -> Size? {
  match finding {
    :departure => @report.runs[situation].departure?.branch()
    :change => @change_in(situation)?.fork.branch
  }
}

pub fn Results.change_in(self, situation: Size) -> Change? { (try @changes).value[situation] }

pub fn Results.count_of(self, finding: Finding) -> Size {
  var count: Size = 0
  for situation in 0..@report.runs.size {
    if @turn_of(finding, situation) is not none { count += 1 }
  }

  count
}

// Returns the situation and the turn of the first finding from this situation on, going round.
pub fn Results.find(self, finding: Finding, from: Size) -> (Size, Size)? {
  claim if finding is :change and from == 0 and @changes is some(changes) {
    match changes.value.find_where(found => found is not none) {
      some(first) => result is some((situation, turn))
        and situation == first
        and changes.value[first]?.turn == turn
      none => result is none
    }
  }

  count = @report.runs.size
  for offset in 0..count {
    invariant if from == 0 {
      every earlier in 0..offset { @turn_of(finding, earlier) is none }
    }

    situation = (from + offset) % count
    if @turn_of(finding, situation) is some(turn) { return (situation, turn) }
  }

  none
}
