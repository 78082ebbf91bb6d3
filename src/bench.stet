// The document that's being edited, with its history and the results of running it.
import ./change { Change }
import ./document { Document }
import ./editing { Cursor, Edit, nearest }
import ./renaming
import ./run { Report, report_on }

// Ids mean the same nodes only in versions that come from one `reading` of the file. A reload that
// changes the document also starts a new `edition`, whose changes the earlier ones may lack.
data Version { document: Frozen<Document>, cursor: Cursor, reading: Int, edition: Int }

// The screen copies this for each key, so its large parts are Frozen.
pub type Bench {
  pub readonly document: Frozen<Document>,
  pub readonly report: Frozen<Report>,
  // If the last edit changed the tree, this has the first decision that it changed in each
  // situation.
  pub readonly changes: Frozen<List<Change?>>? = none,
  pub readonly cursor: Cursor = Cursor {},
  // Goes up with each edit, undo, redo and reload.
  pub readonly revision: Int = 0,
  reading: Int = 0,
  edition: Int = 0,
  // The latest edition that has been shown, and not overwritten since.
  file_edition: Int = 0,
  past: List<Version> = [],
  future: List<Version> = [],
}
  // The results are never those of an earlier version.
  claim @report.value == report_on(@document.value)
  claim if @changes is some(changes) { changes.value.size == @report.runs.size }

  // Whichever method switches to another version, that's compared with the one just before it.
  claim every method {
    if @revision == old @revision {
      @document == old @document and @changes == old @changes and @reading == old @reading
    } else if @reading == old @reading
        and (@document.tree != (old @document).tree
          or @document.situations == (old @document).situations) {
      @changes is some(changes) and every at, found in changes.value {
        found == change.first(
          (old @document).tree,
          (old @report).runs[at].steps,
          @document.tree,
          @report.runs[at].steps,
        )
      }
    } else {
      @changes is none
    }
  }

  // Nothing can be lost from the history while the version stays the same.
  claim every method {
    if @revision == old @revision { @past == old @past and @future == old @future }
  }

  // The cursor then goes to the first situation that changed, and to the turn on which it did.
  claim every method {
    if @revision != old @revision and @changes is some(changes) {
      shows_first(changes.value, @cursor)
    }
  }

  // Going back never leads to a later edition, so no undo can end a conflict.
  claim @edition <= @file_edition and is_between(@past, @edition, @future)

  // Only a save can give up what a reload brought in.
  claim every method except [mark_saved] { @file_edition >= old @file_edition }

  // Selecting something neither starts a conflict nor ends one.
  claim every method except [mark_saved] {
    if @revision == old @revision {
      @edition == old @edition and @file_edition == old @file_edition
    }
  }

// Whether the history is in order of edition, with this one between its two parts.
spec fn is_between(past: [Version], edition: Int, future: [Version]) -> Bool {
  (every at, version in past {
    version.edition <= edition
      and every earlier in 0..at { past[earlier].edition <= version.edition }
  })
    and every at, version in future {
      version.edition >= edition
        and every later in 0..at { future[later].edition >= version.edition }
    }
}

spec fn shows_first(changes: [Change?], cursor: Cursor) -> Bool {
  if changes.find_where(found => found is not none) is some(first) {
    cursor.situation == first and changes[first]?.turn == cursor.turn
  }
}

pub fn Bench.new(take document: Document) -> Bench {
  report = report_on(document)
  Bench { document: Frozen.of(document), report: Frozen.of(report) }
}

// An edit that's refused, or that changes nothing, isn't added to the history.
pub fn Bench.apply(edit self, take action: Edit) {
  claim @reading == old @reading
  claim @edition == old @edition and @file_edition == old @file_edition
  claim if @document == old @document {
    @revision == old @revision and @past == old @past and @future == old @future
  } else {
    @past == old @past + [(old self).version()] and @future.is_empty()
  }

  claim if fails { @document == old @document }
  claim if old action is :move_node(_) {
    editing.has_same_nodes(@document.value, (old @document).value)
  }

  claim if old action is :rename_fact(rename) and succeeds {
    renaming.is_renamed(rename, (old @document).value, @document.value)
  }

  // An edit of the tree leaves the situations alone, and so it's compared.
  claim if editing.is_of_tree(old action) and @document != old @document { @changes is not none }

  var edited = copy @document.value, cursor = @cursor
  editing.apply(edit edited, edit cursor, action)
  if edited == @document.value { return }
  spec rows = edited.tree.rows
  @advance_to(Version { document: Frozen.of(edited), cursor, reading: @reading, edition: @edition })

  // Without this, the claim about a move takes a long search.
  prove identical(@document.tree.rows, rows)
}

// Switches to a document that was read again from its file. This can be undone too.
pub fn Bench.reload(edit self, take document: Document) {
  claim @document.value == old document and @reading != old @reading
  claim @past == old @past + [(old self).version()] and @future.is_empty()
  claim not @is_behind_file()

  // If it brings anything in, every version from before it is behind the file.
  claim if (old @document).text() != (old document).text() {
    every version in @past { version.edition < @file_edition }
  }

  edition = if @has_text_of(document) { @file_edition } else { @file_edition + 1 }
  @advance_to(Version {
    document: Frozen.of(document),
    cursor: Cursor {},
    reading: @reading + 1,
    edition,
  })
}

// Whether a reload has been undone, so that a save could overwrite what it brought in.
pub fn Bench.is_behind_file(self) -> Bool {
  // The claims about conflicts call this too, so they couldn't see a slip in it.
  claim result == (@edition != @file_edition)

  @edition < @file_edition
}

// Call this once the document has been written to its file.
pub fn Bench.mark_saved(edit self) {
  claim not @is_behind_file() and @edition == old @edition

  @file_edition = @edition
}

// Reading a document renumbers its nodes, so `==` could tell it from the one that was saved.
fn Bench.has_text_of(self, other: Document) -> Bool { @document.text() == other.text() }

// Returns false if there's nothing to undo.
pub fn Bench.undo(edit self) -> Bool {
  claim result == not (old @past).is_empty()
  claim if result {
    @has_taken_last(old @past, @past) and @future == old @future + [(old self).version()]
  }

  claim if (old self).is_behind_file() { @is_behind_file() }
  claim if (old @past).last() is some(last) {
    if last.document.text() == (old @document).text() {
      @is_behind_file() == (old self).is_behind_file()
    } else {
      @edition == last.edition
    }
  }

  var version = @past.pop() else return false

  // A reload that ends a conflict moves to the file's edition even if it changes nothing. The
  // version before it then lacks nothing either, though those before that may.
  if version.edition < @edition and @has_text_of(version.document.value) {
    version.edition = @edition
  }

  @future.push(@version())
  @switch_to(version)
  true
}

// Returns false if there's nothing to redo.
pub fn Bench.redo(edit self) -> Bool {
  claim result == not (old @future).is_empty()
  claim if result {
    @has_taken_last(old @future, @future) and @past == old @past + [(old self).version()]
  }

  claim if (old @future).last() is some(next) {
    @edition == next.edition and @is_behind_file() == (next.edition < old @file_edition)
  }

  version = @future.pop() else return false
  @past.push(@version())
  @switch_to(version)
  true
}

// Whether this is now at the last of these versions, and `rest` has the others.
spec fn Bench.has_taken_last(self, versions: [Version], rest: [Version]) -> Bool {
  versions.last() is some(last)
    and @document == last.document
    and @reading == last.reading
    and rest == versions[..versions.size - 1]
}

fn Bench.version(self) -> Version {
  // The claims about the history call this too, so they couldn't see a slip in it.
  claim result.document == @document and result.reading == @reading and result.edition == @edition

  Version { document: @document, cursor: @cursor, reading: @reading, edition: @edition }
}

fn Bench.advance_to(edit self, take version: Version) {
  proved require version.edition >= @edition

  @past.push(@version())
  @future.clear()
  @switch_to(version)
}

// Reruns every situation, and moves the cursor to the first decision that changed.
fn Bench.switch_to(edit self, take version: Version) {
  proved require is_between(@past, version.edition, @future)

  report = report_on(version.document.value)

  // Only a rename changes both the tree and the situations, and it keeps every turn in its place.
  is_comparable = version.reading == @reading
    and (version.document.tree != @document.tree
      or version.document.situations == @document.situations)
  @changes = if is_comparable {
    Frozen.of(
      List.filled_by(
        report.runs.size,
        at => change.first(
          @document.tree,
          @report.runs[at].steps,
          version.document.tree,
          report.runs[at].steps,
        ),
      )
    )
  } else {
    none
  }

  (@document, @cursor, @reading) = (version.document, version.cursor, version.reading)
  @edition = version.edition
  @file_edition = max(@file_edition, @edition)
  @report = Frozen.of(report)
  @revision += 1
  _ = @seek(:change, from: 0)
}

pub type Finding = departure | change

// Returns the turn at which this situation departed, or at which the last edit changed it.
pub fn Bench.turn_of(self, finding: Finding, situation: Size) -> Size? {
  match finding {
    :departure => @report.runs[situation].departure?.turn
    :change => @change_in(situation)?.turn
  }
}

pub fn Bench.branch_of(self, finding: Finding, situation: Size) -> Size? {
  match finding {
    :departure => @report.runs[situation].departure?.branch()
    :change => @change_in(situation)?.fork.branch
  }
}

pub fn Bench.change_in(self, situation: Size) -> Change? { (try @changes).value[situation] }

pub fn Bench.count_of(self, finding: Finding) -> Size {
  var count: Size = 0
  for situation in 0..@report.runs.size {
    if @turn_of(finding, situation) is not none { count += 1 }
  }

  count
}

// Selects the turn and the branch of this situation's finding, or of the next one's if that turn is
// already selected. Returns false if no situation has one.
pub fn Bench.select_next(edit self, finding: Finding) -> Bool {
  if @report.runs.is_empty() { return false }
  is_selected = @turn_of(finding, @cursor.situation) == @cursor.turn
  @select_first(finding, from: @cursor.situation + if is_selected { 1 } else { 0 })
}

// The same for the first finding from this situation on, whatever is selected.
pub fn Bench.select_first(edit self, finding: Finding, from: Size) -> Bool {
  if not @seek(finding, from) { return false }
  @cursor.row = @branch_of(finding, @cursor.situation) else panic("it has just been found")
  true
}

// Leaves the selected row alone, so that a node can be moved several times in a row.
fn Bench.seek(edit self, finding: Finding, from: Size) -> Bool {
  claim if finding is :change and from == 0 and @changes is some(changes) {
    shows_first(changes.value, @cursor)
  }

  count = @report.runs.size
  for offset in 0..count {
    situation = (from + offset) % count
    if @turn_of(finding, situation) is some(turn) {
      @cursor = Cursor { ..@cursor, situation, turn }
      return true
    }
  }

  false
}

// These three stop at the ends of their lists.
pub fn Bench.select_row(edit self, row: Int) {
  @cursor.row = nearest(row, @document.tree.rows.size)
}

// A situation opens at its most interesting turn.
pub fn Bench.select_situation(edit self, wanted: Int) {
  situation = nearest(wanted, @report.runs.size)
  if situation == @cursor.situation { return }
  turn = @turn_of(:departure, situation) else @turn_of(:change, situation) else 0
  @cursor = Cursor { ..@cursor, situation, turn }
}

pub fn Bench.select_turn(edit self, turn: Int) {
  if @document.situations.get(@cursor.situation) is some(selected) {
    @cursor.turn = nearest(turn, selected.turns.size)
  }
}
