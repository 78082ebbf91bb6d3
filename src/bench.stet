// The document that's being edited. This keeps its history, its results and its cursor together.
part bench_spec

import ./change { Change }
import ./document { Document }
import ./editing { Cursor, Edit, nearest }
import ./history { History, Version }
import ./renaming
import ./results { Finding, Results }
import ./run { report_on }

pub type Bench { pub readonly history: History, pub readonly results: Results }
  // The results are never those of an earlier version.
  claim @results.report.value == report_on(@history.present().document.value)

  // Whichever method switches to another version, that's compared with the one just before it.
  claim every method {
    (was, now) = ((old @history).present(), @history.present())
    if @history.revision == (old @history).revision {
      @results.changes == (old @results).changes
    } else if now.reading == was.reading
        and (now.document.tree != was.document.tree
          or now.document.situations == was.document.situations) {
      @results.changes is some(changes) and every at, found in changes.value {
        found == change.first(
          was.document.tree,
          (old @results).report.runs[at].records,
          now.document.tree,
          @results.report.runs[at].records,
        )
      }
    } else {
      @results.changes is none
    }
  }

  // The cursor then goes to the first situation that changed, and to the turn on which it did.
  claim every method {
    if @history.revision != (old @history).revision and @results.changes is some(changes) {
      shows_first(changes.value, @history.present().cursor)
    }
  }

  // Nothing can be lost from the history while the version stays the same.
  claim every method {
    if @history.revision == (old @history).revision { history.stays(old @history, @history) }
  }

  // Only a save can give up what a reload brought in, and selecting something neither starts a
  // conflict nor ends one.
  claim every method except [mark_saved] {
    if @history.revision == (old @history).revision {
      @history.file_edition == (old @history).file_edition
    } else {
      @history.file_edition >= (old @history).file_edition
    }
  }

pub fn Bench.new(take document: Document) -> Bench {
  Bench { results: Results.new(document), history: History.new(document) }
}

pub fn Bench.document(self) -> read Document { @history.present().document.value }

pub fn Bench.cursor(self) -> Cursor { @history.present().cursor }

// An edit that's refused, or that changes nothing, isn't added to the history.
pub fn Bench.apply(edit self, take action: Edit) {
  claim if @document() == (old self).document() {
    @history == old @history
  } else {
    history.is_after_edit(old @history, @history)
  }

  claim if fails { @document() == (old self).document() }
  claim if old action is :move_node(_) {
    editing.has_same_nodes(@document(), (old self).document())
  }

  claim if old action is :rename_fact(rename) and succeeds {
    renaming.is_renamed(rename, (old self).document(), @document())
  }

  // An edit of the tree leaves the situations alone, and so it's compared.
  claim if editing.is_of_tree(old action) and @document() != (old self).document() {
    @results.changes is not none
  }

  var edited = copy @document(), cursor = @cursor()
  editing.apply(edit edited, edit cursor, action)
  if edited == @document() { return }
  was = copy @history.present()
  @history.add_edit(edited, cursor)
  rerun(edit @history, edit @results, was)
}

// Switches to a document that was read again from its file. This can be undone too.
pub fn Bench.reload(edit self, take document: Document) {
  claim @document() == old document and history.is_after_reload(old @history, @history)

  // If it brings anything in, every version from before it is behind the file.
  claim if (old self).document().text() != (old document).text() {
    every version in @history.versions[..@history.at] { version.edition < @history.file_edition }
  }

  was = copy @history.present()
  @history.add_reload(document)
  rerun(edit @history, edit @results, was)
}

// Call this once the document has been written to its file.
pub fn Bench.mark_saved(edit self) {
  claim not @history.is_behind_file() and history.stays(old @history, @history)

  @history.mark_saved()
}

// Returns false if there's nothing to undo.
pub fn Bench.undo(edit self) -> Bool {
  claim result == ((old @history).at > 0)
  claim if result { history.has_moved(old @history, @history, -1) }

  // An undo never ends a conflict, and starts none if the text stays the same.
  claim if (old @history).is_behind_file() { @history.is_behind_file() }
  claim if @document().text() == (old self).document().text() {
    @history.is_behind_file() == (old @history).is_behind_file()
  }

  was = copy @history.present()
  if not @history.undo() { return false }
  rerun(edit @history, edit @results, was)
  true
}

// Returns false if there's nothing to redo.
pub fn Bench.redo(edit self) -> Bool {
  claim result == ((old @history).at + 1 < (old @history).versions.size)
  claim if result { history.has_moved(old @history, @history, 1) }

  was = copy @history.present()
  if not @history.redo() { return false }
  rerun(edit @history, edit @results, was)
  true
}

// Reruns every situation once the history has left `was`, and moves the cursor to the first
// decision that changed. It leaves the selected row alone, so that a node can be moved several
// times in a row.
fn rerun(edit history: History, edit results: Results, was: Version) {
  results = results.rerun(was, history.present())
  if results.find(:change, from: 0) is some((situation, turn)) {
    history.select(Cursor { ..history.present().cursor, situation, turn })
  }
}

// Selects the turn and the branch of this situation's finding, or of the next one's if that turn is
// already selected. Returns false if no situation has one.
pub fn Bench.select_next(edit self, finding: Finding) -> Bool {
  if @results.report.runs.is_empty() { return false }
  is_selected = @results.turn_of(finding, @cursor().situation) == @cursor().turn
  @select_first(finding, from: @cursor().situation + if is_selected { 1 } else { 0 })
}

// The same for the first finding from this situation on, whatever is selected.
pub fn Bench.select_first(edit self, finding: Finding, from: Size) -> Bool {
  (situation, turn) = @results.find(finding, from) else return false
  row = @results.branch_of(finding, situation) else panic("it has just been found")
  @history.select(Cursor { row, situation, turn })
  true
}

// These three stop at the ends of their lists.
pub fn Bench.select_row(edit self, row: Int) {
  @history.select(Cursor { ..@cursor(), row: nearest(row, @document().tree.rows.size) })
}

// A situation opens at its most interesting turn.
pub fn Bench.select_situation(edit self, wanted: Int) {
  situation = nearest(wanted, @results.report.runs.size)
  if situation == @cursor().situation { return }
  turn = @results.turn_of(:departure, situation) else @results.turn_of(:change, situation) else 0
  @history.select(Cursor { ..@cursor(), situation, turn })
}

pub fn Bench.select_turn(edit self, turn: Int) {
  if @document().situations.get(@cursor().situation) is some(selected) {
    @history.select(Cursor { ..@cursor(), turn: nearest(turn, selected.turns.size) })
  }
}
