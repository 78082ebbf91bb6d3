// The state of the interface. This module knows nothing about the screen.
import ./bench { Bench }
import ./conflict { Conflict }
import ./document { Document }
import ./editing { Edit }
import ./node { Branch }
import ./prompt { Prompt, Question }
import ./results { Finding }
import ./run
import ./situation { Turn }

// Why the document isn't saved. A conflict has an error if S couldn't write the file.
pub type Obstacle = failure(error: Text) | conflict(Conflict, error: Text?)

pub Obstacle is Shown {
  fn text(self) -> Text {
    match self {
      :failure(error) => "{error}. Press s to try again"
      :conflict(conflict, none) => "{conflict.cause}. {conflict.advice}"
      :conflict(conflict, some(error)) => "{error}. Press S to try again ({conflict.cause})"
    }
  }
}

pub type FileState = new | saved | unsaved(Obstacle)

// What the user has asked to be done with the file. storage.stet does it.
pub type Request = save | overwrite | reload

pub data App {
  file_name: Text,
  file_state: FileState = :new,
  request: Request? = none,
  bench: Bench,
  // Why the last key did nothing.
  notice: Text = "",
  prompt: Prompt? = none,
  is_help_open: Bool = false,
}

pub fn App.new(take file_name: Text, take document: Document) -> App {
  var bench = Bench.new(document)
  _ = bench.select_first(:departure, from: 0)
  App { file_name, bench }
}

// Returns the conflict that the screen is telling of.
pub fn App.reported_conflict(self) -> Conflict? {
  if @file_state is :unsaved(:conflict(conflict, _)) { conflict } else { none }
}

pub fn App.select_next(edit self, finding: Finding) {
  if @bench.select_next(finding) { return }
  @notice = match finding {
    :departure => "No situation fails."
    :change => "There's no changed decision to show."
  }
}

pub fn App.apply(edit self, take action: Edit) {
  @bench.apply(action) catch e { @notice = "Can't do that: {e}." }
}

pub fn App.ask(edit self, question: Question) {
  @prompt = Prompt.new(question, @bench) catch e {
    @notice = "Can't do that: {e}."
    return
  }
}

// An answer that isn't accepted stays open, to be corrected.
pub fn App.submit(edit self) {
  edit asked = @prompt else return
  @bench.apply(asked.as_edit(@bench)) catch e {
    asked.problem = "{e}"
    return
  }

  @prompt = none
}

// Makes the selected turn expect what it did, and corrects the facts that it already expects.
pub fn App.accept_turn(edit self) {
  (document, cursor) = (@bench.document(), @bench.cursor())
  turn = editing.turn_at(document, cursor) catch e {
    @notice = "Can't do that: {e}."
    return
  }

  outcome = @bench.results.report.runs[cursor.situation]
  expected = run.what_happened(document.tree, outcome.records[cursor.turn])

  // allow(slow-guard): it looks at one turn's facts, once for a key.
  @apply(:replace_turn(Turn { ..turn, expected, expected_facts: outcome.found[cursor.turn] }))
}

pub fn App.undo(edit self) {
  if not @bench.undo() { @notice = "There's nothing to undo." }
}

pub fn App.redo(edit self) {
  if not @bench.redo() { @notice = "There's nothing to redo." }
}

pub fn App.toggle_reactive(edit self) {
  @alter_branch(branch => Branch { ..branch, is_reactive: not branch.is_reactive })
}

pub fn App.toggle_mode(edit self) {
  @alter_branch(branch => Branch {
    ..branch,
    mode: if branch.mode is :selector { :sequence } else { :selector },
  })
}

fn App.alter_branch(edit self, altered: fn(Branch) -> Branch) {
  if @bench.document().tree.rows[@bench.cursor().row].node is :branch(branch) {
    @apply(:reword_node(:branch(altered(branch))))
  } else {
    @notice = "Select a branch first."
  }
}
