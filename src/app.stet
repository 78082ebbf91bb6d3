// The state of the interface. This module knows nothing about the screen.
import ./bench { Bench, Finding }
import ./document { Document }
import ./editing { Edit }
import ./node { Branch }
import ./tree

pub data App {
  file_name: Text,
  bench: Bench,
  // Why the last key did nothing.
  notice: Text = "",
  is_help_open: Bool = false,
}

pub fn App.new(take file_name: Text, take document: Document) -> App {
  var bench = Bench.new(document)
  _ = bench.select_next(:departure)
  App { file_name, bench }
}

pub fn App.select_next(edit self, finding: Finding) {
  if @bench.select_next(finding) { return }
  @notice = match finding {
    :departure => "No situation fails."
    :change => "There's no changed decision to show."
  }
}

pub fn App.apply(edit self, take action: Edit) {
  @bench.apply(action) catch e {
    reason = match e {
      tree.Refusal(refusal) => refusal.message
      editing.NothingSelected(missing) => missing.message
    }

    @notice = "Can't do that: {reason}."
  }
}

pub fn App.undo(edit self) {
  if not @bench.undo() { @notice = "There's nothing to undo." }
}

pub fn App.redo(edit self) {
  if not @bench.redo() { @notice = "There's nothing to redo." }
}

pub fn App.toggle_reactive(edit self) {
  @alter_branch(branch => Branch { ..branch, is_reactive: not branch.is_reactive })
}

pub fn App.toggle_mode(edit self) {
  @alter_branch(branch => Branch {
    ..branch,
    mode: if branch.mode is :selector { :sequence } else { :selector },
  })
}

fn App.alter_branch(edit self, altered: fn(Branch) -> Branch) {
  if @bench.document.tree.rows[@bench.cursor.row].node is :branch(branch) {
    @apply(:reword_node(:branch(altered(branch))))
  } else {
    @notice = "Select a branch first."
  }
}
