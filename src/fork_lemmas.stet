// What ties a turn's marks to the terms in fork_spec.stet.
part of fork

// How a record shows whether a child was tried. If it wasn't, nor was anything below it.
proof fn child_is_tried(tree: Tree, record: TurnRecord, parent: Size, child: Size) {
  require character.follows_rules(tree, record) and was_tried(tree, record, parent)
  require child < tree.rows.size and tree.parent_of(child) == parent
  claim was_tried(tree, record, child)
    == (record.marks[child] is not :unvisited and not is_skipped(tree, record, parent, child))
  claim every row in child + 1..tree.end_of(child) {
    if was_tried(tree, record, row) { was_tried(tree, record, child) }
  }

  decide.marks_show_tried(
    tree, record.world, record.before.progress, record.resumed_at, parent, child,
  )
}
