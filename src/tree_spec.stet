// The terms in which tree.stet's claims are stated, kept apart from its code.
part of tree

// The first row is the only root, and every other row's parent is a branch.
spec fn is_outline(rows: [Row]) -> Bool {
  rows.size > 0
    and rows[0].depth == 0
    and rows[0].node is :branch(_)
    and every at in 1..rows.size { 1 <= rows[at].depth <= deepest_after(rows[at - 1]) }
}

// The nodes of an outline, without their depths.
pub spec fn contents(rows: [Row]) -> [(Id, Node)] { rows.map(row => (row.id, row.node)) }

pub spec fn is_child(tree: Tree, parent: Size, child: Int) -> Bool {
  parent < child < tree.rows.size
    and child < tree.end_of(parent)
    and tree.rows[child].depth == tree.rows[parent].depth + 1
}

// Whether any condition or effect names this fact.
pub spec fn has_fact(rows: [Row], fact: Text) -> Bool {
  any row in rows {
    (row.node is :condition(condition) and condition.fact == fact)
      or (row.node is :action(action) and is_listed(action.effects, fact))
  }
}

pub spec fn has_action(rows: [Row], name: Text) -> Bool {
  any row in rows { row.node is :action(action) and action.name == name }
}
