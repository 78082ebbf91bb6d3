// The terms in which editing.stet's claims are stated, kept apart from its code.
part of editing

pub spec fn is_of_tree(action: Edit) -> Bool {
  action is :move_node(_)
    | :add_node_after(_)
    | :add_node_inside(_)
    | :reword_node(_)
    | :remove_node
}

pub spec fn has_same_nodes(document: Document, other: Document) -> Bool {
  is_permutation(tree.contents(document.tree.rows), tree.contents(other.tree.rows))
}
