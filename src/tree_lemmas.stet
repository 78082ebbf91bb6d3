// Ties the terms in tree_spec.stet to what the code finds.
part of tree

pub proof fn child_knows_parent(tree: Tree, parent: Size, child: Size) {
  about is_child(tree, parent, child)

  require is_child(tree, parent, child)

  claim tree.parent_of(child) == parent
}
