// The terms in which change.stet's claims are stated, kept apart from its code.
part of change

// Whether both are none, or the deed has the id and the name of the action in this row.
spec fn is_deed_at(tree: Tree, row: Size?, deed: Deed?) -> Bool {
  at = row else return deed is none
  tree.rows.get(at) is some(Row { id, node: :action(action), .. })
    and deed is some(found)
    and found.id == id
    and found.name == action.name
}
