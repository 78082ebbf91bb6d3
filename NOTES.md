# Notes

## Open questions
SPEC.md is a short brief. These readings of it are the program's own.

- **What does reactive mean on a branch that performs its children in order?** Here it rechecks the
  conditions in its earlier steps every turn, and doesn't repeat their actions.
- **Can a character do two things in a turn?** Here it can't. Conditions take no time, and the
  first action that the tree reaches takes the turn.
- **Is the tree saved on request, or after each change?** Here it's after each change, in one text
  file with its situations.

## What must always hold
1. A character never has two actions running.
2. An interrupted action is canceled exactly once, and nothing else is ever canceled.
3. A reactive branch rechecks its higher priorities every turn.
4. A failed situation names the first turn that departed from what I expected, and the branch where
   it did.
5. After a change to the tree, I'm shown the first decision that it changed.
6. Rearranging the tree never loses or duplicates a node.
7. My work isn't lost: what's saved reads back the same, and a save doesn't overwrite what someone
   else wrote.
