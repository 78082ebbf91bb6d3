// Trees for the tests of several modules.
import ./node
import ./tree { Tree }

// Builds a tree from its outline, in which each level is indented by two spaces.
pub fn tree_of(outline: Str) -> Tree {
  lines = outline.lines()
  :branch(root) = node.parse(lines[0]) else panic("the root has to be a branch")
  var built = Tree.new(root)
  for line in lines[1..] {
    built.append((line.size - line.trim_start().size) / 2, node.parse(line))
  }

  built
}
