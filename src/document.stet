// A tree with its situations, and the text that they're saved as.
import ./node { Branch, Malformed }
import ./situation { Situation }
import ./tree { Tree }

const indent = "  "

pub data Document { tree: Tree, situations: List<Situation> = [] }
pub data BadLine { number: Int, message: Text }

pub fn Document.blank() -> Document {
  Document { tree: Tree.new(Branch { mode: :selector, is_reactive: true, label: "character" }) }
}

// The village shopkeeper, who doesn't yet flee a fire while she's serving a customer.
pub fn Document.example() -> Document {
  text: [u8] = example_text
  parse(text.utf8() else panic("the example is UTF-8")) catch _ { panic("the example is valid") }
}

const example_text: [u8] = embed "shopkeeper.tree"

pub fn Document.text(self) -> Text {
  var text = ""
  for row in @tree.rows { text.add("{indent.repeat(row.depth)}{row.node.line()}\n") }
  for each_situation in @situations {
    text.add("\nsituation {each_situation.title}\n")
    for turn in each_situation.turns { text.add("{indent}{turn.line()}\n") }
  }

  text
}

// A text with nothing in it is a blank document.
pub fn parse(text: Str) -> Document {
  var document: Document? = none
  for index, line in text.trim_prefix("\u{feff}").lines() {
    if line.is_blank() { continue }
    read_line(edit document, line) catch e { fail BadLine { number: index + 1, message: "{e}" } }
  }

  document else Document.blank()
}

fn read_line(edit so_far: Document?, line: Str) {
  depth = depth_of(line)
  edit document = so_far else {
    so_far = Document { tree: Tree.new(parse_root(depth, line)) }
    return
  }

  (keyword, title) = node.first_word(line)
  if depth == 0 and keyword == "situation" {
    document.situations.push(Situation { title: node.parse_label(title) })
  } else if edit document.situations.last() is some(current) {
    if depth != 1 {
      fail Malformed { message: "expected a situation, or a turn indented once" }
    }

    current.turns.push(situation.parse_turn(line))
  } else {
    document.tree.append(depth, node.parse(line))
  }
}

fn depth_of(line: Str) -> Size {
  margin = line[..line.size - line.trim_start().size]
  depth = margin.size / indent.size
  if margin != indent.repeat(depth) { fail Malformed { message: "indent by two spaces a level" } }
  depth
}

fn parse_root(depth: Size, line: Str) -> Branch {
  if depth == 0 and node.parse(line) is :branch(root) { return root }
  fail Malformed { message: "the first line has to be a selector or a sequence, with no indent" }
}
