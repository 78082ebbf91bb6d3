// A line that's being typed, which becomes an edit.
import ./bench { Bench }
import ./editing { Edit }
import ./node
import ./renaming
import ./situation { Situation }
import ./tree

const node_hint = """
  selector TITLE    sequence TITLE    (either may start with reactive)
  if FACT    if not FACT    do ACTION    do ACTION for TURNS
  An action can end with effects, as in: do draw for 2 +armed -rested
  """

const title_hint = "A title, such as: Fire while serving"

const turn_hint = """
  +FACT sets a fact, -FACT clears it, and !ACTION fails on this turn.
  Then => ACTION, => (none) or => (any), as in: +fire => flee
  Expected facts can follow, as in: => draw +armed -noise
  """

const rename_hint = """
  The fact's name and its new name, as in: armed weapon_out
  If the new name is already in use, the two become one fact.
  """

pub table Question | title: Str                      | hint: Str {
  node_after       | "Add a node after this one"     | node_hint
  node_inside      | "Add a node inside this branch" | node_hint
  node_wording     | "Edit the node"                 | node_hint
  new_situation    | "Add a situation"               | title_hint
  copied_situation | "Copy the situation"            | title_hint
  situation_title  | "Rename the situation"          | title_hint
  turn_after       | "Add a turn after this one"     | turn_hint
  turn_before      | "Add a turn before this one"    | turn_hint
  turn_wording     | "Edit the turn"                 | turn_hint
  fact_name        | "Rename a fact everywhere"      | rename_hint
}

// `problem` says why the last answer wasn't accepted.
pub data Prompt { question: Question, answer: Text, problem: Text = "" }

// Fails if what the question is about isn't there, so that nobody types an answer for nothing.
pub fn Prompt.new(question: Question, bench: Bench) -> Prompt {
  (document, cursor) = (bench.document(), bench.cursor())
  selected = document.tree.rows[cursor.row].node
  answer: Text = match question {
    :node_inside if selected is not :branch(_) => fail tree.Refusal.no_parent
    :node_after | :node_inside | :new_situation | :fact_name => ""
    :node_wording => selected.line()
    :copied_situation | :situation_title => editing.situation_at(document, cursor).title
    :turn_after | :turn_before => {
      _ = editing.situation_at(document, cursor)
      ""
    }
    :turn_wording => editing.turn_at(document, cursor).line()
  }

  Prompt { question, answer }
}

pub fn Prompt.as_edit(self, bench: Bench) -> Edit {
  match @question {
    // The root can't have a sibling, so what's added there goes inside it.
    :node_after if bench.cursor().row > 0 => :add_node_after(node.parse(@answer))
    :node_after | :node_inside => :add_node_inside(node.parse(@answer))
    :node_wording => :reword_node(node.parse(@answer))
    :new_situation => :add_situation(Situation { title: node.parse_label(@answer) })
    :copied_situation => {
      turns = editing.situation_at(bench.document(), bench.cursor()).turns
      :add_situation(Situation { title: node.parse_label(@answer), turns })
    }
    :situation_title => :retitle_situation(node.parse_label(@answer))
    :turn_after => :add_turn(:after, situation.parse_turn(@answer))
    :turn_before => :add_turn(:before, situation.parse_turn(@answer))
    :turn_wording => :replace_turn(situation.parse_turn(@answer))
    :fact_name => :rename_fact(renaming.parse(@answer))
  }
}
