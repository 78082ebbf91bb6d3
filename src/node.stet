// What one node of a behavior tree says, and how that's written as a line of text.
part node_spec

import unicode

// The name of a fact or an action. Parentheses are kept for words such as "(none)".
pub type Name = Text where is_name(it)

// Free text on one line, such as a branch's label.
pub type Label = Text where is_label(it)

pub type Turns = Int where it >= 1

// A selector tries its children until one succeeds. A sequence performs them all in order.
pub type Mode = selector | sequence

// Written as +FACT or -FACT.
pub data FactValue { fact: Name, is_true: Bool }

// An action's effects, or the facts that a turn expects. It isn't a Map, since its order counts.
pub type FactList = List<FactValue> where repeated_fact(it) is none

pub data Branch { mode: Mode, is_reactive: Bool, label: Label }
pub data Condition { fact: Name, wants: Bool }
pub data Action { name: Name, turns: Turns, effects: FactList = [] }
pub type Node = branch(Branch) | condition(Condition) | action(Action)

// A line that can't be read, with what to tell whoever wrote it.
pub data Malformed { message: Text }

pub Malformed is Shown {
  fn text(self) -> Text { @message }
}

fn is_name(text: Str) -> Bool {
  not text.is_empty()
    and text != "not"
    and text.chars.all(c => not c.is_space() and not c.is_unsafe_to_print() and c != '(')
    and not text.contains("=>")
}

fn is_label(text: Str) -> Bool {
  not text.is_empty()
    and text == unicode.trim(text)
    and text.chars.all(c => not c.is_unsafe_to_print())
}

fn repeated_fact(values: [FactValue]) -> Name? {
  claim (result is none) == every at, value in values {
    every earlier in 0..at { values[earlier].fact != value.fact }
  }

  var seen = Set<Text>()
  for value in values {
    if not seen.add(value.fact) { return value.fact }
  }

  none
}

pub fn parse_name(text: Str) -> Name {
  Name.of(text) else fail Malformed { message: "'{text}' can't be a name" }
}

pub fn parse_label(text: Str) -> Label {
  Label.of(unicode.trim(text)) else fail Malformed { message: "expected a one-line title" }
}

pub fn parse_facts(words: [Str]) -> FactList {
  values = words.map(word => parse_fact(word))
  if repeated_fact(values) is some(fact) { fail Malformed { message: "'{fact}' is named twice" } }
  values
}

fn parse_fact(word: Str) -> FactValue {
  if word.size < 2 or word[0] is not '+' | '-' {
    fail Malformed { message: "expected +FACT or -FACT, and not '{word}'" }
  }

  FactValue { fact: parse_name(word[1..]), is_true: word[0] == '+' }
}

// Splits off the first word. The rest has no spaces around it.
pub fn first_word(line: Str) -> (Str, Str) {
  (word, rest) = line.trim().cut(' ')
  (word, (rest else "").trim())
}

pub fn parse(line: Str) -> Node {
  (keyword, rest) = first_word(line)
  match keyword {
    "if" => :condition(parse_condition(rest))
    "do" => :action(parse_action(rest))
    "reactive" => :branch(parse_branch(rest, is_reactive: true))
    "selector" | "sequence" => :branch(parse_branch(line, is_reactive: false))
    else => fail Malformed { message: "expected selector, sequence, reactive, if or do" }
  }
}

fn parse_branch(text: Str, is_reactive: Bool) -> Branch {
  (keyword, label) = first_word(text)
  mode = Mode.from_name(keyword) else fail Malformed { message: "expected selector or sequence" }
  Branch { mode, is_reactive, label: parse_label(label) }
}

fn parse_condition(text: Str) -> Condition {
  match text.words().list() {
    [fact] => Condition { fact: parse_name(fact), wants: true }
    ["not", fact] => Condition { fact: parse_name(fact), wants: false }
    else => fail Malformed { message: "expected 'if FACT' or 'if not FACT'" }
  }
}

fn parse_action(text: Str) -> Action {
  words = text.words().list()
  match words {
    [] | [_, "for"] => fail Malformed { message: "expected 'do ACTION' or 'do ACTION for TURNS'" }
    [name, "for", count, ..] => Action {
      name: parse_name(name),
      turns: parse_turns(count),
      effects: parse_facts(words[3..]),
    }
    [name, ..] => Action { name: parse_name(name), turns: 1, effects: parse_facts(words[1..]) }
  }
}

fn parse_turns(text: Str) -> Turns {
  if text.to_int() is some(count) and count >= 1 { return count }
  fail Malformed { message: "expected a number of turns, from 1 up" }
}

// Returns the line that `parse` reads as this node.
pub fn Node.line(self) -> Text {
  match self {
    :branch(branch) if branch.is_reactive => "reactive {branch.mode.name} {branch.label}"
    :branch(branch) => "{branch.mode.name} {branch.label}"
    :condition(condition) if condition.wants => "if {condition.fact}"
    :condition(condition) => "if not {condition.fact}"
    :action(action) if action.turns == 1 => with_facts("do {action.name}", action.effects)
    :action(action) => with_facts("do {action.name} for {action.turns}", action.effects)
  }
}

pub fn FactValue.word(self) -> Text {
  if @is_true { "+{@fact}" } else { "-{@fact}" }
}

// Returns a phrase such as "draw +armed -rested".
pub fn with_facts(take phrase: Text, values: [FactValue]) -> Text {
  for value in values { phrase.add(" {value.word()}") }
  phrase
}

// How a message refers to this node.
pub fn Node.title(self) -> Text {
  if self is :branch(branch) { branch.label } else { @line() }
}

pub fn Node.is_action_named(self, name: Str) -> Bool {
  self is :action(action) and action.name == name
}
