// The terms in which other modules' claims speak of a node, kept apart from its code.
part of node

// Whether a list of effects or of expected facts names this fact.
pub spec fn is_listed(values: [FactValue], fact: Text) -> Bool {
  any value in values { value.fact == fact }
}
