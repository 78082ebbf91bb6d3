// The terms in which situation.stet's claims are stated, kept apart from its code.
part of situation

// Whether a fact is true after these cues. The last one that sets or clears it decides.
pub spec fn is_true_after(cues: [Cue], fact: Text, was_true: Bool) -> Bool {
  match cues.last() {
    none => was_true
    some(:set(name)) if name == fact => true
    some(:clear(name)) if name == fact => false
    else => is_true_after(cues[..cues.size - 1], fact, was_true)
  }
}

spec fn is_reversed_by(cues: [Cue], world: World, value: FactValue) -> Bool {
  world.facts.has(value.fact) == value.is_true
    and is_true_after(cues, value.fact, value.is_true) != value.is_true
}

pub spec fn blocks(cues: [Cue], action: Text) -> Bool {
  any cue in cues { cue is :block(name) and name == action }
}

// Whether any of these cues sets or clears this fact.
pub spec fn has_cue_on(cues: [Cue], fact: Text) -> Bool {
  any cue in cues { cue is :set(name) | :clear(name) and name == fact }
}
