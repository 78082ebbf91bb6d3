// Shows that a rename to a name that no fact has changes nothing about how situations run.
part of renaming

// A situation makes the same decisions, and passes, or fails on the same turn at the same branch.
pub proof fn new_name_changes_no_outcome(
  rename: Rename,
  before: Document,
  after: Document,
  at: Size,
  was: Run,
  now: Run,
) {
  require is_renamed(rename, before, after) and not names(before, rename.to)
  require at < before.situations.size
  require identical(was, run.run(before.tree, before.situations[at]))
  require identical(now, run.run(after.tree, after.situations[at]))
  claim every turn, record in was.records { is_same_decision(record, now.records[turn]) }
  claim now.departure?.turn == was.departure?.turn
  claim now.departure?.branch() == was.departure?.branch()

  spec one = Play { tree: before.tree, turns: before.situations[at].turns, records: was.records }
  spec other = Play { tree: after.tree, turns: after.situations[at].turns, records: now.records }
  prove is_replay(rename, one, other)
  prove every turn in 0..one.records.size { keeps_pace(rename, one, other, turn) } by {
    plays_keep_pace(rename, one, other, turn)
  }

  if was.departure is some(departure) { meets_the_same(rename, one, other, departure.turn) }
  if now.departure is some(departure) { meets_the_same(rename, one, other, departure.turn) }
  if was.departure is some(departure) and now.departure is some(its_departure) {
    turn = departure.turn
    if departure.mistake is :wrong_action(named)
        and its_departure.mistake is :wrong_action(its_named) {
      same_fork(rename, one, other, turn, named.branch, its_named.branch)
    }

    if departure.mistake is :wrong_fact(wrong) and its_departure.mistake is :wrong_fact(its_wrong) {
      same_wrong_fact(rename, one, other, turn, wrong.found, its_wrong.found)
      same_source(rename, one, other, turn, wrong.found.fact, wrong.source, its_wrong.source)
      decide.twins_have_one_outline(one.tree, other.tree)
    }
  }
}

// The same row acts, and the same ones start, finish, fail or are canceled.
spec fn is_same_decision(record: TurnRecord, other: TurnRecord) -> Bool {
  other.action == record.action and every event: Event {
    other.events.count_of(event) == record.events.count_of(event)
  }
}

spec data Play { tree: Tree, turns: List<Turn>, records: List<TurnRecord> }

spec fn Play.scene(self, turn: Size) -> decide.Scene {
  require turn < @records.size

  decide.Scene { tree: @tree, world: @records[turn].world }
}

// Whether these are one situation's plays, before and after a rename to a name that it didn't use.
spec fn is_replay(rename: Rename, was: Play, now: Play) -> Bool {
  facts.is_play_of(was.tree, was.turns, was.records)
    and facts.is_play_of(now.tree, now.turns, now.records)
    and not has_fact(was.tree.rows, rename.to)
    and not turns_name(was.turns, rename.to)
    and is_renamed_tree(rename, was.tree, now.tree)
    and now.turns.size == was.turns.size
    and every at, turn in now.turns { is_renamed_turn(rename, was.turns[at], turn) }
}

// Whether both plays go the same way on this turn, and leave the same facts but for the name.
spec fn keeps_pace(rename: Rename, was: Play, now: Play, turn: Size) -> Bool {
  require turn < min(was.records.size, now.records.size)

  (record, its_record) = (was.records[turn], now.records[turn])
  decide.see_alike(was.scene(turn), now.scene(turn))
    and its_record.before == record.before
    and its_record.after == record.after
    and is_same_decision(record, its_record)
    and every fact: Text {
      if fact != rename.to {
        character.leaves_true(now.tree, its_record, new_name(rename, fact))
          == character.leaves_true(was.tree, record, fact)
      }
    }
}

proof fn plays_keep_pace(rename: Rename, was: Play, now: Play, turn: Size) {
  require is_replay(rename, was, now) and turn < was.records.size
  claim keeps_pace(rename, was, now, turn)
  decreases turn

  (record, its_record) = (was.records[turn], now.records[turn])
  if turn > 0 { plays_keep_pace(rename, was, now, turn - 1) }
  prove every fact: Text {
    if fact != rename.to {
      its_record.world.facts.has(new_name(rename, fact)) == record.world.facts.has(fact)
    }
  } by {
    cues_agree(
      rename,
      was.turns[turn].cues,
      now.turns[turn].cues,
      fact,
      facts.was_left_true(was.tree, was.records, turn, fact),
    )
  }

  prove decide.see_alike(was.scene(turn), now.scene(turn))
  if turn > 0 {
    prove every row in 0..was.tree.rows.size {
      character.is_reversed(now.tree, now.records[turn - 1], its_record, row)
        == character.is_reversed(was.tree, was.records[turn - 1], record, row)
    }
  }

  prove its_record.before == record.before
  character.twins_act_alike(was.tree, record, now.tree, its_record)
  prove is_renamed_list(
    rename,
    character.effects_due(was.tree, record),
    character.effects_due(now.tree, its_record),
  )
}

proof fn cues_agree(rename: Rename, before: [Cue], after: [Cue], fact: Text, was_true: Bool) {
  require after.size == before.size and fact != rename.to
  require every at, cue in before {
    is_renamed_cue(rename, cue, after[at])
      and not (cue is :set(name) | :clear(name) and name == rename.to)
  }

  claim situation.is_true_after(after, new_name(rename, fact), was_true)
    == situation.is_true_after(before, fact, was_true)
}

// Whether a turn's action is right in both plays or in neither, and likewise its expected facts.
spec fn is_judged_alike(was: Play, now: Play, turn: Size) -> Bool {
  require turn < min(min(was.records.size, now.records.size), min(was.turns.size, now.turns.size))

  run.is_as_expected(now.tree, now.records[turn], now.turns[turn].expected)
      == run.is_as_expected(was.tree, was.records[turn], was.turns[turn].expected)
    and run.are_left(now.tree, now.records[turn], now.turns[turn].expected_facts)
      == run.are_left(was.tree, was.records[turn], was.turns[turn].expected_facts)
}

proof fn meets_the_same(rename: Rename, was: Play, now: Play, turn: Size) {
  require is_replay(rename, was, now) and turn < was.records.size
  claim is_judged_alike(was, now, turn)

  plays_keep_pace(rename, was, now, turn)
}

proof fn same_fork(
  rename: Rename,
  was: Play,
  now: Play,
  turn: Size,
  branch: Size,
  its_branch: Size,
) {
  require is_replay(rename, was, now) and turn < was.records.size

  spec wanted = was.tree.rows.map(row => run.is_expected(row, was.turns[turn].expected))
  spec its_wanted = now.tree.rows.map(row => run.is_expected(row, now.turns[turn].expected))

  require fork.is_fork(was.tree, was.records[turn], wanted, branch)
  require fork.is_fork(now.tree, now.records[turn], its_wanted, its_branch)

  claim its_branch == branch

  plays_keep_pace(rename, was, now, turn)
  decide.twins_have_one_outline(was.tree, now.tree)
  decide.twins_decide_alike(was.scene(turn), now.scene(turn), was.records[turn].before.progress)
  prove its_wanted == wanted
}

proof fn same_wrong_fact(
  rename: Rename,
  was: Play,
  now: Play,
  turn: Size,
  found: FactValue,
  its_found: FactValue,
) {
  require is_replay(rename, was, now) and turn < was.records.size
  require run.is_first_wrong(was.tree, was.records[turn], was.turns[turn].expected_facts, found)
  require run.is_first_wrong(now.tree, now.records[turn], now.turns[turn].expected_facts, its_found)
  claim found.fact != rename.to and its_found.fact == new_name(rename, found.fact)

  plays_keep_pace(rename, was, now, turn)
}

proof fn same_source(
  rename: Rename,
  was: Play,
  now: Play,
  turn: Size,
  fact: Text,
  source: Source,
  its_source: Source,
) {
  require is_replay(rename, was, now) and turn < was.records.size and fact != rename.to
  require facts.is_source(was.tree, was.turns, was.records, turn, fact, source)
  require facts.is_source(
    now.tree,
    now.turns,
    now.records,
    turn,
    new_name(rename, fact),
    its_source,
  )
  claim its_source == source

  prove every at in 0..=turn { has_same_causes(rename, was, now, at, fact) } by {
    same_causes(rename, was, now, at, fact)
  }
}

// Whether a cue or an action sets or clears this fact on this turn in both plays, or in neither.
spec fn has_same_causes(rename: Rename, was: Play, now: Play, turn: Size, fact: Text) -> Bool {
  require turn < min(min(was.records.size, now.records.size), min(was.turns.size, now.turns.size))

  now.records[turn].action == was.records[turn].action
    and has_cue_on(now.turns[turn].cues, new_name(rename, fact))
      == has_cue_on(was.turns[turn].cues, fact)
    and facts.has_effect_on(now.tree, now.records[turn], new_name(rename, fact))
      == facts.has_effect_on(was.tree, was.records[turn], fact)
}

proof fn same_causes(rename: Rename, was: Play, now: Play, turn: Size, fact: Text) {
  require is_replay(rename, was, now) and turn < was.records.size and fact != rename.to
  claim has_same_causes(rename, was, now, turn, fact)

  plays_keep_pace(rename, was, now, turn)
}
