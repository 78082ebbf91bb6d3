// The terms in which bench.stet's claims are stated, kept apart from its code.
part of bench

spec fn shows_first(changes: [Change?], cursor: Cursor) -> Bool {
  if changes.find_where(found => found is not none) is some(first) {
    cursor.situation == first and changes[first]?.turn == cursor.turn
  }
}
