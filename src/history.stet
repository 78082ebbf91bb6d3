// The versions of a document, for undo and redo, and whether the present one is behind its file.
part history_spec

import ./document { Document }
import ./editing { Cursor }

pub data Version {
  document: Frozen<Document>,
  cursor: Cursor = Cursor {},
  // Each reload starts a new reading. Ids mean the same nodes only within one.
  reading: Int = 0,
  // A reload that changes the document starts a new edition, whose changes the earlier ones may
  // lack.
  edition: Int = 0,
}

pub type History {
  // The oldest is first. Those after the present one can be redone.
  pub readonly versions: List<Version>,
  pub readonly at: Size = 0,
  // The latest edition that has been shown, and not overwritten since.
  pub readonly file_edition: Int = 0,
  // Goes up with each edit, undo, redo and reload.
  pub readonly revision: Int = 0,
}
  claim @at < @versions.size

  // Going back never leads to a later edition, so no undo can end a conflict.
  claim @versions[@at].edition <= @file_edition
  claim every later, version in @versions {
    every earlier in 0..later { @versions[earlier].edition <= version.edition }
  }

  // Nor can an undo start one, unless it changes the text.
  claim every later in 1..@versions.size {
    @versions[later - 1].edition == @versions[later].edition
      or @versions[later - 1].document.text() != @versions[later].document.text()
  }

pub fn History.new(take document: Document) -> History {
  History { versions: [Version { document: Frozen.of(document) }] }
}

pub fn History.present(self) -> read Version {
  // The claims call this too, so they couldn't see a slip in it.
  claim result == @versions[@at]

  @versions[@at]
}

// Whether a reload has been undone, so that a save could overwrite what it brought in.
pub fn History.is_behind_file(self) -> Bool {
  // The claims about conflicts call this too.
  claim result == (@present().edition != @file_edition)

  @present().edition < @file_edition
}

// Call this once the present version has been written to its file.
pub fn History.mark_saved(edit self) {
  claim not @is_behind_file() and stays(old self, self)

  @file_edition = @present().edition
}

// Each version keeps its cursor, for an undo or a redo to come back to.
pub fn History.select(edit self, cursor: Cursor) {
  claim @present().cursor == cursor
  claim stays(old self, self) and @file_edition == old @file_edition

  @versions[@at].cursor = cursor
}

pub fn History.add_edit(edit self, take document: Document, cursor: Cursor) {
  claim is_after_edit(old self, self) and @present().document.value == old document

  edited = Version { ..@present(), document: Frozen.of(document), cursor }
  @versions.truncate(@at + 1)
  @versions.push(edited)
  @at += 1
  @revision += 1
}

// Adds a document that was read again from its file.
pub fn History.add_reload(edit self, take document: Document) {
  claim is_after_reload(old self, self) and @present().document.value == old document

  // If it brings anything in, every version from before it is behind the file.
  claim if (old self).present().document.text() != (old document).text() {
    every version in @versions[..@at] { version.edition < @file_edition }
  }

  // Reading a document renumbers its nodes, so only the text tells whether it has changed.
  text = document.text()
  reading = @present().reading + 1
  is_changed = @present().document.text() != text
  @versions.truncate(@at + 1)
  if is_changed {
    @file_edition += 1
  } else {
    // The last versions lack nothing of the file if they have its text, even if they were behind
    // it. Those before them still may.
    start = start_of_matching(@versions, text, @file_edition)
    for at in start..@versions.size { @versions[at].edition = @file_edition }
  }

  @versions.push(Version { document: Frozen.of(document), reading, edition: @file_edition })
  @at += 1
  @revision += 1
}

// Returns where the last versions start that have this text, and are of another edition.
fn start_of_matching(versions: [Version], text: Text, edition: Int) -> Size {
  claim result <= versions.size
  claim every at in result..versions.size { versions[at].document.text() == text }
  claim if result > 0 {
    versions[result - 1].edition == edition or versions[result - 1].document.text() != text
  }

  var start = versions.size
  while start > 0
      and versions[start - 1].edition != edition
      and versions[start - 1].document.text() == text {
    start -= 1
  }

  start
}

// Returns false if there's nothing to undo.
pub fn History.undo(edit self) -> Bool {
  claim result == (old @at > 0)
  claim if result { has_moved(old self, self, -1) } else { self == old self }

  if @at == 0 { return false }
  @at -= 1
  @revision += 1
  true
}

// Returns false if there's nothing to redo.
pub fn History.redo(edit self) -> Bool {
  claim result == (old @at + 1 < @versions.size)
  claim if result { has_moved(old self, self, 1) } else { self == old self }

  if @at + 1 == @versions.size { return false }
  @file_edition = max(@file_edition, @versions[@at + 1].edition)
  @at += 1
  @revision += 1
  true
}
