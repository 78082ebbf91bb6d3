// The terms in which history.stet's claims are stated, kept apart from its code.
part of history

// Whether the first `count` versions are as they were. The present one's cursor may have moved.
spec fn keeps_versions(before: History, after: History, count: Size) -> Bool {
  count <= min(before.versions.size, after.versions.size) and every at in 0..count {
    (was, now) = (before.versions[at], after.versions[at])
    now.document == was.document
      and now.reading == was.reading
      and now.edition == was.edition
      and (at == after.at or now.cursor == was.cursor)
  }
}

// Whether it's at the same version, and has lost none.
pub spec fn stays(before: History, after: History) -> Bool {
  after.at == before.at
    and after.revision == before.revision
    and after.versions.size == before.versions.size
    and keeps_versions(before, after, before.versions.size)
}

// Whether it has gone back or forward by so many versions, and has lost none. Only going on to a
// later edition than the file's changes that.
pub spec fn has_moved(before: History, after: History, offset: Int) -> Bool {
  after.at == before.at + offset
    and after.revision > before.revision
    and after.versions.size == before.versions.size
    and keeps_versions(before, after, before.versions.size)
    and after.file_edition == max(before.file_edition, after.present().edition)
}

// Whether it's at a new version, right after the one that it was at, with nothing to redo.
spec fn has_advanced(before: History, after: History) -> Bool {
  after.at == before.at + 1
    and after.revision > before.revision
    and after.versions.size == after.at + 1
}

// An edit neither starts a conflict nor ends one.
pub spec fn is_after_edit(before: History, after: History) -> Bool {
  has_advanced(before, after)
    and keeps_versions(before, after, after.at)
    and after.present().reading == before.present().reading
    and after.present().edition == before.present().edition
    and after.file_edition == before.file_edition
}

// A reload ends a conflict, and loses no earlier version. One of those changes its edition only if
// it and all that follow it have the file's text.
pub spec fn is_after_reload(before: History, after: History) -> Bool {
  has_advanced(before, after)
    and after.present().reading != before.present().reading
    and not after.is_behind_file()
    and after.file_edition >= before.file_edition
    and every at in 0..after.at {
      (was, now) = (before.versions[at], after.versions[at])
      now.document == was.document
        and now.reading == was.reading
        and now.cursor == was.cursor
        and (now.edition == was.edition or every later in at..after.at {
          after.versions[later].document.text() == after.present().document.text()
        })
    }
}
