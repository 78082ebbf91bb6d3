// The terms in which storage.stet's claims are stated, kept apart from its code.
part of storage

// Returns the conflict that the screen is reporting, if the user has asked to overwrite it.
spec fn answered_conflict(app: App) -> Conflict? {
  if app.request is some(:overwrite) and app.file_state is :unsaved(:conflict(reported, _)) {
    reported
  } else {
    none
  }
}

// Whether `text` can be written without losing a change made elsewhere, or making a file again that
// has gone. `on_disk` is none if there's no file.
spec fn is_safe_to_replace(on_disk: [u8]?, seen: Seen, text: Str) -> Bool {
  on_disk == text.bytes
    or (seen is :text(last) and on_disk == last.value.bytes)
    or (seen is :no_file and on_disk is none)
}

// Whether the file has been left alone, or else was safe to replace when it was last looked at.
spec fn has_spared_file(seen: Seen, text: Str) -> Bool {
  not io.update returned _
    or (last Storage.status_of(_, on_disk, _) returned _
      and is_safe_to_replace(on_disk, seen, text))
}

// Whether `seen` is the text that was last read, and that's the text of this document.
spec fn is_as_read(seen: Seen, found: Document) -> Bool {
  seen is :text(held)
    and last io.read_text returned text
    and held.value == text
    and document.parse(text) returned found
}
