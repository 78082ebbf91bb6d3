// The state of the interface. This module knows nothing about the screen.
import ./bench { Bench, Finding }
import ./document { Document }

pub data App {
  file_name: Text,
  bench: Bench,
  // Why the last key did nothing.
  notice: Text = "",
}

pub fn App.new(take file_name: Text, take document: Document) -> App {
  var bench = Bench.new(document)
  _ = bench.select_next(:departure)
  App { file_name, bench }
}

pub fn App.select_next(edit self, finding: Finding) {
  if @bench.select_next(finding) { return }
  @notice = match finding {
    :departure => "No situation fails."
    :change => "There's no changed decision to show."
  }
}
