// Guards decisions.json against other writers. The lock on the folder isn't enough, since a copy
// ignores it, and it goes with the folder if that's moved.
import file_changes { Snapshot }

// Another session has written the file, or a backup was restored.
pub data ChangedOutside {}

ChangedOutside is Shown {
  fn text(self) -> LogLine {
    "the saved decisions changed outside this session, so start again."
  }
}

pub type DecisionsFile {
  pub readonly folder: Path,
  // The file as this session last read or wrote it.
  contents: List<u8>,
  // What this session's failed saves may have left there instead.
  leftovers: List<List<u8>> = [],
}

pub fn file_in(folder: Path) -> Path { "{folder}/decisions.json" }

pub fn DecisionsFile.new(folder: Path, take contents: List<u8>) -> DecisionsFile {
  DecisionsFile { folder, contents }
}

// Returns the file as it is now, unless it holds something that this session didn't read or write.
pub fn DecisionsFile.check_unchanged(self) -> Snapshot {
  claim if succeeds {
    last file_changes.snapshot(path, _) returned found
      and path == file_in(@folder)
      and found.bytes == result.bytes
  }

  claim if succeeds and result.bytes is some(contents) {
    contents == @contents or @leftovers.has(contents)
  }

  found = file_changes.snapshot(file_in(@folder))
  if found.bytes is some(contents) and contents != @contents and not @leftovers.has(contents) {
    fail ChangedOutside {}
  }

  found
}

// The new contents are on the disk when this returns.
pub fn DecisionsFile.replace(edit self, take contents: List<u8>) {
  found = @check_unchanged()
  found.replace_if_unchanged(file_in(@folder), contents) catch e {
    if e.reason is :changed { fail ChangedOutside {} }

    // It may have failed at its last sync, with the new file in place, which the next start would
    // then read. If the old one can't be put back either, the first failure is the one to report.
    @leftovers.retain(leftover => found.bytes == leftover)
    @leftovers.push(contents)
    @check_unchanged().replace_if_unchanged(file_in(@folder), @contents) catch _ {}
    fail e
  }

  (@contents, @leftovers) = (contents, [])
}
