// The file that the notes are saved in.
import io

pub type NotesFile {
  path: Path,
  pub readonly contents: List<u8>?,  // as we last saw them, or none if there was no file
  attempted: List<u8>? = none,       // what a save that failed may have left there
}

pub data ChangedElsewhere {}

pub fn NotesFile.open(path: Path) -> NotesFile {
  contents = io.read(path) catch io.Error { reason: :missing, .. } {
    return NotesFile { path, contents: none }
  }

  NotesFile { path, contents }
}

// Refuses to replace what someone else has saved, such as a second copy of this program.
pub fn NotesFile.save(edit self, notes: [u8]) {
  io.update(@path, found => {
    if found is some(bytes) {
      if @contents != bytes and @attempted != bytes { fail ChangedElsewhere {} }
      @contents = bytes
    }

    @attempted = notes
    copy notes
  })

  @contents = @attempted.take()
}
