// The records, as bytes that several cores can read parts of at once.
import io

// The fast reader gives up if anything may be wrong, and leaves the details to the plain one.
pub data InDoubt {}

// A pipe can't be read twice, so what came through it is kept in memory.
pub type Input = file(io.File, opened: io.Stat) | bytes(List<u8>)

fn regular_file(path: Path?) -> io.File? {
  named = path else return io.open_stdin()
  if io.stat(named)?.kind is some(:file) { io.open(named) } else { none }
}

// Opens standard input if there's no path.
pub fn Input.open(path: Path?) -> Input {
  file = regular_file(path) else return :bytes(io.reader_or_stdin(path).read_all())
  opened = file.stat()
  :file(file, opened)
}

fn check_stat(file: io.File, opened: io.Stat) {
  if file.stat() != opened { fail file.error(:changed) }
}

// Fails if the file has been written to since it was opened. What was read of it could then be part
// of an export, or a mix of two.
pub fn Input.check_unchanged(self) {
  if self is :file(file, opened) { check_stat(file, opened) }
}

pub fn Input.size(self) -> Size {
  match self {
    :file(_, opened) => Size(opened.size)
    :bytes(bytes) => bytes.size
  }
}

// Whether these are its bytes, as far as every read so far has shown.
pub spec fn Input.holds(self, contents: [u8]) -> Bool {
  match self {
    :file(file, opened) => opened.size == contents.size and io.holds(file.name, contents)
    :bytes(bytes) => bytes == contents
  }
}

pub fn Input.read(self, at: Size, edit into: [u8]) {
  require at + into.size <= @size()
  claim never uses files except [files.read]
  claim every contents: List<u8> {
    if succeeds and @holds(contents) { into == contents[at..at + into.size] }
  }

  match self {
    :file(file, _) => if file.read_at(at, edit into) < into.size { fail InDoubt {} }
    :bytes(bytes) => into.copy_from(bytes[at..at + into.size])
  }
}

pub fn Input.read_all(take self) -> List<u8> {
  match take self {
    :file(file, opened) => {
      bytes = file.read_all()
      check_stat(file, opened)
      bytes
    }
    :bytes(bytes) => bytes
  }
}
