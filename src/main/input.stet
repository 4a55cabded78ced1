// Opens a command's input.
part of main

// An input that can only be read once, such as a pipe, is read to its end and kept in memory.
type Input = file(WatchedFile) | memory(List<u8>)

// Fails with `:too_large` rather than keep more than `max_bytes` in memory.
fn Input.open(path: Path?, max_bytes: Size = system.no_limit) -> Input {
  // Messages are stopped before anything is read, but only once the path is open, since it may be
  // /dev/stderr itself.
  if open_regular(path) is some(file) {
    keep_messages_out_of(path)
    :file(WatchedFile(file))
  } else {
    reader = io.reader_or_stdin(path)
    keep_messages_out_of(path)
    :memory(reader.read_all(max_bytes))
  }
}

// Returns none for an input that can only be read once, such as a pipe.
fn open_regular(input: Path?) -> io.File? {
  path = input else return io.open_stdin()
  if io.stat(path)?.kind is some(:file) { io.open(path) } else { none }
}

fn Input.size(self) -> Int {
  match self {
    :file(watched) => watched.opened.size
    :memory(bytes) => bytes.size
  }
}

fn Input.read_all(take self) -> List<u8> {
  match take self {
    :file(watched) => watched.file.read_all()
    :memory(bytes) => bytes
  }
}
