// Notices if a file changes while it's being packed.
part of main

// A second reading is compared with the first in pieces of this size.
const reread_size = 1 << 16

// `opened` is the stat that the file had when it was opened.
type WatchedFile { file: io.File, opened: io.Stat }

fn WatchedFile.new(take file: io.File) -> WatchedFile {
  opened = file.stat()
  WatchedFile { file, opened }
}

fn WatchedFile.changed(self) -> io.Error { @file.error(:changed) }

// Fills the buffer from bytes that the file had when it was opened.
fn WatchedFile.fill(self, at: Size, edit buffer: [u8]) {
  if @file.read_at(at, edit buffer) < buffer.size { fail @changed() }
}

fn WatchedFile.check_stat(self) {
  if @file.stat() != @opened { fail @changed() }
}

// A write through a memory map may not change the stat, so this also reads the file again.
fn WatchedFile.check_still_holds(self, contents: [u8]) {
  var buffer = List.filled(reread_size, u8(0))
  for at in 0..contents.size by reread_size {
    count = @file.read_at(at, edit buffer)
    if buffer[..count] != contents[at..].first_items(reread_size) { fail @changed() }
  }

  @check_stat()
}
