// A series of short texts that mostly repeat, such as line endings.
//
// They're stored as runs. A run is a varint count, a varint size, and that many bytes.
import cursor { Cursor }
import leb128
import ./container { Damaged }

pub type Writer { out: List<u8> = [], text: List<u8> = [], count: Size = 0 }

pub fn Writer.new() -> Writer { Writer {} }

pub inline fn Writer.add(edit self, text: [u8]) {
  if text != @text {
    @end_run()
    @text.clear()
    @text.extend(text)
  }

  @count += 1
}

pub fn Writer.finish(take self) -> List<u8> {
  @end_run()
  @out
}

fn Writer.end_run(edit self) {
  if @count == 0 { return }
  leb128.put(edit @out, u64(@count))
  cursor.put_length_prefixed(edit @out, @text)
  @count = 0
}

pub type Reader { input: Cursor, text: [u8], count: Size = 0 }

pub fn Reader.new(runs: [u8]) -> Reader { Reader { input: cursor.new(runs), text: runs[..0] } }

pub inline fn Reader.next(edit self) -> [u8] fails Damaged {
  while @count == 0 {
    @count = @input.varint_size() catch _ { fail :malformed }
    @text = @input.length_prefixed() catch _ { fail :malformed }
  }

  @count -= 1
  @text
}

pub fn Reader.is_at_end(self) -> Bool { @count == 0 and @input.is_at_end() }
