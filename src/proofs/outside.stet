part of outside

proof fn a_run_reads_back(value: i32, count: Size) {
  spec run = run_bytes(value, count)
  claim are_whole(run) and points_in(run) == repeated(value, count)
}

proof fn a_varint_ignores_what_follows(bytes: [u8], more: [u8]) {
  require leb128.end(bytes, 0) > 0
  claim leb128.end(bytes + more, 0) == leb128.end(bytes, 0)
  claim leb128.first(bytes + more) == leb128.first(bytes)

  prove every back in 0..11 {
    leb128.end(bytes, 10 - back) == 0
      or leb128.end(bytes + more, 10 - back) == leb128.end(bytes, 10 - back)
  }

  prove every size in 0..bytes.size + 1 {
    leb128.value(bytes + more, size) == leb128.value(bytes, size)
  }
}

proof fn runs_can_be_joined(runs: [u8], more: [u8]) {
  require are_whole(runs), are_whole(more)
  claim are_whole(runs + more) and points_in(runs + more) == points_in(runs) + points_in(more)
  decreases runs.size

  if runs.size > 0 {
    end = leb128.end(runs, 0) + 4
    a_varint_ignores_what_follows(runs, more)
    runs_can_be_joined(runs[end..], more)
  }
}

spec fn run_bytes(value: i32, count: Size) -> [u8] {
  word = u32.wrap(value)
  leb128.encoding(count)
    + [u8.wrap(word), u8.wrap(word >> 8), u8.wrap(word >> 16), u8.wrap(word >> 24)]
}
