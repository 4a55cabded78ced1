fn runs_of(texts: [Text]) -> List<u8> {
  var writer = Writer()
  for text in texts { writer.add(text) }
  writer.finish()
}

expect runs_of([]) == []
expect runs_of(["", "", "?", "?", "?", ""]) == [2, 0, 3, 1, '?', 1, 0]

test "texts read back in order, and then there are no more" (runs: List<(Text, u8)>) {
  texts = runs.flat_map(((text, count)) => List.filled(count, text))
  stored = runs_of(texts)
  var reader = Reader(stored)
  for text in texts {
    expect not reader.is_at_end()
    expect reader.next() == text.bytes
  }

  expect reader.is_at_end()
  expect reader.next() fails :malformed
}
