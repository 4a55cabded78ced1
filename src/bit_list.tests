test "bits come out as they went in, whenever they're drained" (
  runs: List<(List<u8>, u16, u16, Bool)>,
) {
  var bits = BitList {}, out = List<u8>(), expected = low_bits.Writer()
  for (source, a, b, is_drained) in runs {
    ends = [a, b].map(at => Int(at) % (source.size * 8 + 1)).sorted()
    bits.add(source, ends[0], ends[1])
    for at in ends[0]..ends[1] { expected.put(source[at / 8] >> (at % 8), 1) }
    if is_drained { bits.drain(bytes => out.extend(bytes)) }
  }

  bits.pad()
  bits.drain(bytes => out.extend(bytes))
  expect out == expected.finish()
}
