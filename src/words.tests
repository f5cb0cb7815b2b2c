test "any bytes fit on one line, and read back the same" (bytes: List<u8>) {
  if bytes.is_empty() { return }
  line = escape(bytes)
  expect line.bytes.all(byte => byte is ' '..='~')
  expect payload(line) == bytes
}

expect frame_id("spacecraft-12") == FrameId { sender: :spacecraft, number: 12 }

test "a malformed frame id is refused" {
  expect frame_id(each("ground", "ground-", "ground--1", "ground-1-2", "moon-1", "1")) fails :bad
}
