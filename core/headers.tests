test "a header and its body read back" (
  made_up: Header,
  number: Size,
  heard: Size,
  body: List<u8>,
) {
  header = Header { ..made_up, number, heard }
  contents = encode(header, body)
  expect decode(contents) == (header, body[..])
}

test "each flag keeps its bits" {
  status = Status { total: 7, activity: :sending }
  header = Header { status, call: :retry, wants_reply: true, age: 3, number: 128, heard: 5 }
  expect encode(header, []) == [0b00_1_1_01_10, 7, 0, 0, 0, 0, 0, 0, 0, 3, 0, 0, 0, 0x80, 1, 5]
}

test "flags that mean nothing are refused" {
  flags: u8 = each(0b11, 0b1100, 0b100_0000, 0b1000_0000)
  expect decode([flags] + List.filled(20, u8(0))) is none
}
