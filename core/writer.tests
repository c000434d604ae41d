import /tests/helpers

test "any messages, in parts of any size, are the plain bytes" (messages: List<Message>, size: u8) {
  expect encode_in_parts(messages, 1 + size % 4) == plain_encode(messages)
}

test "numbers at the limits of each size are the plain bytes" {
  messages = helpers.awkward_messages()
  expect encode_in_parts(messages, each(1, 7, 1000)) == plain_encode(messages)
}
