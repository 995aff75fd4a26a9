fn long_overlocks(count: Int) -> Text { "overlock {"u".repeat(255)}\n".repeat(count) }

test "input that fails behind a chunk isn't taken for its end" {
  Stdin.read.answer_next(:ok(long_overlocks(100).into_bytes()))
  Stdin.read.answer_next(:failed(:other))
  expect read_input() fails io.Error { reason: :other, .. }
}
