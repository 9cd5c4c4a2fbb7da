test "only the carriage returns just before a line feed are removed" {
  expect to_unix("a\r\r\nb\rc \r\n\r\né\r") == copy "a\nb\rc \n\né\r".bytes
  expect to_unix("\r\n\r \r\nend") == copy "\n\r \nend".bytes
}

test "an input with no CRLF stays as it is" {
  input = each("", "5", "5\n", "\r", "\r\r", "\n\r", "\r \n", " \n\n")
  expect to_unix(input) == copy input.bytes
}

test "every short input ends up as it would by replacing CRLF until there's none" {
  var input = List<u8>()
  for _ in 0..each(0..=6) { input.push(each('\r', '\n', ' ')) }

  var expected = copy input
  while expected.contains("\r\n") { expected = expected.replace("\r\n", "\n") }
  expect to_unix(input) == expected
}
