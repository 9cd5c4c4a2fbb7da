// Turns Windows line ends into Unix ones.

// Removes each run of carriage returns that comes just before a line feed.
pub fn to_unix(input: [u8]) -> List<u8> {
  claim result == converted(input)

  // No CRLF is left, only carriage returns go, and an input that has no CRLF stays as it is.
  claim not has_crlf(result)
  claim result.filter(byte => byte != '\r') == input.filter(byte => byte != '\r')
  claim has_crlf(input) or result == input

  // Going backward, it's known at each carriage return whether its run ends in a line feed.
  var kept = List<u8>(), is_at_line_end = false
  for at, byte in reverse input {
    invariant kept.reversed() == converted(input[at..])
    invariant is_at_line_end == starts_with_line_end(input[at..])

    if byte != '\r' { is_at_line_end = byte == '\n' }
    if byte != '\r' or not is_at_line_end { kept.push(byte) }
  }

  kept.reverse()
  kept
}

// ## Terms for claims

// A line end is a line feed, with any number of carriage returns before it.
spec fn starts_with_line_end(input: [u8]) -> Bool {
  first = input.first() else return false
  first == '\n' or (first == '\r' and starts_with_line_end(input[1..]))
}

spec fn converted(input: [u8]) -> [u8] {
  claim (result.first() == '\n') == starts_with_line_end(input)
  claim not has_crlf(result)
  claim result.filter(byte => byte != '\r') == input.filter(byte => byte != '\r')
  claim has_crlf(input) or result == input

  first = input.first() else return []
  rest = converted(input[1..])
  if first == '\r' and starts_with_line_end(input) { rest } else { [first] + rest }
}

spec fn has_crlf(input: [u8]) -> Bool {
  any at in 1..input.size { input[at - 1] == '\r' and input[at] == '\n' }
}
