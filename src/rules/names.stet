const name_start = ascii_set_where(c => c is 'a'..='z' | 'A'..='Z' | '0'..='9')
const name_rest = ascii_set_where(c => c is 'a'..='z' | 'A'..='Z' | '0'..='9' | '.' | '_' | '-')

// What a group, a test, a solution or a measure is called. It's safe in a URL and as a file's name.
pub type Name = Text
  where is_name(it), "must be 1 to 64 letters, digits or any of ._-, and not begin with a symbol"

pub fn is_name(text: Str) -> Bool {
  1 <= text.size <= 64 and name_start.has(text.bytes[0]) and text.bytes.all(c => name_rest.has(c))
}

expect is_name("brute_n2.cpp") and is_name("01") and is_name("a".repeat(64))
expect not is_name(each("", "..", "a b", "a/b", "é", "a".repeat(65)))
