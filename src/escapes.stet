// Gives each path one spelling, so that a rule and a page can be compared byte by byte.

// These mean the same escaped or plain. `*` and `$` are among them because an escape is the only
// way for a rule to name one that a page has.
const always_plain =
  ascii_set_where(c => c is 'a'..='z' | 'A'..='Z' | '0'..='9' | '-' | '.' | '_' | '~' | '*' | '$')

// Escaping one of these changes a URL's meaning, so each stays as it was written.
const reserved = ascii_set(":/?#[]@!&'()+,;=%")

// Returns the byte that an escape such as %2F at this position stands for.
fn escape_at(path: [u8], at: Size) -> u8? {
  if path[at] != '%' { return none }
  digits = try path.slice(at + 1, at + 3)
  u8(try digits.parse_digits(16))
}

pub fn normalize(path: [u8]) -> List<u8> {
  var normal = List<u8>(), at: Size = 0
  while at < path.size {
    escaped = escape_at(path, at)
    byte = escaped else path[at]
    if always_plain.has(byte) or (escaped is none and reserved.has(byte)) {
      normal.push(byte)
    } else {
      normal.extend("%{Int(byte).hex(2).upper_ascii()}")
    }

    at += if escaped is none { 1 } else { 3 }
  }

  normal
}
