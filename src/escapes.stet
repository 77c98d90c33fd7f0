// Gives each path one spelling, so that a rule and a page can be compared byte by byte.

// These mean the same escaped or plain. `*` and `$` are among them because an escape is the only
// way for a rule to name one that a page has.
const always_plain =
  ascii_set_where(c => c is 'a'..='z' | 'A'..='Z' | '0'..='9' | '-' | '.' | '_' | '~' | '*' | '$')

// Escaping one of these changes a URL's meaning, so each stays as it was written.
const reserved = ascii_set(":/?#[]@!&'()+,;=")

const hex_digits = "0123456789ABCDEF"

// Returns the byte that an escape such as %2F at this position stands for.
fn escape_at(path: [u8], at: Size) -> u8? {
  if path[at] != '%' { return none }
  high = try path.get(at + 1)?.to_digit(16)
  low = try path.get(at + 2)?.to_digit(16)
  u8(high * 16 + low)
}

// A % that begins no escape stands for itself, and so is normalized to %25.
pub fn has_stray_percent(path: [u8]) -> Bool {
  any at, byte in path { byte == '%' and escape_at(path, at) is none }
}

pub fn normalize(path: [u8]) -> List<u8> {
  claim result == normal_form(path)

  var normal = List<u8>(), at: Size = 0
  while at < path.size {
    invariant at <= path.size
    invariant normal + normal_form(path[at..]) == normal_form(path)

    escaped = escape_at(path, at)
    byte = escaped else path[at]
    spec done = normal
    prove (escaped is not none) == starts_with_escape(path[at..])
    prove byte == first_byte(path[at..])
    if always_plain.has(byte) or (escaped is none and reserved.has(byte)) {
      normal.push(byte)
    } else {
      normal.extend(['%', hex_digits[byte / 16], hex_digits[byte % 16]])
    }

    prove normal == done + first_spelling(path[at..])
    at += if escaped is none { 1 } else { 3 }
  }

  normal
}

pub spec fn is_hex(byte: u8) -> Bool { digit_of(byte) < 16 }

pub spec fn is_reserved(byte: u8) -> Bool {
  byte is ':' | '/' | '?' | '#' | '[' | ']' | '@'
    or byte is '!' | '&' | '\'' | '(' | ')' | '+' | ',' | ';' | '='
}

spec fn is_unreserved(byte: u8) -> Bool {
  digit_of(byte) < 36 or byte is '-' | '.' | '_' | '~' | '*' | '$'
}

pub spec fn starts_with_escape(text: [u8]) -> Bool {
  text.size >= 3 and text[0] == '%' and is_hex(text[1]) and is_hex(text[2])
}

// A character here is one byte, or one escape. This is how much of the text the first one takes.
pub spec fn first_size(text: [u8]) -> Int {
  if starts_with_escape(text) { 3 } else { 1 }
}

// The byte that the first character stands for.
pub spec fn first_byte(text: [u8]) -> u8 {
  require text.size > 0

  if starts_with_escape(text) { u8(digit_of(text[1]) * 16 + digit_of(text[2])) } else { text[0] }
}

spec fn capital_digit(value: Int) -> u8 {
  require 0 <= value < 16
  claim digit_of(result) == value

  u8(if value < 10 { '0' + value } else { 'A' + value - 10 })
}

// The normal spelling of the first character.
pub spec fn first_spelling(text: [u8]) -> [u8] {
  require text.size > 0

  // It's one character, and stands for the same byte, so two different ones are never confused.
  claim result.size == first_size(result) and first_byte(result) == first_byte(text)
  claim if is_reserved(first_byte(text)) { result.size == first_size(text) }

  byte = first_byte(text)
  if is_unreserved(byte) or (is_reserved(byte) and not starts_with_escape(text)) { return [byte] }
  ['%', capital_digit(byte / 16), capital_digit(byte % 16)]
}

pub spec fn normal_form(text: [u8]) -> [u8] {
  if text.is_empty() { [] } else { first_spelling(text) + normal_form(text[first_size(text)..]) }
}

// True if the texts have the same characters, whichever of them are escaped, and in either case of
// hex digit. Only a reserved character has to be escaped in both or neither.
pub spec fn same_characters(a: [u8], b: [u8]) -> Bool {
  if a.is_empty() or b.is_empty() { return a.is_empty() and b.is_empty() }
  first_byte(a) == first_byte(b)
    and (first_size(a) == first_size(b) or not is_reserved(first_byte(a)))
    and same_characters(a[first_size(a)..], b[first_size(b)..])
}

// However a path is spelled, it has the same normal form.
pub proof fn spelling_is_ignored(a: [u8], b: [u8]) {
  require same_characters(a, b)
  claim normal_form(a) == normal_form(b)

  if not a.is_empty() { spelling_is_ignored(a[first_size(a)..], b[first_size(b)..]) }
}

// Two different paths are never taken for the same one.
pub proof fn different_paths_stay_apart(a: [u8], b: [u8]) {
  require normal_form(a) == normal_form(b)
  claim same_characters(a, b)

  if not a.is_empty() and not b.is_empty() {
    different_paths_stay_apart(a[first_size(a)..], b[first_size(b)..])
  }
}
