// The path in an Allow or Disallow line. A `*` stands for any run of characters, and a final `$`
// for the end of the page's path.

import ./escapes { first_size, first_spelling, normal_form, same_characters }

part proofs/patterns

pub data Pattern {
  prefix: List<u8>,        // what comes before the first `*`
  pieces: List<List<u8>>,  // what follows each `*`
  is_anchored: Bool,       // it ends in `$`
  length: Int,             // the bytes of the normal spelling with its `*` and `$`, which rank it
}

// What a rule's path means as it's written, a character at a time. The page's path is normalized.
pub spec fn covers(written: [u8], path: [u8]) -> Bool {
  if written.is_empty() { return true }
  if written == "$" { return path.is_empty() }
  if written[0] == '*' {
    return any skipped in 0..path.size + 1 { covers(written[1..], path[skipped..]) }
  }

  path.starts_with(first_spelling(written))
    and covers(written[first_size(written)..], path[first_spelling(written).size..])
}

// Splits at the wildcards before it decodes anything, so that %2A and %24 stay ordinary characters.
pub fn Pattern.new(written: [u8]) -> Pattern {
  claim every path: List<u8> { result.describes(path) == covers(written, path) }
  claim result.length == normal_form(written).size

  body = written.strip_suffix("$") else written
  parts = body.split('*').list()
  prefix = escapes.normalize(parts[0])
  pieces = parts[1..].map(part => escapes.normalize(part))
  is_anchored = written.ends_with("$")
  length = prefix.size + pieces.sum(piece => 1 + piece.size) + (if is_anchored { 1 } else { 0 })
  prove every path: List<u8> {
    covers(written, path)
      == (path.starts_with(prefix) and can_place(pieces, path[prefix.size..], is_anchored))
  } by {
    parts_cover_the_same(written, body, prefix, pieces, path)
  }

  proof parts_add_up(written, body, prefix, pieces)
  Pattern { prefix, pieces, is_anchored, length }
}

// True if there's any way to lay the pieces on the text, in order and without overlap.
spec fn can_place(pieces: [List<u8>], text: [u8], is_anchored: Bool) -> Bool {
  if pieces.is_empty() { return not is_anchored or text.is_empty() }
  any at in 0..text.size + 1 {
    appears_at(text, pieces[0], at)
      and can_place(pieces[1..], text[at + pieces[0].size..], is_anchored)
  }
}

pub spec fn Pattern.describes(self, path: [u8]) -> Bool {
  path.starts_with(@prefix) and can_place(@pieces, path[@prefix.size..], @is_anchored)
}

// Takes a normalized path. The earliest place for a piece leaves the most room for the rest, so
// there's no need to backtrack, and many wildcards can't make this slow. Most of an audit is spent
// here, and it takes a fifth longer if this isn't inlined.
pub inline fn Pattern.matches(self, path: [u8]) -> Bool {
  claim result == @describes(path)

  if not path.starts_with(@prefix) { return false }
  var rest = path[@prefix.size..]
  for index, piece in @pieces {
    // No choice so far has lost a match.
    invariant @describes(path) == can_place(@pieces[index..], rest, @is_anchored)

    if @is_anchored and index == @pieces.size - 1 {
      proof last_piece_ends_text(@pieces[index..], rest)
      return rest.ends_with(piece)
    }

    at = rest.find_bytes(piece) else return false
    proof earliest_place_is_enough(@pieces[index..], rest, at, @is_anchored)
    rest = rest[at + piece.size..]
  }

  not @is_anchored or rest.is_empty()
}

// True if two rules have their wildcards, and any final `$`, at the same characters.
spec fn same_wildcards(a: [u8], b: [u8]) -> Bool {
  if a.is_empty() or b.is_empty() { return true }
  (a[0] == '*') == (b[0] == '*')
    and (a == "$") == (b == "$")
    and same_wildcards(a[first_size(a)..], b[first_size(b)..])
}

// Escaping characters, in a rule or in a page, changes neither the match nor the rule's rank.
pub proof fn spellings_are_judged_alike(
  rule: [u8],
  respelled_rule: [u8],
  page: [u8],
  respelled_page: [u8],
) {
  require same_characters(rule, respelled_rule), same_wildcards(rule, respelled_rule)
  require same_characters(page, respelled_page)
  claim Pattern(rule).matches(escapes.normalize(page))
    == Pattern(respelled_rule).matches(escapes.normalize(respelled_page))
  claim Pattern(rule).length == Pattern(respelled_rule).length

  escapes.spelling_is_ignored(rule, respelled_rule)

  // Both pages have one normal form, so it's enough to compare the rules on that.
  escapes.spelling_is_ignored(page, respelled_page)
  spellings_cover_the_same(rule, respelled_rule, normal_form(page))
}

// Writing %25 for a % that begins no escape is such a respelling, in a rule or in a page.
pub proof fn stray_percent_is_its_escape(written: [u8], at: Int, escaped: [u8]) {
  require 0 <= at < written.size, written[at] == '%', not escapes.starts_with_escape(written[at..])
  require escaped == written[..at] + ['%', '2', '5'] + written[at + 1..]
  claim same_characters(written, escaped), same_wildcards(written, escaped)

  size = first_size(written)
  if at == 0 {
    spelling_is_its_own(written[1..])
  } else {
    stray_percent_is_its_escape(written[size..], at - size, escaped[size..])
  }
}
