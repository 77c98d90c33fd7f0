// The lemmas behind the claims in patterns.stet.
part of patterns

// True if `body` is `written` without its final `$`, if it has one.
spec fn is_body(body: [u8], written: [u8]) -> Bool {
  body == if written.ends_with("$") { written[..written.size - 1] } else { written }
}

spec fn are_normal_parts(prefix: [u8], pieces: [List<u8>], body: [u8]) -> Bool {
  parts = body.parts('*')
  prefix == normal_form(parts[0])
    and pieces.size == parts.size - 1
    and every index in 0..pieces.size { pieces[index] == normal_form(parts[index + 1]) }
}

// True if no escape can reach across this position.
spec fn is_boundary(written: [u8], end: Int) -> Bool {
  0 <= end <= written.size and (end == written.size or written[end] is '*' | '$')
}

proof fn normal_form_splits(written: [u8], end: Int) {
  require is_boundary(written, end)
  claim normal_form(written).size
    == normal_form(written[..end]).size + normal_form(written[end..]).size

  if end > 0 {
    normal_form_splits(written[first_size(written)..], end - first_size(written))
  }
}

proof fn plain_start_covers_itself(written: [u8], end: Int, path: [u8]) {
  require is_boundary(written, end), every at in 0..end { written[at] != '*' }
  require end < written.size or not written.ends_with("$")
  claim covers(written, path)
    == (path.starts_with(normal_form(written[..end]))
      and covers(written[end..], path[normal_form(written[..end]).size..]))

  if end > 0 {
    size = first_size(written)
    first = first_spelling(written)
    if path.starts_with(first) {
      plain_start_covers_itself(written[size..], end - size, path[first.size..])
    }
  }
}

proof fn first_part(prefix: [u8], pieces: [List<u8>], body: [u8], end: Int) {
  require are_normal_parts(prefix, pieces, body), end == body.find_or_end('*')
  claim prefix == normal_form(body[..end])
  claim pieces.is_empty() == (end == body.size)
  claim if end < body.size { are_normal_parts(pieces[0], pieces[1..], body[end + 1..]) }
}

proof fn parts_cover_the_same(
  written: [u8],
  body: [u8],
  prefix: [u8],
  pieces: [List<u8>],
  path: [u8],
) {
  decreases pieces.size
  require is_body(body, written), are_normal_parts(prefix, pieces, body)
  claim covers(written, path)
    == (path.starts_with(prefix) and can_place(pieces, path[prefix.size..], written.ends_with("$")))

  end = body.find_or_end('*')
  is_anchored = written.ends_with("$")
  first_part(prefix, pieces, body, end)
  plain_start_covers_itself(written, end, path)
  if path.starts_with(prefix) {
    rest = path[prefix.size..]
    if end < body.size {
      prove every at in 0..rest.size + 1 {
        covers(written[end + 1..], rest[at..])
          == (appears_at(rest, pieces[0], at)
            and can_place(pieces[1..], rest[at + pieces[0].size..], is_anchored))
      } by {
        parts_cover_the_same(
          written[end + 1..],
          body[end + 1..],
          pieces[0],
          pieces[1..],
          rest[at..],
        )
      }
    }
  }
}

proof fn parts_add_up(written: [u8], body: [u8], prefix: [u8], pieces: [List<u8>]) {
  decreases pieces.size
  require is_body(body, written), are_normal_parts(prefix, pieces, body)
  claim normal_form(written).size
    == prefix.size + pieces.sum(piece => 1 + piece.size) + written.size - body.size

  end = body.find_or_end('*')
  normal_form_splits(written, end)
  if end < body.size {
    parts_add_up(written[end + 1..], body[end + 1..], pieces[0], pieces[1..])
  }
}

proof fn last_piece_ends_text(pieces: [List<u8>], text: [u8]) {
  require pieces.size == 1
  claim can_place(pieces, text, true) == text.ends_with(pieces[0])

  at = text.size - pieces[0].size
  prove text.ends_with(pieces[0]) == appears_at(text, pieces[0], at)
}

proof fn earliest_place_is_enough(pieces: [List<u8>], text: [u8], first: Int, is_anchored: Bool) {
  require pieces.size > (if is_anchored { 1 } else { 0 })
  require appears_at(text, pieces[0], first)
  require every at in 0..first { not appears_at(text, pieces[0], at) }
  claim can_place(pieces, text, is_anchored)
    == can_place(pieces[1..], text[first + pieces[0].size..], is_anchored)

  size = pieces[0].size
  prove every at in first..text.size - size + 1 {
    if can_place(pieces[1..], text[at + size..], is_anchored) {
      can_place(pieces[1..], text[first + size..], is_anchored)
    }
  }
}

proof fn spellings_cover_the_same(a: [u8], b: [u8], path: [u8]) {
  require same_characters(a, b), same_wildcards(a, b)
  claim covers(a, path) == covers(b, path)

  if not a.is_empty() {
    prove every at in 0..path.size + 1 {
      covers(a[first_size(a)..], path[at..]) == covers(b[first_size(b)..], path[at..])
    } by {
      spellings_cover_the_same(a[first_size(a)..], b[first_size(b)..], path[at..])
    }
  }
}

proof fn spelling_is_its_own(text: [u8]) {
  claim same_characters(text, text), same_wildcards(text, text)

  if not text.is_empty() { spelling_is_its_own(text[first_size(text)..]) }
}
