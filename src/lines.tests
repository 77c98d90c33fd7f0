fn line(text: Str) -> Line { Line { number: 1, bytes: text.bytes } }

test "each kind of line ending counts as one line" {
  lines = split("\u{feff}a\r\n b\t\r\rc\nd")
  expect lines.map(each_line => "{each_line.number}={each_line.bytes.utf8_lossy()}")
    == ["1=a", "2=b", "3=", "4=c", "5=d"]
}

test "a field may have any case, blanks and a comment" {
  read = line(each("Disallow: /a:b", "DISALLOW:/a:b", "disallow \t:  /a:b  # why: because"))
  expect read.field() == :disallow
  expect read.value() == "/a:b"
}

test "a comment, a misspelling or a line with no colon has no field" {
  expect line(each("", "# Allow: /", "Disalow: /", "Disallow /", "Disallow", "Allow # a: b"))
      .field()
    is none
}
