fn line(text: Str) -> Line { Line { number: 1, bytes: text.bytes, end: text.size } }

test "each kind of line ending counts as one line" {
  lines = split("\u{feff}a\r\n b\t\r\rc\nd")
  expect lines.map(each_line => "{each_line.number}={each_line.bytes.utf8_lossy()}")
    == ["1=a", "2=b", "3=", "4=c", "5=d"]
}

test "a field may have any case, blanks and a comment" {
  read = line(each("Disallow: /a:b", "DISALLOW:/a:b", "disallow \t:  /a:b  # why: because"))
  expect read.field() == :disallow
  expect read.value() == "/a:b"
}

test "a comment, a misspelling or a line with no colon has no field" {
  expect line(each("", "# Allow: /", "Disalow: /", "Disallow /", "Disallow", "Allow # a: b"))
      .field()
    is none
}

table Ending | text: Str {
  lf         | "\n"
  cr         | "\r"
  cr_lf      | "\r\n"
}

data Written { field: Field, value: List<u8>, is_padded: Bool, has_comment: Bool, ending: Ending }

// What's left of the generated bytes without those that would end the value.
fn Written.whole_value(self) -> List<u8> {
  @value.filter(byte => byte is not '#' | '\r' | '\n').trim()
}

test "fields and values read back, whatever bytes they hold" (written: List<Written>) {
  var file = List<u8>()
  for entry in written {
    pad = if entry.is_padded { " \t" } else { "" }
    comment = if entry.has_comment { "# Allow: / # old" } else { "" }
    file += concat([
      "{pad}{entry.field.title}{pad}:{pad}",
      entry.whole_value(),
      "{pad}{comment}{entry.ending.text}",
    ])
  }

  read = split(file)
  expect read.size == written.size + 1
  for index, entry in written {
    expect read[index].field() == entry.field and read[index].value() == entry.whole_value()
  }
}
