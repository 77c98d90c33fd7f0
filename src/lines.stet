// Splits a robots.txt file into its lines, and each line into `field: value # comment`.

pub table Field  | title: Str {
  user_agent     | "User-agent"
  allow          | "Allow"
  disallow       | "Disallow"
  // The rest have no bearing on a verdict. They're listed so that they aren't taken for mistakes.
  sitemap        | "Sitemap"
  crawl_delay    | "Crawl-delay"
  host           | "Host"
  clean_param    | "Clean-param"
  request_rate   | "Request-rate"
  visit_time     | "Visit-time"
  content_signal | "Content-Signal"
  content_usage  | "Content-Usage"
}

// A line is kept as bytes, since old files are often in Latin-1.
pub data Line {
  number: Int,
  bytes: List<u8>,
  end: Int,  // the size of the saved file up to here, with this line's ending
}

// A line may end in LF, CR LF or CR. Drops a byte-order mark, and the blanks around each line.
pub fn split(file: [u8]) -> List<Line> {
  // The report tells rules apart by their lines' numbers.
  claim every index, line in result { line.number == index + 1 }

  // Every byte is counted, even those that are dropped.
  claim result.last()?.end == file.size, every line in result { line.end <= file.size }

  var lines = List<Line>(), rest = file.strip_prefix("\u{feff}") else file
  while rest.find_in(ascii_set("\r\n")) is some(size) {
    bytes = rest[..size]
    rest = rest[size..].strip_prefix("\r\n") else rest[size + 1..]
    lines.push(Line { number: lines.size + 1, bytes: bytes.trim(), end: file.size - rest.size })
  }

  lines.push(Line { number: lines.size + 1, bytes: rest.trim(), end: file.size })
  lines
}

const comment_marks = ascii_set("# \t")

// The line without its comment.
pub fn Line.content(self) -> [u8] { @bytes.cut('#').0.trim() }

// The comment's text, without the #s and blanks that it starts with.
pub fn Line.comment(self) -> [u8] {
  @bytes[@bytes.skip(@bytes.find_or_end('#'), comment_marks)..]
}

// What comes before the colon, or none if there's no colon.
pub fn Line.field_name(self) -> [u8]? {
  (name, some(_)) = @content().cut(':') else return none
  name.trim()
}

pub fn Line.field(self) -> Field? {
  name = try @field_name()
  Field.all.first_where(field => name.equals_no_case_ascii(field.title))
}

// What comes after the colon, which is nothing if there's no colon.
pub fn Line.value(self) -> [u8] { (@content().cut(':').1 else []).trim() }

// A field that's commented out, as it was before. Any other line is returned as it is.
pub fn Line.uncommented(self) -> Line {
  restored = Line { ..self, bytes: @bytes[@bytes.skip(0, comment_marks)..] }
  if restored.field() is none { self } else { restored }
}
