import ./helpers { parse_policy }

test "a line has a verdict in any case, names and a path, between spaces or tabs" {
  gap = each(" ", "\t", " \t ")
  (word, verdict) = each(("open", Verdict.open), ("Open", Verdict.open), ("CLOSED", Verdict.closed))
  parsed = parse_policy("{gap}{word}{gap}GPTBot,*,archive.org_bot{gap}/é/*.pdf${gap}")
  expect parsed.size == 1 and parsed[0].verdict == verdict
  expect parsed[0].crawlers.map(crawler => crawler.name) == ["GPTBot", "*", "archive.org_bot"]
  expect parsed[0].pattern == Pattern("/%C3%A9/*.pdf$")
}

test "a file may have blank lines, comments and any line ending, or nothing at all" {
  parsed = parse_policy("\u{feff}# rollout\r\nopen a /a # why\r\rclosed b *b\t#c\n")
  expect parsed.map(line => (line.place(), line.pattern))
    == [("policy.txt:2", Pattern("/a")), ("policy.txt:4", Pattern("*b"))]
  expect parse_policy(each("", "\n \t\n", "# closed * /")) == []
}

test "a path may be in Latin-1, as a rule's may" {
  expect parse_policy(concat(["closed * /caf", [0xe9]]))[0].pattern == Pattern("/caf%E9")
}

test "a line without just three words, or with another verdict, is bad" {
  line = each("closed", "closed /", "closed a # /", "closed a / b", "closed\u{c}a /", "allow a /")
  expect parse_policy("open * /\n{line}") fails BadLine { number: 2, fault: :wrong_words }
}

test "a name that --crawler would refuse is bad" {
  names = each("a, b", "a,", ",a", "a,,b", "a;b", "a/2.1", "a*", "**", "a.", "é", "*\u{c}a")
  expect parse_policy("closed {names} /") fails BadLine { number: 1, fault: :wrong_words }
}

test "a path is bad exactly when a rule with it gets a warning" {
  scraps = ["", "/", "*", "$", "a", "%", "%2F", "\u{a0}", "Disallow:", "shallow:"]
  path = each("/", "*", "a") + each(scraps) + each(scraps)
  mistake = warnings.find(lines.split("User-agent: *\nAllow: {path}")).first()?.mistake
  _ = parse_policy("open * {path}") catch bad_line {
    expect mistake is some(warned) and bad_line.fault == :bad_path(warned)
    return
  }

  expect mistake is none
}

fn deciding_line(file: Str, name: Str, path: Str) -> Int? {
  crawler = Crawler.read(name) else panic("the test gives a name")
  applying = for_crawler(parse_policy(file), crawler)
  for_page(applying, path)?.line_number
}

test "the last line that covers the page and the crawler decides, whatever its length" {
  file = "open a /shop/hats\nclosed * /shop\nopen b,C /*s$"
  expect deciding_line(file, each("a", "*", "bb"), "/shop/hats") == 2
  expect deciding_line(file, each("B", "c"), "/shop/hats") == 3
  expect deciding_line(file, "b", "/shop") == 2
  expect deciding_line(file, each("a", "b", "*"), "/") is none
}

test "a # never cuts a word short, so a line means what its whole words say" {
  scraps = ["", "#", " ", "\t", "\u{c}", "\u{a0}", "/b", "%23"]
  line = each("closed a /", "closed a", "closed", "") + each(scraps) + each(scraps) + each(scraps)
  var words = line.trim().split_in(ascii_set(" \t")).filter(word => not word.is_empty())
  words.truncate(words.find_where(word => word.starts_with("#")) else words.size)
  parsed = parse_policy(line) catch _ {
    // The comment isn't what's wrong with it.
    expect words.any(word => word.has('#')) or parse_policy(words.join(" ")) fails BadLine { .. }
    return
  }

  expect words.all(word => not word.has('#'))
  expect parsed == parse_policy(words.join(" "))
}
