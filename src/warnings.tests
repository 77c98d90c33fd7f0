import ./pages { Page }
import ./rules { Rule }

fn mistakes(file: Str) -> List<(Int, Mistake)> {
  find(lines.split(file)).map(warning => (warning.line.number, warning.mistake))
}

// The mistakes in one line of a group that's otherwise sound.
fn mistakes_in(line: Str) -> List<Mistake> {
  mistakes("User-agent: *\nAllow: /\n{line}").map(((_, mistake)) => mistake)
}

test "sound lines get no warning" {
  expect mistakes_in(each("", "# Disalow: /", "DISALLOW:", "allow : *.js", "Crawl-delay: 5")) == []
  expect mistakes_in(each("Sitemap: https://a.example/map.xml", "Host: a.example")) == []
  expect mistakes_in(each("Clean-param", "Request-rate", "Visit-time") + ": 1") == []
  expect mistakes_in(each("Content-Signal", "Content-Usage") + ": search=yes") == []
  expect mistakes_in("User-agent: " + each("*", "MJ12bot", "Googlebot/2.1", "Googlebot*")) == []
}

test "a misspelled field gets a suggestion" {
  expect mistakes_in(each("Disalow", "Disalow ", "DISSALOW", "Diasllow", "Disallowed") + ": /")
    == [:misspelled(:disallow)]
  expect mistakes_in(each("Useragent", "User agent", "User-agnet", "\u{feff}User-agent") + ": a")
    == [:misspelled(:user_agent)]
  expect mistakes_in("Alow: /") == [:misspelled(:allow)]
  expect mistakes_in("Site-map: /a") == [:misspelled(:sitemap)]
}

test "other ignored lines are reported too" {
  expect mistakes_in(each("Disallow /a", "Disallow /a:b", "Disallow; /a"))
    == [:missing_colon(:disallow)]
  expect mistakes_in("Sitemap https://a.example/map.xml") == [:missing_colon(:sitemap)]
  expect mistakes_in(each("Noindex: /a", "<html>", "/private", ": /a")) == [:unknown_field]
}

test "a value that can't mean what it says is reported" {
  expect mistakes_in("Disallow: " + each("admin", "https://a.example/b")) == [:wrong_path_start]
  expect mistakes_in("User-agent:" + each("", "*bot")) == [:no_name]
  expect mistakes_in("User-agent: Googlebot, Bingbot") == [:name_cut_short("Googlebot")]
  expect mistakes_in(each("User-agent: a Disallow: /", "Allow: /aUser-agent: b")) == [:two_fields]
  expect mistakes_in("Disallow: /a Sitemap: /map.xml") == [:two_fields]
}

test "a name that comes after a slash isn't taken for a version" {
  expect mistakes_in("User-agent: Googlebot/2.1, Bingbot") == [:name_cut_short("Googlebot")]
  expect mistakes_in("User-agent: Mozilla/5.0 (compatible; Googlebot/2.1)")
    == [:name_cut_short("Mozilla")]
}

test "a User-agent line gets a warning exactly when it has a second name" {
  first = "User-agent: Googlebot" + each("", "*", "/", "/2", "/2.1", "/v1.4.8", "/2.*")
  expect mistakes_in(first) == []

  second =
    each(" ", "\t", ",", ", ", "/", ";", "|", " (") + each("Bingbot", "Bingbot/2.0", "360Spider")
  expect mistakes_in(first + second) == [:name_cut_short("Googlebot")]
}

test "a Crawl-delay that's run into a rule is reported, and a word that ends in allow isn't" {
  expect mistakes_in("Disallow: /admin Crawl-delay: 10") == [:two_fields]
  expect mistakes_in("Disallow: /tags/shallow:water") == []
}

test "any field that follows another on its line is reported" {
  first = each(Field.all).title + ": /a"
  second = each(Field.all)

  // Without a blank, Host can't be told from the end of localhost.
  between = if second is :host { each(" ", "\t") } else { each("", " ", "\t") }
  expect mistakes_in(first + between + second.title + each(":", ": ", " : ") + "/b")
    == [:two_fields]
}

test "a colon in a path or a URL isn't taken for a second field" {
  word = each("shallow", "Sitemap", "localhost", "Special:Host")
  expect mistakes_in(each("Disallow: /wiki/{word}:Index", "Sitemap: http://{word}:8080/map.xml"))
    == []
}

fn messages_for(line: [u8]) -> List<Text> {
  find(lines.split(concat(["User-agent: *\n", line]))).map(warning => warning.mistake.message())
}

const blank_message = "the path has a blank, which is read as part of it"

// Some of these characters, such as à, share their last byte with the no-break space.
test "a character is reported as a blank exactly when it's one, and is part of a rule's path" {
  field = each("Allow", "Disallow")
  for code in u32(1)..0x2100 {
    character = Char.of(code) else panic("surrogates come later")
    if character is '\n' | '\r' { continue }
    is_blank = character is ' ' | '\t' | '\u{a0}'
    expect messages_for("{field}: /a{character}/b").has(blank_message) == is_blank
    expect messages_for("{field}: \t*a{character} \t").has(blank_message) == (character == '\u{a0}')
    expect messages_for("{field}: /a # b{character}c") == []
    expect messages_for("{field}: /a" + "{character}".percent_encode()) == []
    expect messages_for("Clean-param: ref{character}/a") == []
  }
}

test "a no-break space in Latin-1 is a blank too" {
  byte = u8(each(128..256))
  expect messages_for(concat(["Disallow: /cart", [byte]])).has(blank_message) == (byte == 0xa0)
}

test "a % in a rule's path is reported exactly when two hex digits don't follow it" {
  path =
    each("/", "/%41", "*%") + "%" + each("", "2", "f", "G", "%", "*") + each("", "5", "F", "g", "$")
  expect messages_for(each("Allow", "Disallow") + ": {path} # 5%")
    == if path.bytes.percent_decode() is none {
      ["a % begins no escape, so it's read as %25"]
    } else {
      []
    }

  expect messages_for("Sitemap: {path}") == []
}

// The start and then up to `count` scraps, in every order.
fn paths_from(start: Str, scraps: [Str], count: Int) -> List<Text> {
  if count == 0 { return [start] }
  [copy start] + scraps.flat_map(scrap => paths_from(start + scrap, scraps, count - 1))
}

// A page that the rule matches, if any does. Each wildcard starts a query, where dots are kept.
fn likeliest_page(rule_path: Str) -> Text {
  page = (rule_path.strip_suffix("$") else rule_path + "x").replace("*", "x?")
  if rule_path.starts_with("*") { "/{page}" } else { page }
}

test "a rule is said to match no page exactly when it can't match any" {
  scraps = ["/", ".", "/.", "%2e", "%2F", "%2A", "%24", "%3F", "?", "*", "$"]
  start = each("/", "/a/%2E", "*", ".", "%2F", "?", "$")
  near_pages = pages.parse_list(paths_from("/", ["/", ".", "%2E", "?", "/./", "*"], 3).join("\n"))
  for path in paths_from(start, scraps, 3) {
    line = lines.split("Disallow: {path}")[0]
    rule = Rule.parse(line) else panic("the line has a path")
    can_match = near_pages.any(page => rule.matches(page.path))
      or (Page.parse(likeliest_page(path)) is some(page) and rule.matches(page.path))
    is_warned = messages_for(line.bytes).any(message => message.ends_with("it matches no page"))
    expect (path, is_warned) == (path, not can_match)
  }
}

const size_message = "the file is over 500 KiB, and some crawlers stop reading here"

test "the line that holds byte 512,001 is reported, however the file is saved" {
  ending = each("\n", "\r", "\r\n")
  start = each("", "\u{feff}") + " # é {ending}#"
  later_lines = [ending, "\t# a {ending}", ending, "# b{ending}"]

  // The number of the line that each byte after the padding belongs to.
  var numbers = List<Int>()
  for index, line in later_lines { numbers.grow_by(line.size, index + 2) }

  for fitting, number in numbers {
    file = start + "x".repeat(512_000 - start.size - fitting) + later_lines.join("")
    expect mistakes(file[..512_000]) == []
    for size in [512_001, file.size] {
      expect mistakes(file[..size]).map(((at, mistake)) => (at, mistake.message()))
        == [(number, size_message)]
    }
  }
}

test "a file's size is reported after its line's other mistakes, and before the next line's" {
  found = mistakes("#".repeat(511_995) + "\nAllow: a\nAlow: /")
  expect found.map(((number, mistake)) => (number, mistake.message() == size_message))
    == [(2, false), (2, false), (2, true), (3, false)]
}

test "warnings of either kind come in the order of their lines" {
  expect mistakes("Disallow: /\nDisalow: /")
    == [(1, :rule_without_group), (2, :misspelled(:disallow))]
}

test "no line with content is ignored without a warning" (file: List<u8>) {
  all = lines.split(file)
  warned = find(all).map(warning => warning.line.number)
  expect all.all(
    line => line.content().is_empty() or line.field() is not none or warned.has(line.number)
  )
}

test "crawlers with a gap but no rule between them are joined" {
  gap = each("", "Crawl-delay: 10", "Sitemap: /map.xml")
  expect mistakes("User-agent: *\n{gap}\nUser-agent: b\nUser-agent: c\nDisallow: /")
    == [(3, :joined_crawlers(1))]
}

test "a group whose only rule is misspelled joins the next" {
  expect mistakes("User-agent: a\nDisalow: /a\nUser-agent: b\nDisallow: /")
    == [(2, :misspelled(:disallow)), (3, :joined_crawlers(1))]
}

test "a deliberate list of crawlers isn't reported, and nor are separate groups" {
  between = each("User-agent: c", "# and", "Disallow:\n", "Allow: /\nCrawl-delay: 1\n")
  expect mistakes("User-agent: a\n{between}\nUser-agent: b\n\nDisallow: /") == []
}

test "rules that lost their User-agent line join the group above" {
  lost = each(
    "User-agnet: b",
    "User-agent b",
    "# User-agent: b",
    "#User-agent: b # old",
    "Allow: /bUser-agent: b",
  )
  expect mistakes("User-agent: *\nAllow: /a\n{lost}\nDisallow: /\nDisallow: /c")
      .filter(((_, mistake)) => mistake is :joined_rules(_))
    == [(3, :joined_rules(1))]
}

test "commenting out a group's only rule, or a name of several words, joins groups" {
  expect mistakes("User-agent: *\n# Disallow: /a\nUser-agent: GPTBot\nDisallow: /")
    == [(3, :joined_crawlers(1))]
  expect mistakes_in("# User-agent: Sogou web spider\nDisallow: /") == [:joined_rules(1)]
}

type Slip = intact | commented_out | misspelled | no_colon

fn Slip.spoil(self, line: Str) -> Text {
  match self {
    :intact => line
    :commented_out => "# {line}"
    :misspelled => line[1..]
    :no_colon => line.replace(":", " ")
  }
}

test "two groups are reported as joined exactly when one's crawler gets the other's rule" {
  body = each(Slip.all).spoil(each("Disallow: /a", "Disallow:", "allow : /a", "Crawl-delay: 1"))
  name = each("b", "*", "Sogou web spider")
  agent = each("User-agent: ", "user-agent :") + name
  between = each("", " ", "\n", "\n\n", "\n# the next one\n")
  heading = if between.has('\n') { each(Slip.all).spoil(agent) } else { agent }
  file = "User-agent: a\n{body}{between}{heading}\nDisallow: /theirs"

  first = Crawler.parse("a") else panic("a is a name")
  is_joined = Robots.parse(lines.split(file)).rules_for(first).any(rule => rule.matches("/theirs"))
  expect mistakes(file).any(((_, mistake)) => mistake is :joined_crawlers(1) | :joined_rules(1))
    == is_joined
}

fn joined_lines(file: Str) -> List<Int> {
  mistakes(file).filter_map(((at, mistake)) => if mistake is :joined_rules(_) { at } else { none })
}

test "a group that's appended to a comment is reported exactly when it has a rule of its own" {
  above = "User-agent: a\n" + each("", "Disallow: /a\n", "\n")
  start = each("", "User-agent: b ", "Allow: /b", "Sitemap: /map.xml ", "# User-agent: a ")
  comment = each("# END", "#é.", "### END ###", "# see the User-agent: line of a")
  agent = each("User-agent:", "USER-AGENT \t: ")
  rests = [
    ("\nDisallow: /c", true),
    ("\n\nCrawl-delay: 1\n# why\nAllow:\nAllow: /c", true),
    ("\n# User-agent: c\n# ENDUser-agent: d\nDisallow: /c", true),
    ("\nUser-agent: c\nDisallow: /c", false),
    ("\n# Disallow: /c", false),
  ]

  number = above.count("\n") + 1
  for name in ["", "a", "*", "Sogou web spider", "b # why"] {
    for (rest, has_rule) in rests {
      found = joined_lines(above + start + comment + agent + name + rest)
      expect found.count(at => at == number) == if has_rule { 1 } else { 0 }
    }
  }
}

test "a mention is taken for prose exactly when a blank or a quotation mark comes before it" {
  for code in u8(1)..128 {
    character = Char(code)
    if character is '\n' | '\r' { continue }
    file = "User-agent: a\nAllow: /\n# The{character}User-agent: line says who\nDisallow: /"
    expect joined_lines(file).is_empty() == " \t\u{c}\"'`".has(code)
  }
}

test "a line that's only commented out isn't taken for a run-in one" {
  marker = each("#", "##", "# #", "#\t")
  expect mistakes("User-agent: a\n{marker}User-agent: b\nDisallow: /") == []
  expect mistakes_in("{marker}User-agent: *\nDisallow: /a") == []
}

test "two groups for the same crawler aren't reported as joined" {
  expect mistakes("User-agent: *\nCrawl-delay: 10\n\nUser-agent: *\nDisallow: /a") == []
  expect mistakes_in("# User-agent: *\nDisallow: /a") == []
}

const name_lists: List<List<Text>> = [["a"], ["b"], ["*"], ["a", "b"], ["b", "a"], ["*", "a"]]

test "a gap is reported exactly when a crawler above it isn't named below it" {
  above = each(name_lists)
  below = each(name_lists)
  file = above.map(name => "User-agent: {name}\n").join("")
    + each("\n", "Crawl-delay: 1\n", "# Disallow: /a\n")
    + below.map(name => "User-agent: {name.upper_ascii()}\n# a note\n").join("")
  expect mistakes("{file}Disallow: /")
    == if above.all(name => below.has(name)) {
      []
    } else {
      [(above.size + 2, :joined_crawlers(above.size))]
    }
}

test "commenting out a whole group, or one name in a list, joins nothing" {
  expect mistakes_in("\n# User-agent: b\n# Disallow: /\n\nUser-agent: c\nDisallow: /") == []
  expect mistakes_in("User-agent: a\n# User-agent: b\nDisallow: /") == []
  expect mistakes_in("# User-agent: a\nUser-agent: b\nDisallow: /") == []
  expect mistakes_in("# The User-agent: line above covers this\nDisallow: /a") == []
}

test "a rule before any group is reported" {
  expect mistakes("Disallow: /\nUser-agent: *\nAllow: /") == [(1, :rule_without_group)]
}
