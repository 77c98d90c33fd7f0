// The numbers of the lines whose rules the crawler follows.
fn followed(file: Str, name: Str) -> List<Int> {
  crawler = Crawler.parse(name) else panic("the test names a crawler")
  Robots.parse(lines.split(file)).rules_for(crawler).map(rule => rule.line.number)
}

const scattered = """
  Disallow: /nobody
  User-agent: *
  Disallow: /a
  User-agent: Googlebot
  User-agent: Bingbot
  Disallow: /b
  User-agent: *
  Allow: /c
  User-agent: googlebot/2.1
  Allow: /d
  """

test "groups that name the same crawler are combined, without the general ones" {
  expect followed(scattered, "GOOGLEBOT") == [6, 10]
  expect followed(scattered, "Bingbot") == [6]
}

test "any other crawler follows all the general groups" {
  expect followed(scattered, each("*", "Google", "Googlebot-Image")) == [3, 8]
  expect followed(each("", "User-agent: a\nDisallow: /"), "b") == []
}

test "an empty group still keeps a crawler from the general rules" {
  expect followed("User-agent: *\nDisallow: /\nUser-agent: a" + each("", "\nDisallow:"), "a") == []
}

test "only a rule ends the list of crawlers" {
  between = each("", "# note", "Crawl-delay: 5", "Sitemap: /map.xml", "Disalow: /a")
  expect followed("User-agent: a\n{between}\nUser-agent: b\nDisallow: /", "a") == [4]
  expect followed("User-agent: a\nDisallow:\nUser-agent: b\nDisallow: /", "a") == []
}

test "only a User-agent line ends the rules, even one with no name" {
  between = each("", "Sitemap: /map.xml", "User-agnet: b")
  expect followed("User-agent: a\nAllow: /a\n{between}\nDisallow: /", "a") == [2, 4]
  expect followed("User-agent: a\nAllow: /a\nUser-agent:\nDisallow: /", "a") == [2]
}
