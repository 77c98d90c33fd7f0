test "case, a version and a trailing * or dot don't change a name" {
  expect Crawler.parse(
    each("Googlebot", "GOOGLEBOT/2.1", "googlebot*", "Googlebot.", "Googlebot Bingbot")
  )?.key == "googlebot"
}

test "real names are kept whole" {
  name = each("Googlebot-Image", "MJ12bot", "360Spider", "archive.org_bot")
  expect Crawler.parse(name)?.name == name
}

test "* is general only as a word of its own" {
  expect Crawler.parse(each("*", "* others")) == general
  expect Crawler.parse(each("*bot", "", "/")) is none
}

test "a name can't start with a dot" { expect Crawler.parse(each(".Googlebot", ".", ".*")) is none }

test "a name is always the start of its value" {
  scraps = ["", "a", "1", ".", "-", "*", "/", "é"]
  value = each(scraps) + each(scraps) + each(scraps)
  if Crawler.parse(value) is some(crawler) { expect value.starts_with(crawler.name) }
}
