fn matches(pattern: Str, path: Str) -> Bool { Pattern(pattern).matches(escapes.normalize(path)) }

test "a plain pattern matches the start of a path, in the same case" {
  expect matches("/fish", each("/fish", "/fish.html", "/fish/salmon", "/fish?id=1"))
  expect not matches("/fish", each("/Fish", "/catfish", "/?id=/fish", "/fis"))
}

test "* matches any run of characters, even none" {
  expect matches("/*.php", each("/.php", "/a/b.php", "/a.php?x", "/a.php5"))
  expect not matches("/*.php", each("/", "/a.PHP"))
}

test "a final $ matches the end" {
  expect matches("/*.php$", each("/a.php", "/a.php/b.php"))
  expect not matches("/*.php$", each("/a.php?x", "/a.php/"))
  expect matches("/$", "/") and not matches("/$", "/a")
  expect not matches("/ab*b$", "/ab")
}

test "any other $, and an escaped * or $, is an ordinary character" {
  expect matches("/a$b", each("/a$b", "/a%24b"))
  expect matches("/a%2A", "/a*") and not matches("/a%2A", "/ab")
  expect matches("/a%24", "/a$b") and not matches("/a%24", "/a")
}

test "either side may be escaped" {
  expect matches(each("/*é$", "/*%c3%a9$"), each("/café", "/caf%C3%A9"))
  expect not matches("/a/b", "/a%2Fb")
}

test "a wildcard may end inside an escape, however the page is spelled" {
  expect matches("/*A9", each("/café", "/caf%c3%a9"))
}

test "a % that begins no escape is %25, and matches only a percent sign" {
  expect matches(each("/100%-wool", "/100%25-wool", "/*%"), each("/100%-wool", "/100%25-wool"))
  expect not matches("/*%", each("/café", "/caf%c3%a9"))
}

test "length counts * and $, and doesn't depend on spelling" {
  expect Pattern("/*.php$").length == 7
  expect Pattern(each("/a", "/%61")).length == 2
  expect Pattern(each("/%", "/%25")).length == 4
  expect Pattern(each("/é", "/%C3%A9")).length == 7
}

test "many wildcards take no longer than a few" {
  expect not matches("/" + "*a".repeat(500) + "b", "/" + "a".repeat(5000))
}
