import ./helpers { parse_rules }

// The verdict, and the number of the line that decides it.
fn judge(text: Str, path: Str) -> (Verdict, Int?) {
  all = parse_rules(text)
  deciding = deciding_rule(all, path)
  (verdict(deciding), deciding?.line.number)
}

test "a page that no rule matches is open" {
  expect judge(each("", "Disallow: /b", "Disallow:", "Sitemap: /a"), "/a") == (:open, none)
}

test "the longest rule wins, in either order" {
  expect judge("Allow: /a\nDisallow: /a/b", "/a/b") == (:closed, 2)
  expect judge("Disallow: /a/b\nAllow: /a", "/a/b") == (:closed, 1)
  expect judge("Disallow: /\nAllow: /a", "/a/b") == (:open, 2)
}

test "allow wins a tie, in either order" {
  expect judge("Disallow: /a\nAllow: /a", "/a") == (:open, 2)
  expect judge("Allow: /a\nDisallow: /a", "/a") == (:open, 1)
  expect judge("Disallow: /%61\nAllow: /a", "/a") == (:open, 2)
}

test "a wildcard counts as one byte, however much it matches" {
  expect judge("Allow: /page\nDisallow: /*.htm", "/page.htm") == (:closed, 2)
  expect judge("Allow: /page\nDisallow: /*.ph", "/page.php5") == (:open, 1)
  expect judge("Allow: /$\nDisallow: /", "/") == (:open, 1)
}

test "the first of two equal rules decides" {
  expect judge("Disallow: /a\nDisallow: /*", "/a") == (:closed, 1)
}
