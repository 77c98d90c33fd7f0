import ./helpers { parse_rules }

// Describes each change by its page, its new verdict, its cause and the responsible line's number.
fn changes(old_text: Str, proposed_text: Str) -> List<Text> {
  listed = pages.parse_list("/\n/a\n/a/b")
  old_rules = parse_rules(old_text)
  proposed_rules = parse_rules(proposed_text)
  var cache = Cache(listed)
  find(old_rules, proposed_rules, edit cache).map(change => {
    rule = change.responsible_rule() else panic("no rule was blamed")
    "{listed[change.page_index].listed} {verdict(change.after).name} {change.cause.name} {rule.line.number}"
  })
}

test "an added rule is blamed for the pages that it decides" {
  expect changes("Allow: /a/", "Allow: /a/\nDisallow: /a") == ["/a closed gained_rule 2"]
  expect changes("Disallow: /a/", "Disallow: /a/\nAllow: /a/") == ["/a/b open gained_rule 2"]
}

test "a removed rule is blamed, and not the untouched rule that takes over" {
  expect changes("Disallow: /\nAllow: /a/", "Disallow: /") == ["/a/b closed lost_rule 2"]
  expect changes("Disallow: /$", "") == ["/ open lost_rule 1"]
}

test "where one rule replaces another, the new one is blamed" {
  expect changes("Allow: /a/b", "\nDisallow: /a/") == ["/a/b closed gained_rule 2"]
}

test "a new rule that makes no difference isn't blamed for a removal" {
  expect changes("Disallow: /a/", "Allow: /") == ["/a/b open lost_rule 1"]
  expect changes("Disallow: /\nAllow: /a/b", "Disallow: /\n\nDisallow: /a")
    == ["/a/b closed lost_rule 2"]
}

test "moving, repeating or respelling rules changes nothing" {
  expect changes("Disallow: /\nAllow: /a", "allow: /%61\nAllow: /a\nDisallow: /*") == []
}
