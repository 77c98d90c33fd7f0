import ./helpers { parse_policy }
import ./lines

fn hidden(file: Str, policy: Str = "") -> List<(Int, warnings.Mistake)> {
  find(Robots.parse(lines.split(file)), pages.parse_list("/\n/a"), parse_policy(policy))
    .map(warning => (warning.line.number, warning.mistake))
}

test "a site that's wholly closed to a search engine is reported" {
  name = each("*", "Googlebot", "bingbot")
  expect hidden("User-agent: {name}\nDisallow: /\nUser-agent: {name}") == [(2, :hides_site(name))]
  expect hidden("User-agent: {name}\nDisallow: /\nAllow: /a") == []
  expect hidden("User-agent: GPTBot\nDisallow: /") == []
}

test "the line that hides a site is named, and not one that only closes the first page" {
  expect hidden("User-agent: *\nDisallow: /$\nDisallow: /") == [(3, :hides_site("*"))]
}

test "a hidden site gets no warning if every page is expected closed to that crawler" {
  file = "User-agent: Googlebot\nUser-agent: *\nDisallow: /"
  expect hidden(file, each("closed * /", "closed * /$\nclosed * /a")) == []
  expect hidden(file, "closed googlebot /") == [(3, :hides_site("*"))]
  expect hidden(file, "closed * /\nopen Googlebot /a") == [(3, :hides_site("Googlebot"))]
  expect hidden(file, each("closed * /a", "open * /")) == hidden(file)
}
