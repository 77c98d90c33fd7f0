// What the user expects of an edit, in lines such as `closed GPTBot,CCBot /`.

import ./caches { Cache }
import ./crawlers { Crawler }
import ./lines { Line }
import ./pages { Page }
import ./patterns { Pattern }
import ./rules { Rule, Verdict, closes }
import ./warnings { Mistake }

pub data Expectation {
  verdict: Verdict,
  crawlers: List<Crawler>,  // here `*` is every crawler, even one with its own group
  pattern: Pattern,
  source: Source,
  line_number: Int,
}

// A file of expectations.
pub data Source {
  name: Text,    // the path as the report shows it
  is_own: Bool,  // it's one site's expect.txt, and not a file that all the sites share
}

pub type Fault = wrong_words | misplaced_hash | bad_path(Mistake)
pub data BadLine { number: Int, fault: Fault }

pub fn BadLine.message(self) -> Text {
  "line {@number}: " + match @fault {
    :wrong_words => "expected open or closed, crawlers' names joined by commas, and a path"
    :misplaced_hash => "a # only starts a comment at the start of a line, or after a space or tab. In a path, write %23"
    :bad_path(mistake) => "a rule with this path would get a warning: {mistake.message()}"
  }
}

// In a rule, such a # starts a comment. Here that would leave a shorter path, which covers more.
fn has_misplaced_hash(line: Line) -> Bool {
  line.bytes.find('#') is some(at) and at > 0 and line.bytes[at - 1] is not ' ' | '\t'
}

fn Expectation.parse(line: Line, source: Source) -> Expectation {
  bad_line = BadLine { number: line.number, fault: :wrong_words }
  if has_misplaced_hash(line) { fail BadLine { ..bad_line, fault: :misplaced_hash } }
  words = line.content().split_in(ascii_set(" \t")).filter(word => not word.is_empty())
  [first, names, path] = words else fail bad_line
  verdict = Verdict.from_name(first.utf8_lossy().lower_ascii()) else fail bad_line
  named = names.utf8_lossy().split(',').map(name => Crawler.read(name) else fail bad_line)
  if warnings.rule_path_mistake(path) is some(mistake) {
    fail BadLine { ..bad_line, fault: :bad_path(mistake) }
  }

  Expectation { verdict, crawlers: named, pattern: Pattern(path), source, line_number: line.number }
}

pub fn parse_list(file: [u8], source: Source) -> List<Expectation> {
  // No line is dropped or moved, since it would go unchecked or override another.
  claim if succeeds {
    result.map(line => line.line_number)
      == lines.split(file).filter(line => not line.content().is_empty()).map(line => line.number)
  }

  claim if succeeds {
    every line in result { line.source == source }
  }

  var parsed = List<Expectation>()
  for line in lines.split(file) {
    if not line.content().is_empty() { parsed.push(Expectation.parse(line, source)) }
  }

  parsed
}

pub fn Expectation.place(self) -> Text { "{@source.name}:{@line_number}" }

spec fn Expectation.names(self, key: Str) -> Bool {
  any named in @crawlers { named.key == key }
}

pub spec fn is_named(all: [Expectation], key: Str) -> Bool {
  any line in all { line.names(key) }
}

pub fn named_crawlers(all: [Expectation]) -> List<Crawler> {
  claim every crawler: Crawler {
    is_named(all, crawler.key) == any named in result { named.key == crawler.key }
  }

  all.flat_map(line => line.crawlers)
}

// What `for_crawler` returns for any crawler with this key.
pub spec fn for_key(all: [Expectation], key: Str) -> [Expectation] {
  all.filter(line => line.names("*") or line.names(key))
}

pub proof fn unnamed_crawler_is_general(all: [Expectation], key: Str) {
  claim is_named(all, key) or for_key(all, key) == for_key(all, "*")

  if all.size > 0 { unnamed_crawler_is_general(all[..all.size - 1], key) }
}

pub fn for_crawler(all: [Expectation], crawler: Crawler) -> List<Expectation> {
  claim result == for_key(all, crawler.key)

  all.filter(line => line.crawlers.any(named => named.is_general() or named.key == crawler.key))
}

pub spec fn expected_verdict(applying: [Expectation], path: [u8]) -> Verdict? {
  at = try applying.find_last_where(line => line.pattern.describes(path))
  applying[at].verdict
}

// Takes one crawler's lines. The last that matches decides, whatever its length.
pub fn for_page(applying: [Expectation], path: [u8]) -> read Expectation? {
  claim result?.verdict == expected_verdict(applying, path)

  applying.last_where(line => line.pattern.matches(path))
}

// One crawler's lines, and the position of the one that decides each of a site's pages.
pub type PageExpectations { pub readonly applying: [Expectation], positions: List<Int?> }

pub spec fn PageExpectations.are_for(self, listed: [Page]) -> Bool {
  caches.are_last_matches(@positions, @applying.map(line => line.pattern), listed)
}

pub fn PageExpectations.new(applying: [Expectation], edit cache: Cache) -> PageExpectations {
  from applying
  claim cache.listed == old cache.listed, result.applying == applying, result.are_for(cache.listed)

  PageExpectations { applying, positions: cache.last_matches(applying.map(line => line.pattern)) }
}

pub fn PageExpectations.of_page(self, page_index: Size) -> read Expectation? {
  proved require page_index < @positions.size
  claim every listed: List<Page> {
    if @are_for(listed) {
      result == for_page(@applying, listed[page_index].path)
        and result?.verdict == expected_verdict(@applying, listed[page_index].path)
    }
  }

  @applying[try @positions[page_index]]
}

spec fn Expectation.covers(self, key: Str, path: [u8]) -> Bool {
  (@names("*") or @names(key)) and @pattern.describes(path)
}

// A verdict is expected exactly when the last line that covers the crawler and the page gives it.
pub proof fn last_line_decides(all: [Expectation], key: Str, path: [u8], verdict: Verdict) {
  claim (expected_verdict(for_key(all, key), path) == verdict) == any at in 0..all.size {
    all[at].verdict == verdict
      and all[at].covers(key, path)
      and every later in at + 1..all.size { not all[later].covers(key, path) }
  }

  if all.size > 0 { last_line_decides(all[..all.size - 1], key, path, verdict) }
}

// A page whose proposed verdict contradicts its expectation, and the rule that decides it.
pub data Unmet { page_index: Size, expectation: read Expectation, deciding: read Rule? }

pub spec fn is_unmet(applying: [Expectation], proposed_rules: [Rule], page: Page) -> Bool {
  expected_verdict(applying, page.path) is some(wanted)
    and (wanted is :closed) != closes(proposed_rules, page.path)
}

pub fn find_unmet(
  by_page: PageExpectations,
  proposed_rules: [Rule],
  edit cache: Cache,
) -> List<Unmet> {
  from by_page, proposed_rules
  proved require by_page.are_for(cache.listed)
  claim cache.listed == old cache.listed
  claim every unmet in result { unmet.page_index < cache.listed.size }
  claim result.map(unmet => cache.listed[unmet.page_index])
    == cache.listed.filter(page => is_unmet(by_page.applying, proposed_rules, page))

  if by_page.applying.is_empty() { return [] }
  proposed = cache.add(proposed_rules)
  var found = List<Unmet>()
  for page_index in 0..cache.listed.size {
    expectation = by_page.of_page(page_index) else continue
    deciding = cache.deciding_rule(proposed, page_index)
    if rules.verdict(deciding) != expectation.verdict {
      found.push(Unmet { page_index, expectation, deciding })
    }
  }

  found
}

pub spec fn Expectation.is_unmatched(self, listed: [Page]) -> Bool {
  @source.is_own and every page in listed { not @pattern.describes(page.path) }
}

// A site's own lines that match no page. A shared line may be meant for another site.
pub fn find_unmatched(all: [Expectation], listed: [Page]) -> List<Expectation> {
  claim result == all.filter(line => line.is_unmatched(listed))

  all.filter(line => line.source.is_own and not listed.any(page => line.pattern.matches(page.path)))
}

pub fn expects_all_closed(all: [Expectation], crawler: Crawler, listed: [Page]) -> Bool {
  claim result == every page in listed {
    expected_verdict(for_key(all, crawler.key), page.path) == :closed
  }

  applying = for_crawler(all, crawler)
  listed.all(page => for_page(applying, page.path)?.verdict == :closed)
}
