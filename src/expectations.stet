// What the user expects of an edit, in lines such as `closed GPTBot,CCBot /`.

import ./crawlers { Crawler }
import ./lines { Line }
import ./pages { Page }
import ./patterns { Pattern }
import ./rules { Rule, Verdict, deciding_rule }
import ./warnings { Mistake }

pub data Expectation {
  verdict: Verdict,
  crawlers: List<Crawler>,  // here `*` is every crawler, even one with its own group
  pattern: Pattern,
  source: Source,
  line_number: Int,
}

// A file of expectations.
pub data Source {
  name: Text,    // the path as the report shows it
  is_own: Bool,  // it's one site's expect.txt, and not a file that all the sites share
}

pub data BadLine { number: Int, path_mistake: Mistake? = none }

pub fn BadLine.message(self) -> Text {
  match @path_mistake {
    some(mistake) =>
      "line {@number}: a rule with this path would get a warning: {mistake.message()}"
    none => "line {@number}: expected open or closed, crawlers' names joined by commas, and a path"
  }
}

fn Expectation.parse(line: Line, source: Source) -> Expectation {
  bad_line = BadLine { number: line.number }
  words = line.content().split_in(ascii_set(" \t")).filter(word => not word.is_empty())
  [first, names, path] = words else fail bad_line
  verdict = Verdict.from_name(first.utf8_lossy().lower_ascii()) else fail bad_line
  named = names.utf8_lossy().split(',').map(name => Crawler.read(name) else fail bad_line)
  if warnings.rule_path_mistake(path) is some(mistake) {
    fail BadLine { ..bad_line, path_mistake: mistake }
  }

  Expectation { verdict, crawlers: named, pattern: Pattern(path), source, line_number: line.number }
}

pub fn parse_list(file: [u8], source: Source) -> List<Expectation> {
  var parsed = List<Expectation>()
  for line in lines.split(file) {
    if not line.content().is_empty() { parsed.push(Expectation.parse(line, source)) }
  }

  parsed
}

pub fn Expectation.place(self) -> Text { "{@source.name}:{@line_number}" }

pub fn named_crawlers(all: [Expectation]) -> List<Crawler> { all.flat_map(line => line.crawlers) }

pub fn for_crawler(all: [Expectation], crawler: Crawler) -> List<Expectation> {
  all.filter(line => line.crawlers.any(named => named.is_general() or named.key == crawler.key))
}

// Takes one crawler's lines. The last that matches decides, whatever its length.
pub fn for_page(applying: [Expectation], path: [u8]) -> read Expectation? {
  applying.last_where(line => line.pattern.matches(path))
}

// A page whose proposed verdict contradicts its expectation, and the rule that decides it.
pub data Unmet { page: read Page, expectation: read Expectation, deciding: read Rule? }

pub fn find_unmet(applying: [Expectation], proposed_rules: [Rule], listed: [Page]) -> List<Unmet> {
  var found = List<Unmet>()
  for page in listed {
    expectation = for_page(applying, page.path) else continue
    deciding = deciding_rule(proposed_rules, page.path)
    if rules.verdict(deciding) != expectation.verdict {
      found.push(Unmet { page, expectation, deciding })
    }
  }

  found
}

// A site's own lines that match no page. A shared line may be meant for another site.
pub fn find_unmatched(all: [Expectation], listed: [Page]) -> List<Expectation> {
  all.filter(line => line.source.is_own and not listed.any(page => line.pattern.matches(page.path)))
}

pub fn expects_all_closed(all: [Expectation], crawler: Crawler, listed: [Page]) -> Bool {
  applying = for_crawler(all, crawler)
  listed.all(page => for_page(applying, page.path)?.verdict == :closed)
}
