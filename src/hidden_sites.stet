// Warns of a site whose every listed page is closed to a search engine.

import ./crawlers
import ./expectations { Expectation, expects_all_closed }
import ./pages { Page }
import ./robots { Robots }
import ./rules { Rule, closes, deciding_rule, verdict }
import ./warnings { Warning }

spec fn pages_matched(rule: Rule, listed: [Page]) -> Int {
  listed.count(page => rule.directive.pattern.describes(page.path))
}

// If every page is closed, returns the Disallow that matches the most, and the longest in a tie.
fn hiding_rule(followed: [Rule], listed: [Page]) -> Rule? {
  claim (result is not none)
    == (listed.size > 0 and every page in listed { closes(followed, page.path) })
  claim if result is some(blamed) {
    followed.has(blamed) and blamed.directive.verdict is :closed and every rule in followed {
      if rule.directive.verdict is :closed {
        pages_matched(rule, listed) <= pages_matched(blamed, listed)
      }
    }
  }

  if listed.is_empty() { return none }
  if listed.any(page => verdict(deciding_rule(followed, page.path)) is :open) { return none }
  closing = followed.filter(rule => rule.directive.verdict is :closed)
  closing.max_by(
    rule => (listed.count(page => rule.matches(page.path)), rule.directive.pattern.length)
  )
}

const search_engine_keys: List<Text> = ["googlebot", "bingbot", "*"]

// A leftover `Disallow: /` that's in both versions changes no verdict, so it needs a warning of its
// own. Other crawlers are left out, since they're often shut out on purpose.
pub fn find(file: Robots, listed: [Page], site_expectations: [Expectation]) -> List<Warning> {
  crawlers.without_repeats(file.named_crawlers()).filter_map(crawler => {
    if not search_engine_keys.has(crawler.key) { return none }
    if expects_all_closed(site_expectations, crawler, listed) { return none }
    rule = try hiding_rule(file.rules_for(crawler), listed)
    Warning { line: rule.line, mistake: :hides_site(crawler.name) }
  })
}
