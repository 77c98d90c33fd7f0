// Compares a crawler's verdicts before and after an edit, and with its expectations.

part proofs/comparisons

import ./caches { Cache }
import ./changes { Change }
import ./crawlers { Crawler }
import ./edits { Edit, Version }
import ./expectations { Expectation, Expected, expected_verdict, for_key }
import ./outlines { Outline }
import ./pages { Page }
import ./report
import ./rules { Rule, closes, verdict }
import ./totals { Totals }

// What an edit means for one crawler: its rules in each version, and its expectations.
pub spec data Effect { old_rules: [Rule], proposed_rules: [Rule], applying: [Expectation] }

pub spec fn effect_of(proposal: Edit, key: Str) -> Effect {
  Effect {
    old_rules: proposal.before.robots.rules_for_key(key),
    proposed_rules: proposal.after.robots.rules_for_key(key),
    applying: for_key(proposal.expectations, key),
  }
}

spec fn Effect.was_closed(self, page: Page) -> Bool { closes(@old_rules, page.path) }
spec fn Effect.is_closed(self, page: Page) -> Bool { closes(@proposed_rules, page.path) }
spec fn Effect.flips(self, page: Page) -> Bool { @was_closed(page) != @is_closed(page) }

pub spec fn Effect.flips_any(self, listed: [Page]) -> Bool {
  any page in listed { @flips(page) }
}

// True if the page has an expectation, and the proposal meets it.
spec fn Effect.meets(self, page: Page) -> Bool {
  expected_verdict(@applying, page.path) is some(wanted) and (wanted is :closed) == @is_closed(page)
}

spec fn Effect.contradicts(self, page: Page) -> Bool {
  expectations.is_unmet(@applying, @proposed_rules, page)
}

// A page should get its expected verdict, or keep its old one if nothing is expected of it.
pub spec fn Effect.departs(self, listed: [Page]) -> Bool {
  claim result
    == (listed.count(page => @flips(page) and not @meets(page)) > 0
      or listed.count(page => @contradicts(page)) > 0)

  any page in listed {
    @is_closed(page) != match expected_verdict(@applying, page.path) {
      some(wanted) => wanted is :closed
      none => @was_closed(page)
    }
  }
}

fn unexpected_changes(found: [Change], expected: Expected) -> List<Change> {
  from found
  proved require every change in found { expected.listed.get(change.page_index) == change.page }
  claim result == found.filter(
    change => expected_verdict(expected.applying, change.page.path) != verdict(change.after)
  )

  var unexpected = List<Change>()
  for change in found {
    if expected.of_page(change.page_index)?.verdict != verdict(change.after) {
      unexpected.push(change)
    }
  }

  unexpected
}

// Counts one crawler's changes, and has the report show what departs from its expectations.
fn compare(
  proposal: Edit,
  crawler: Crawler,
  listed: [Page],
  outline: Outline?,
  edit cache: Cache,
) -> Totals {
  proved require cache.listed == listed
  claim cache.listed == listed

  spec effect = effect_of(proposal, crawler.key)
  claim result.opened
    == listed.count(page => effect.was_closed(page) and not effect.is_closed(page))
  claim result.closed
    == listed.count(page => not effect.was_closed(page) and effect.is_closed(page))
  claim result.has_changes() == effect.flips_any(listed)

  // Each change is counted as expected, or else listed just as it would be with no expectations.
  claim result.expected_changes == listed.count(page => effect.flips(page) and effect.meets(page))
  claim result.other_changes == listed.count(page => effect.flips(page) and not effect.meets(page))
  claim report.print_crawler.calls.size == 1
  claim before report.print_crawler(unexpected: shown) {
    any changes.find(old_version, new_version, judged, _) returned all {
      old_version == proposal.before.robots.rules_for(crawler)
        and new_version == proposal.after.robots.rules_for(crawler)
        and judged == listed
        and shown == all.filter(change => not effect.meets(change.page))
    }
  }

  claim result.unmet == listed.count(page => effect.contradicts(page))
  claim result.has_departures() == effect.departs(listed)
  claim result.unreadable == 0, result.proposed_warnings == 0

  old_rules = proposal.before.robots.rules_for(crawler)
  proposed_rules = proposal.after.robots.rules_for(crawler)
  found = changes.find(old_rules, proposed_rules, listed, edit cache)
  applying = expectations.for_crawler(proposal.expectations, crawler)
  expected = Expected(applying, listed, edit cache)
  unexpected = unexpected_changes(found, expected)
  prove found.map(change => change.page) == listed.filter(page => effect.flips(page))
  prove unexpected == found.filter(change => not effect.meets(change.page))
  proof effect.changes_add_up(listed, found, unexpected)

  unmet = expectations.find_unmet(expected, proposed_rules, edit cache)
  report.print_crawler(proposal, crawler, unexpected, unmet, outline)
  Totals {
    opened: found.count(change => verdict(change.after) is :open),
    closed: found.count(change => verdict(change.after) is :closed),
    expected_changes: found.size - unexpected.size,
    other_changes: unexpected.size,
    unmet: unmet.size,
  }
}

// Each crawler is reported before the next is compared, since together they may have millions of
// changes.
pub fn compare_all(
  proposal: Edit,
  compared: [Crawler],
  listed: [Page],
  outline: Outline?,
) -> Totals {
  claim result.has_changes()
    == any crawler in compared { effect_of(proposal, crawler.key).flips_any(listed) }
  claim result.has_departures()
    == any crawler in compared { effect_of(proposal, crawler.key).departs(listed) }
  claim result.unreadable == 0, result.proposed_warnings == 0

  // Each crawler is compared, even after another has shown a change.
  claim compare.calls.size == compared.size
  claim every crawler in compared { compare(proposal, crawler, listed) called }

  var totals = Totals {}, cache = Cache(listed)
  for done, crawler in compared {
    invariant every earlier in compared[..done] { compare(proposal, earlier, listed) called }
    invariant totals.has_changes()
      == any earlier in compared[..done] { effect_of(proposal, earlier.key).flips_any(listed) }
    invariant totals.has_departures()
      == any earlier in compared[..done] { effect_of(proposal, earlier.key).departs(listed) }

    totals.add(compare(proposal, crawler, listed, outline, edit cache))
  }

  totals
}
