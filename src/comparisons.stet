// Compares a crawler's verdicts before and after an edit, and with its expectations.

part proofs/comparisons

import ./caches { Cache }
import ./changes { Change }
import ./crawlers { Crawler }
import ./edits { Edit, Version }
import ./expectations { Expectation, PageExpectations, expected_verdict, for_key }
import ./outlines { Outline }
import ./pages { Page }
import ./report
import ./rules { Rule, closes, verdict }
import ./totals { Totals }

// What an edit means for one crawler: its rules in each version, and its expectations.
pub spec data Effect { old_rules: [Rule], proposed_rules: [Rule], applying: [Expectation] }

pub spec fn effect_of(proposal: Edit, key: Str) -> Effect {
  Effect {
    old_rules: proposal.before.robots.rules_for_key(key),
    proposed_rules: proposal.after.robots.rules_for_key(key),
    applying: for_key(proposal.expectations, key),
  }
}

spec fn Effect.was_closed(self, page: Page) -> Bool { closes(@old_rules, page.path) }
spec fn Effect.is_closed(self, page: Page) -> Bool { closes(@proposed_rules, page.path) }
spec fn Effect.flips(self, page: Page) -> Bool { @was_closed(page) != @is_closed(page) }

pub spec fn Effect.flips_any(self, listed: [Page]) -> Bool {
  any page in listed { @flips(page) }
}

// True if the page has an expectation, and the proposal meets it.
spec fn Effect.meets(self, page: Page) -> Bool {
  expected_verdict(@applying, page.path) is some(wanted) and (wanted is :closed) == @is_closed(page)
}

spec fn Effect.contradicts(self, page: Page) -> Bool {
  expectations.is_unmet(@applying, @proposed_rules, page)
}

// A page should get its expected verdict, or keep its old one if nothing is expected of it.
pub spec fn Effect.departs(self, listed: [Page]) -> Bool {
  claim result
    == (listed.count(page => @flips(page) and not @meets(page)) > 0
      or listed.count(page => @contradicts(page)) > 0)

  any page in listed {
    @is_closed(page) != match expected_verdict(@applying, page.path) {
      some(wanted) => wanted is :closed
      none => @was_closed(page)
    }
  }
}

fn unexpected_changes(found: [Change], by_page: PageExpectations, listed: [Page]) -> List<Change> {
  from found
  proved require by_page.are_for(listed), every change in found { change.page_index < listed.size }
  claim result == found.filter(
    change => expected_verdict(by_page.applying, listed[change.page_index].path)
      != verdict(change.after)
  )

  var unexpected = List<Change>()
  for change in found {
    if by_page.of_page(change.page_index)?.verdict != verdict(change.after) {
      unexpected.push(change)
    }
  }

  unexpected
}

// Counts one crawler's changes, and has the report show what departs from its expectations.
fn compare(proposal: Edit, crawler: Crawler, outline: Outline?, edit cache: Cache) -> Totals {
  claim cache.listed == old cache.listed

  spec effect = effect_of(proposal, crawler.key)
  claim result.opened
    == cache.listed.count(page => effect.was_closed(page) and not effect.is_closed(page))
  claim result.closed
    == cache.listed.count(page => not effect.was_closed(page) and effect.is_closed(page))
  claim result.has_changes() == effect.flips_any(cache.listed)

  // Each change is counted as expected, or else listed just as it would be with no expectations.
  claim result.expected_changes
    == cache.listed.count(page => effect.flips(page) and effect.meets(page))
  claim result.other_changes
    == cache.listed.count(page => effect.flips(page) and not effect.meets(page))
  claim report.print_crawler.calls.size == 1
  claim before report.print_crawler(unexpected: shown, listed: shown_from) {
    any changes.find(old_version, new_version, searched) returned all {
      old_version == proposal.before.robots.rules_for(crawler)
        and new_version == proposal.after.robots.rules_for(crawler)
        and searched.listed == old cache.listed
        and shown_from == searched.listed
        and shown == all.filter(change => not effect.meets(searched.listed[change.page_index]))
    }
  }

  claim result.unmet == cache.listed.count(page => effect.contradicts(page))
  claim result.has_departures() == effect.departs(cache.listed)
  claim result.unreadable == 0, result.proposed_warnings == 0

  old_rules = proposal.before.robots.rules_for(crawler)
  proposed_rules = proposal.after.robots.rules_for(crawler)
  found = changes.find(old_rules, proposed_rules, edit cache)
  applying = expectations.for_crawler(proposal.expectations, crawler)
  by_page = PageExpectations(applying, edit cache)
  unexpected = unexpected_changes(found, by_page, cache.listed)
  prove found.map(change => cache.listed[change.page_index])
    == cache.listed.filter(page => effect.flips(page))
  prove unexpected == found.filter(change => not effect.meets(cache.listed[change.page_index]))
  proof effect.changes_add_up(cache.listed, found, unexpected)

  unmet = expectations.find_unmet(by_page, proposed_rules, edit cache)
  report.print_crawler(proposal, crawler, unexpected, unmet, cache.listed, outline)
  Totals {
    opened: found.count(change => verdict(change.after) is :open),
    closed: found.count(change => verdict(change.after) is :closed),
    expected_changes: found.size - unexpected.size,
    other_changes: unexpected.size,
    unmet: unmet.size,
  }
}

// Each crawler is reported before the next is compared, since together they may have millions of
// changes.
pub fn compare_all(
  proposal: Edit,
  compared: [Crawler],
  listed: [Page],
  outline: Outline?,
) -> Totals {
  claim result.has_changes()
    == any crawler in compared { effect_of(proposal, crawler.key).flips_any(listed) }
  claim result.has_departures()
    == any crawler in compared { effect_of(proposal, crawler.key).departs(listed) }
  claim result.unreadable == 0, result.proposed_warnings == 0

  // Each crawler is compared, even after another has shown a change.
  claim compare.calls.size == compared.size
  claim every crawler in compared { compare(proposal, crawler) called }
  claim before compare(cache: given) { given.listed == listed }

  var totals = Totals {}, cache = Cache(listed)
  for crawler in compared { totals.add(compare(proposal, crawler, outline, edit cache)) }

  totals
}
