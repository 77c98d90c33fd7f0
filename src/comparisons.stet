// Compares a crawler's verdicts before and after an edit, and with its expectations.

part proofs/comparisons

import ./caches { Cache }
import ./changes { Change }
import ./crawlers { Crawler }
import ./edits { Edit, Version }
import ./expectations { Expected, expected_verdict, for_key }
import ./outlines { Outline }
import ./pages { Page }
import ./report
import ./rules { closes, verdict }
import ./totals { Totals }

spec fn is_closed(version: Version, key: Str, page: Page) -> Bool {
  closes(version.robots.rules_for_key(key), page.path)
}

pub spec fn affects(proposal: Edit, key: Str, listed: [Page]) -> Bool {
  any page in listed {
    is_closed(proposal.before, key, page) != is_closed(proposal.after, key, page)
  }
}

spec fn flips(proposal: Edit, key: Str, page: Page) -> Bool {
  is_closed(proposal.before, key, page) != is_closed(proposal.after, key, page)
}

// True if the page has an expectation, and the proposal meets it.
spec fn meets(proposal: Edit, key: Str, page: Page) -> Bool {
  expected_verdict(for_key(proposal.expectations, key), page.path) is some(expected)
    and (expected is :closed) == is_closed(proposal.after, key, page)
}

spec fn contradicts(proposal: Edit, key: Str, page: Page) -> Bool {
  expectations.is_unmet(
    for_key(proposal.expectations, key),
    proposal.after.robots.rules_for_key(key),
    page,
  )
}

// A page should get its expected verdict, or keep its old one if nothing is expected of it.
pub spec fn departs(proposal: Edit, key: Str, listed: [Page]) -> Bool {
  claim result
    == (listed.count(page => flips(proposal, key, page) and not meets(proposal, key, page)) > 0
      or listed.count(page => contradicts(proposal, key, page)) > 0)

  any page in listed {
    is_closed(proposal.after, key, page)
      != match expected_verdict(for_key(proposal.expectations, key), page.path) {
        some(expected) => expected is :closed
        none => is_closed(proposal.before, key, page)
      }
  }
}

fn unexpected_changes(found: [Change], expected: Expected) -> List<Change> {
  from found
  proved require every change in found { expected.listed.get(change.page_index) == change.page }
  claim result == found.filter(
    change => expected_verdict(expected.applying, change.page.path) != verdict(change.after)
  )

  var unexpected = List<Change>()
  for change in found {
    if expected.of_page(change.page_index)?.verdict != verdict(change.after) {
      unexpected.push(change)
    }
  }

  unexpected
}

// Counts one crawler's changes, and prints what departs from its expectations. Returns true if a
// verdict changes.
pub fn compare(
  proposal: Edit,
  crawler: Crawler,
  listed: [Page],
  outline: Outline?,
  edit cache: Cache,
  edit totals: Totals,
) -> Bool {
  proved require cache.listed == listed
  claim cache.listed == listed
  claim result == affects(proposal, crawler.key, listed)
  claim totals.opened
    == old totals.opened + listed.count(
      page => is_closed(proposal.before, crawler.key, page)
        and not is_closed(proposal.after, crawler.key, page)
    )
  claim totals.closed
    == old totals.closed + listed.count(
      page => not is_closed(proposal.before, crawler.key, page)
        and is_closed(proposal.after, crawler.key, page)
    )

  // Each change is counted as expected, or else listed just as it would be with no expectations.
  claim totals.expected_changes
    == old totals.expected_changes + listed.count(
      page => flips(proposal, crawler.key, page) and meets(proposal, crawler.key, page)
    )
  claim totals.other_changes
    == old totals.other_changes + listed.count(
      page => flips(proposal, crawler.key, page) and not meets(proposal, crawler.key, page)
    )
  claim report.print_crawler.calls.size == 1
  claim before report.print_crawler(unexpected: shown) {
    any changes.find(old_version, new_version, judged, _) returned all {
      old_version == proposal.before.robots.rules_for(crawler)
        and new_version == proposal.after.robots.rules_for(crawler)
        and judged == listed
        and shown == all.filter(change => not meets(proposal, crawler.key, change.page))
    }
  }

  claim totals.unmet
    == old totals.unmet + listed.count(page => contradicts(proposal, crawler.key, page))
  claim (totals.departures() > (old totals).departures()) == departs(proposal, crawler.key, listed)

  old_rules = proposal.before.robots.rules_for(crawler)
  proposed_rules = proposal.after.robots.rules_for(crawler)
  found = changes.find(old_rules, proposed_rules, listed, edit cache)
  applying = expectations.for_crawler(proposal.expectations, crawler)
  expected = Expected(applying, listed, edit cache)
  unexpected = unexpected_changes(found, expected)
  prove found.map(change => change.page)
    == listed.filter(page => flips(proposal, crawler.key, page))
  prove unexpected == found.filter(change => not meets(proposal, crawler.key, change.page))
  proof changes_add_up(proposal, crawler.key, listed, found, unexpected)

  unmet = expectations.find_unmet(expected, proposed_rules, edit cache)
  report.print_crawler(proposal, crawler, unexpected, unmet, outline)

  totals.opened += found.count(change => verdict(change.after) is :open)
  totals.closed += found.count(change => verdict(change.after) is :closed)
  totals.expected_changes += found.size - unexpected.size
  totals.other_changes += unexpected.size
  totals.unmet += unmet.size
  found.size > 0
}
