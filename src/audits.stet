// Audits one site.

import ./caches { Cache }
import ./comparisons { affects, compare, departs }
import ./crawlers { Crawler }
import ./edits { Edit }
import ./expectations
import ./hidden_sites
import ./outlines { Outline }
import ./report
import ./sites { Site }
import ./totals { Totals }
import ./warnings

// True if a page's verdict changes for a chosen crawler, or for any crawler at all if none is
// chosen.
pub spec fn has_changed_verdict(site: Site, chosen: [Crawler]) -> Bool {
  opaque  // The proofs in main.stet are much quicker if they don't look inside.

  any crawler: Crawler {
    (chosen.is_empty() or chosen.has(crawler)) and affects(Edit(site), crawler.key, site.pages)
  }
}

// True if there's an unexpected change or an unmet expectation, for those same crawlers.
pub spec fn has_departure(site: Site, chosen: [Crawler]) -> Bool {
  opaque

  (any line in site.expectations { line.is_unmatched(site.pages) }) or any crawler: Crawler {
    (chosen.is_empty() or chosen.has(crawler)) and departs(Edit(site), crawler.key, site.pages)
  }
}

pub spec fn has_proposed_warning(site: Site) -> Bool {
  warnings.find(site.proposed_lines).size > 0
    or hidden_sites.find(Edit(site).after.robots, site.pages, site.expectations).size > 0
}

// If no crawlers are chosen, this compares them all.
pub fn audit(name: Str, site: Site, chosen: [Crawler], is_brief: Bool, edit totals: Totals) {
  claim totals.opened >= old totals.opened, totals.closed >= old totals.closed
  claim (totals.opened + totals.closed > old totals.opened + old totals.closed)
    == has_changed_verdict(site, chosen)
  claim totals.other_changes >= old totals.other_changes, totals.unmet >= old totals.unmet
  claim (totals.departures() > (old totals).departures()) == has_departure(site, chosen)
  claim if site.expectations.is_empty() {
    has_departure(site, chosen) == has_changed_verdict(site, chosen)
  }

  claim totals.proposed_warnings >= old totals.proposed_warnings
  claim (totals.proposed_warnings > old totals.proposed_warnings) == has_proposed_warning(site)
  claim totals.unreadable == old totals.unreadable

  // Each crawler is compared, even after another has shown a change.
  claim if chosen.is_empty() {
    compare.calls.size == Edit(site).crawlers().size
      and every crawler in Edit(site).crawlers() { compare(Edit(site), crawler, site.pages) called }
  }

  claim every crawler in crawlers.without_repeats(chosen) {
    compare(Edit(site), crawler, site.pages) called
  }

  proposal = Edit(site)
  outline = if is_brief { Outline(site.pages) } else { none }
  report.begin_site(name, site.pages)
  var has_changes = false, cache = Cache(site.pages)
  expected_elsewhere = totals.expected_changes
  compared = if chosen.is_empty() { proposal.crawlers() } else { crawlers.without_repeats(chosen) }
  prove has_changed_verdict(site, chosen)
    == any crawler in compared { affects(proposal, crawler.key, site.pages) }
  prove has_departure(site, chosen)
    == ((any line in site.expectations { line.is_unmatched(site.pages) })
      or any crawler in compared { departs(proposal, crawler.key, site.pages) })
  for done, crawler in compared {
    invariant every earlier in compared[..done] { compare(proposal, earlier, site.pages) called }

    invariant totals.opened >= old totals.opened, totals.closed >= old totals.closed
    invariant has_changes == (totals.opened + totals.closed > old totals.opened + old totals.closed)
    invariant has_changes
      == any earlier in compared[..done] { affects(proposal, earlier.key, site.pages) }
    invariant totals.other_changes >= old totals.other_changes, totals.unmet >= old totals.unmet
    invariant (totals.departures() > (old totals).departures())
      == any earlier in compared[..done] { departs(proposal, earlier.key, site.pages) }

    if compare(proposal, crawler, site.pages, outline, edit cache, edit totals) {
      has_changes = true
    }
  }

  report.print_change_count(has_changes, totals.expected_changes - expected_elsewhere)

  // The old file's mistakes help to explain its verdicts, but only the proposal's need mending.
  report.print_warnings(proposal.before, warnings.find(site.old_lines))
  proposed_warnings = warnings.find(site.proposed_lines)
    + hidden_sites.find(proposal.after.robots, site.pages, site.expectations)
  report.print_warnings(proposal.after, proposed_warnings)
  unmatched = expectations.find_unmatched(site.expectations, site.pages)
  report.print_unmatched(unmatched)
  report.end_site()
  totals.unmet += unmatched.size
  totals.proposed_warnings += proposed_warnings.size
  totals.audited_sites += 1
}
