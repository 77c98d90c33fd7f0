// Audits one site.

part proofs/audits

import ./comparisons { compare_all, effect_of }
import ./crawlers { Crawler }
import ./edits { Edit }
import ./expectations
import ./hidden_sites
import ./outlines { Outline }
import ./pages { Page }
import ./report
import ./sites { Site }
import ./totals { Totals }
import ./warnings

// Without --crawler, every crawler there could be counts as chosen.
spec fn is_chosen(crawler: Crawler, chosen: [Crawler]) -> Bool {
  chosen.is_empty() or chosen.has(crawler)
}

pub spec fn has_changed_verdict(site: Site, chosen: [Crawler]) -> Bool {
  opaque  // The proofs in main.stet are much quicker if they don't look inside.

  any crawler: Crawler {
    is_chosen(crawler, chosen) and effect_of(Edit(site), crawler.key).flips_any(site.pages)
  }
}

// True if there's an unexpected change or an unmet expectation, for a chosen crawler.
pub spec fn has_departure(site: Site, chosen: [Crawler]) -> Bool {
  opaque

  (any line in site.expectations { line.is_unmatched(site.pages) }) or any crawler: Crawler {
    is_chosen(crawler, chosen) and effect_of(Edit(site), crawler.key).departs(site.pages)
  }
}

pub spec fn has_proposed_warning(site: Site) -> Bool {
  opaque

  warnings.find(site.proposed_lines).size > 0
    or hidden_sites.find(Edit(site).after.robots, site.pages, site.expectations).size > 0
}

// The old file's mistakes help to explain its verdicts, but only the proposal's need mending, so
// only those are counted.
fn report_warnings(site: Site, proposal: Edit) -> Totals {
  found = warnings.find(site.proposed_lines)
    + hidden_sites.find(proposal.after.robots, site.pages, site.expectations)
  report.print_warnings(proposal.before, warnings.find(site.old_lines))
  report.print_warnings(proposal.after, found)
  Totals { proposed_warnings: found.size }
}

fn report_unmatched(site: Site) -> Totals {
  unmatched = expectations.find_unmatched(site.expectations, site.pages)
  report.print_unmatched(unmatched)
  Totals { unmet: unmatched.size }
}

// If no crawlers are chosen, this compares them all.
pub fn audit(name: Str, site: Site, chosen: [Crawler], is_brief: Bool) -> Totals {
  claim result.has_changes() == has_changed_verdict(site, chosen)
  claim result.has_departures() == has_departure(site, chosen)
  claim if site.expectations.is_empty() {
    has_departure(site, chosen) == has_changed_verdict(site, chosen)
  }

  claim (result.proposed_warnings > 0) == has_proposed_warning(site)
  claim result.unreadable == 0

  // Each crawler is compared just once.
  claim compare_all.calls.size == 1
  claim if chosen.is_empty() {
    compare_all(Edit(site), Edit(site).crawlers(), site.pages) called
  } else {
    compare_all(Edit(site), crawlers.without_repeats(chosen), site.pages) called
  }

  proposal = Edit(site)
  outline = if is_brief { Outline(site.pages) } else { none }
  compared = if chosen.is_empty() { proposal.crawlers() } else { crawlers.without_repeats(chosen) }
  proof compared_crawlers_are_enough(proposal, chosen, compared, site.pages)

  report.begin_site(name, site.pages)
  var totals = Totals { audited_sites: 1 }
  totals.add(compare_all(proposal, compared, site.pages, outline))
  report.print_change_count(totals)
  totals.add(report_warnings(site, proposal))
  totals.add(report_unmatched(site))
  report.end_site()
  totals
}
