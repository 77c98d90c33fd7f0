// Audits a site and prints what it finds, a crawler at a time.

import printf
import ./caches { Cache }
import ./changes { Cause, Change }
import ./crawlers { Crawler }
import ./edits { Edit, Version }
import ./expectations { Expected, Unmet, expected_verdict, for_key }
import ./hidden_sites
import ./lines { Line }
import ./outlines { Outline }
import ./pages { Page }
import ./rules { Rule, closes, verdict }
import ./sites { Site }
import ./totals { Totals }
import ./warnings { Warning }

// The files come from the web, so nothing in them may act on the terminal.
fn print(depth: Size, text: Str) {
  Console.print("  ".repeat(depth) + printf.replace_control_chars(text.replace("\t", " ")))
}

// Lists a block's pages. The site has an outline only with --brief.
fn print_pages(block: [read Page], outline: Outline?) {
  match outline {
    some(site) => for entry in outlines.shorten(block, site) { print(4, entry.text()) }
    none => for page in block { print(4, page.listed) }
  }
}

fn place(version: Version, line: Line) -> Text { "{version.file.file_name}:{line.number}" }

fn explain(version: Version, deciding: read Rule?, crawler: Crawler) -> Text {
  rule = deciding else return "no rule matches"
  agent = version.robots.agent_above(rule, crawler)
    else panic("a crawler's rule is in a group that it follows")
  group = "User-agent: {agent.crawler.name}, line {agent.line.number}"
  "{place(version, rule.line)}  {rule.line.content().utf8_lossy()}  (under {group})"
}

fn print_warnings(version: Version, found: [Warning]) {
  for warning in found {
    print(1, "warning: {place(version, warning.line)}  {warning.line.bytes.utf8_lossy()}")
    print(2, warning.mistake.message())
  }
}

table change_of_group(was_named: Bool, is_named: Bool) -> Str {
  false | true  => " (now named, so it follows only the groups that name it)"
  true  | false => " (no longer named, so it follows the * groups)"
  _     | _     => ""
}

fn heading(proposal: Edit, crawler: Crawler) -> Text {
  if crawler.is_general() { return "* (every crawler that neither file names)" }
  crawler.name
    + change_of_group(proposal.before.robots.names(crawler), proposal.after.robots.names(crawler))
}

fn print_reason(proposal: Edit, crawler: Crawler, change: Change, page_count: Int) {
  responsible = change.responsible_rule() else panic("every change has a responsible rule")
  cause = match change.cause {
    :gained_rule => "{place(proposal.after, responsible.line)} now applies"
    :lost_rule => "{place(proposal.before, responsible.line)} no longer applies"
  }

  effect = if verdict(change.after) is :open { "OPENS" } else { "CLOSES" }
  print(2, "{effect} {page_count.with_noun("page", "pages")} because {cause}")
  print(3, "was: {explain(proposal.before, change.before, crawler)}")
  print(3, "now: {explain(proposal.after, change.after, crawler)}")
}

// Pages are listed together if the same two lines decide them, and the same one is to blame.
fn print_changes(proposal: Edit, crawler: Crawler, found: [Change], outline: Outline?) {
  var by_reason = Map<(Int?, Int?, Cause), List<Size>>()
  for index, change in found {
    reason = (change.before?.line.number, change.after?.line.number, change.cause)
    by_reason.get_or_insert(reason, []).push(index)
  }

  for _, indexes in by_reason {
    print_reason(proposal, crawler, found[indexes[0]], indexes.size)
    print_pages(indexes.map(index => found[index].page), outline)
  }
}

// Pages are listed together if they have the same expectation, and the same rule decides them.
fn print_unmet(proposal: Edit, crawler: Crawler, found: [Unmet], outline: Outline?) {
  var by_reason = Map<(Text, Int?), List<Size>>()
  for index, unmet in found {
    reason = (unmet.expectation.place(), unmet.deciding?.line.number)
    by_reason.get_or_insert(reason, []).push(index)
  }

  for (place, _), indexes in by_reason {
    first = found[indexes[0]]
    page_count = indexes.size.with_noun("page", "pages")
    print(2, "UNMET: {page_count} should be {first.expectation.verdict.name}, by {place}")
    print(3, "now: {explain(proposal.after, first.deciding, crawler)}")
    print_pages(indexes.map(index => found[index].page), outline)
  }
}

spec fn is_closed(version: Version, key: Str, page: Page) -> Bool {
  closes(version.robots.rules_for_key(key), page.path)
}

spec fn affects(proposal: Edit, key: Str, listed: [Page]) -> Bool {
  any page in listed {
    is_closed(proposal.before, key, page) != is_closed(proposal.after, key, page)
  }
}

spec fn flips(proposal: Edit, key: Str, page: Page) -> Bool {
  is_closed(proposal.before, key, page) != is_closed(proposal.after, key, page)
}

// True if the page has an expectation, and the proposal meets it.
spec fn meets(proposal: Edit, key: Str, page: Page) -> Bool {
  expected_verdict(for_key(proposal.expectations, key), page.path) is some(expected)
    and (expected is :closed) == is_closed(proposal.after, key, page)
}

spec fn contradicts(proposal: Edit, key: Str, page: Page) -> Bool {
  expectations.is_unmet(
    for_key(proposal.expectations, key),
    proposal.after.robots.rules_for_key(key),
    page,
  )
}

// A page should get its expected verdict, or keep its old one if nothing is expected of it.
spec fn departs(proposal: Edit, key: Str, listed: [Page]) -> Bool {
  claim result
    == (listed.count(page => flips(proposal, key, page) and not meets(proposal, key, page)) > 0
      or listed.count(page => contradicts(proposal, key, page)) > 0)

  any page in listed {
    is_closed(proposal.after, key, page)
      != match expected_verdict(for_key(proposal.expectations, key), page.path) {
        some(expected) => expected is :closed
        none => is_closed(proposal.before, key, page)
      }
  }
}

proof fn count_of_filter(listed: [Page], is_kept: fn(Page) -> Bool, is_counted: fn(Page) -> Bool) {
  claim listed.filter(is_kept).count(is_counted)
    == listed.count(page => is_kept(page) and is_counted(page))

  if listed.size > 0 {
    count_of_filter(listed[..listed.size - 1], is_kept, is_counted)
  }
}

proof fn changes_add_up(
  proposal: Edit,
  key: Str,
  listed: [Page],
  found: [Change],
  unexpected: [Change],
) {
  require found.map(change => change.page) == listed.filter(page => flips(proposal, key, page))
  require unexpected == found.filter(change => not meets(proposal, key, change.page))
  claim unexpected.size
    == listed.count(page => flips(proposal, key, page) and not meets(proposal, key, page))
  claim found.size - unexpected.size
    == listed.count(page => flips(proposal, key, page) and meets(proposal, key, page))

  changed_pages = found.map(change => change.page)
  count_of_filter(listed, page => flips(proposal, key, page), page => meets(proposal, key, page))
  count_of_filter(
    listed,
    page => flips(proposal, key, page),
    page => not meets(proposal, key, page),
  )
  prove unexpected.size == changed_pages.count(page => not meets(proposal, key, page))
  prove found.size - unexpected.size == changed_pages.count(page => meets(proposal, key, page))
}

fn unexpected_changes(found: [Change], expected: Expected) -> List<Change> {
  from found
  proved require every change in found { expected.listed.get(change.page_index) == change.page }
  claim result == found.filter(
    change => expected_verdict(expected.applying, change.page.path) != verdict(change.after)
  )

  var unexpected = List<Change>()
  for change in found {
    if expected.of_page(change.page_index)?.verdict != verdict(change.after) {
      unexpected.push(change)
    }
  }

  unexpected
}

// Counts one crawler's changes, and prints what departs from its expectations. Returns true if a
// verdict changes.
fn compare(
  proposal: Edit,
  crawler: Crawler,
  listed: [Page],
  outline: Outline?,
  edit cache: Cache,
  edit totals: Totals,
) -> Bool {
  proved require cache.listed == listed
  claim cache.listed == listed
  claim result == affects(proposal, crawler.key, listed)
  claim totals.opened
    == old totals.opened + listed.count(
      page => is_closed(proposal.before, crawler.key, page)
        and not is_closed(proposal.after, crawler.key, page)
    )
  claim totals.closed
    == old totals.closed + listed.count(
      page => not is_closed(proposal.before, crawler.key, page)
        and is_closed(proposal.after, crawler.key, page)
    )

  // Each change is counted as expected, or else listed just as it would be with no expectations.
  claim totals.expected_changes
    == old totals.expected_changes + listed.count(
      page => flips(proposal, crawler.key, page) and meets(proposal, crawler.key, page)
    )
  claim totals.other_changes
    == old totals.other_changes + listed.count(
      page => flips(proposal, crawler.key, page) and not meets(proposal, crawler.key, page)
    )
  claim print_changes.calls.size == 1
  claim before print_changes(_, _, shown, _) {
    any changes.find(old_version, new_version, judged, _) returned all {
      old_version == proposal.before.robots.rules_for(crawler)
        and new_version == proposal.after.robots.rules_for(crawler)
        and judged == listed
        and shown == all.filter(change => not meets(proposal, crawler.key, change.page))
    }
  }

  claim totals.unmet
    == old totals.unmet + listed.count(page => contradicts(proposal, crawler.key, page))
  claim (totals.departures() > (old totals).departures()) == departs(proposal, crawler.key, listed)

  old_rules = proposal.before.robots.rules_for(crawler)
  proposed_rules = proposal.after.robots.rules_for(crawler)
  found = changes.find(old_rules, proposed_rules, listed, edit cache)
  applying = expectations.for_crawler(proposal.expectations, crawler)
  expected = Expected(applying, listed, edit cache)
  unexpected = unexpected_changes(found, expected)
  prove found.map(change => change.page)
    == listed.filter(page => flips(proposal, crawler.key, page))
  prove unexpected == found.filter(change => not meets(proposal, crawler.key, change.page))
  proof changes_add_up(proposal, crawler.key, listed, found, unexpected)

  unmet = expectations.find_unmet(expected, proposed_rules, edit cache)
  if unexpected.size > 0 or unmet.size > 0 { print(1, heading(proposal, crawler)) }
  print_changes(proposal, crawler, unexpected, outline)
  print_unmet(proposal, crawler, unmet, outline)

  totals.opened += found.count(change => verdict(change.after) is :open)
  totals.closed += found.count(change => verdict(change.after) is :closed)
  totals.expected_changes += found.size - unexpected.size
  totals.other_changes += unexpected.size
  totals.unmet += unmet.size
  found.size > 0
}

// True if a page's verdict changes for a chosen crawler, or for any crawler at all if none is
// chosen.
pub spec fn has_changed_verdict(site: Site, chosen: [Crawler]) -> Bool {
  opaque  // The proofs in main.stet are much quicker if they don't look inside.

  any crawler: Crawler {
    (chosen.is_empty() or chosen.has(crawler)) and affects(Edit(site), crawler.key, site.pages)
  }
}

// True if there's an unexpected change or an unmet expectation, for those same crawlers.
pub spec fn has_departure(site: Site, chosen: [Crawler]) -> Bool {
  opaque

  (any line in site.expectations { line.is_unmatched(site.pages) }) or any crawler: Crawler {
    (chosen.is_empty() or chosen.has(crawler)) and departs(Edit(site), crawler.key, site.pages)
  }
}

pub spec fn has_proposed_warning(site: Site) -> Bool {
  warnings.find(site.proposed_lines).size > 0
    or hidden_sites.find(Edit(site).after.robots, site.pages, site.expectations).size > 0
}

// If no crawlers are chosen, this compares them all.
pub fn audit(name: Str, site: Site, chosen: [Crawler], is_brief: Bool, edit totals: Totals) {
  claim totals.opened >= old totals.opened, totals.closed >= old totals.closed
  claim (totals.opened + totals.closed > old totals.opened + old totals.closed)
    == has_changed_verdict(site, chosen)
  claim totals.other_changes >= old totals.other_changes, totals.unmet >= old totals.unmet
  claim (totals.departures() > (old totals).departures()) == has_departure(site, chosen)
  claim if site.expectations.is_empty() {
    has_departure(site, chosen) == has_changed_verdict(site, chosen)
  }

  claim totals.proposed_warnings >= old totals.proposed_warnings
  claim (totals.proposed_warnings > old totals.proposed_warnings) == has_proposed_warning(site)
  claim totals.unreadable == old totals.unreadable

  // Each crawler is compared, even after another has shown a change.
  claim if chosen.is_empty() {
    compare.calls.size == Edit(site).crawlers().size
      and every crawler in Edit(site).crawlers() { compare(Edit(site), crawler, site.pages) called }
  }

  claim every crawler in crawlers.without_repeats(chosen) {
    compare(Edit(site), crawler, site.pages) called
  }

  proposal = Edit(site)
  outline = if is_brief { Outline(site.pages) } else { none }
  print(0, "{name} ({site.pages.size.with_noun("page", "pages")})")
  var has_changes = false, cache = Cache(site.pages)
  expected_elsewhere = totals.expected_changes
  compared = if chosen.is_empty() { proposal.crawlers() } else { crawlers.without_repeats(chosen) }
  prove has_changed_verdict(site, chosen)
    == any crawler in compared { affects(proposal, crawler.key, site.pages) }
  prove has_departure(site, chosen)
    == ((any line in site.expectations { line.is_unmatched(site.pages) })
      or any crawler in compared { departs(proposal, crawler.key, site.pages) })
  for done, crawler in compared {
    invariant every earlier in compared[..done] { compare(proposal, earlier, site.pages) called }

    invariant totals.opened >= old totals.opened, totals.closed >= old totals.closed
    invariant has_changes == (totals.opened + totals.closed > old totals.opened + old totals.closed)
    invariant has_changes
      == any earlier in compared[..done] { affects(proposal, earlier.key, site.pages) }
    invariant totals.other_changes >= old totals.other_changes, totals.unmet >= old totals.unmet
    invariant (totals.departures() > (old totals).departures())
      == any earlier in compared[..done] { departs(proposal, earlier.key, site.pages) }

    if compare(proposal, crawler, site.pages, outline, edit cache, edit totals) {
      has_changes = true
    }
  }

  if not has_changes { print(1, "no verdict changes") }
  expected = totals.expected_changes - expected_elsewhere
  if expected > 0 {
    print(1, "{expected.with_noun("verdict", "verdicts")} changed as expected")
  }

  // The old file's mistakes help to explain its verdicts, but only the proposal's need mending.
  print_warnings(proposal.before, warnings.find(site.old_lines))
  proposed_warnings = warnings.find(site.proposed_lines)
    + hidden_sites.find(proposal.after.robots, site.pages, site.expectations)
  print_warnings(proposal.after, proposed_warnings)
  unmatched = expectations.find_unmatched(site.expectations, site.pages)
  for line in unmatched { print(1, "UNMET: {line.place()} matches no listed page") }

  print(0, "")
  totals.unmet += unmatched.size
  totals.proposed_warnings += proposed_warnings.size
  totals.audited_sites += 1
}
