// Audits a site and prints what it finds, a crawler at a time.

import printf
import ./caches { Cache }
import ./changes { Cause, Change }
import ./crawlers { Crawler }
import ./expectations { Expectation, Expected, Unmet, expected_verdict, for_key }
import ./hidden_sites
import ./lines { Line }
import ./outlines { Outline }
import ./pages { Page }
import ./robots { Robots }
import ./rules { Rule, closes, verdict }
import ./sites { Site, SiteFile }
import ./warnings { Warning }

// A verdict is for one page and one crawler, so a page may be counted several times.
pub data Totals {
  audited_sites: Int = 0,
  unreadable: Int = 0,
  opened: Int = 0,
  closed: Int = 0,
  proposed_warnings: Int = 0,
  expected_changes: Int = 0,
  other_changes: Int = 0,
  unmet: Int = 0,
}

pub spec fn Totals.departures(self) -> Int { @other_changes + @unmet }

pub fn Totals.summary(self) -> Text {
  var summary = "{@audited_sites.with_noun("site", "sites")} audited: "
  summary.add("{(@opened + @closed).with_noun("verdict", "verdicts")} changed ")
  summary.add("({@closed.with_commas()} closed, {@opened.with_commas()} opened), ")
  summary.add("{@proposed_warnings.with_noun("warning", "warnings")} in proposed files.")
  if @unreadable > 0 {
    summary.add(" {@unreadable.with_commas()} couldn't be read.")
  }

  summary
}

pub fn Totals.expectations_summary(self) -> Text {
  var summary = "Expected changes: {@expected_changes.with_commas()}. "
  summary.add("Other changes: {@other_changes.with_commas()}. ")
  summary.add("Unmet expectations: {@unmet.with_commas()}.")
  summary
}

// The files come from the web, so nothing in them may act on the terminal.
fn print(depth: Size, text: Str) {
  Console.print("  ".repeat(depth) + printf.replace_control_chars(text.replace("\t", " ")))
}

// Lists a block's pages. The site has an outline only with --brief.
fn print_pages(block: [read Page], outline: Outline?) {
  match outline {
    some(site) => for entry in outlines.shorten(block, site) { print(4, entry.text()) }
    none => for page in block { print(4, page.listed) }
  }
}

// One side of the edit.
type Version { file: SiteFile, robots: Robots }

fn Version.place(self, line: Line) -> Text { "{@file.file_name}:{line.number}" }

fn Version.explain(self, deciding: read Rule?, crawler: Crawler) -> Text {
  rule = deciding else return "no rule matches"
  agent =
    @robots.agent_above(rule, crawler) else panic("a crawler's rule is in a group that it follows")
  group = "User-agent: {agent.crawler.name}, line {agent.line.number}"
  "{@place(rule.line)}  {rule.line.content().utf8_lossy()}  (under {group})"
}

fn Version.print_warnings(self, found: [Warning]) {
  for warning in found {
    print(1, "warning: {@place(warning.line)}  {warning.line.bytes.utf8_lossy()}")
    print(2, warning.mistake.message())
  }
}

type Edit { before: Version, after: Version, expectations: List<Expectation> }

fn Edit.new(site: Site) -> Edit {
  claim result.before.robots == Robots.parse(site.old_lines)
  claim result.after.robots == Robots.parse(site.proposed_lines)
  claim result.expectations == site.expectations

  Edit {
    before: Version { file: :old_robots, robots: Robots.parse(site.old_lines) },
    after: Version { file: :proposed_robots, robots: Robots.parse(site.proposed_lines) },
    expectations: site.expectations,
  }
}

spec fn Edit.names(self, crawler: Crawler) -> Bool {
  @before.robots.names(crawler)
    or @after.robots.names(crawler)
    or expectations.is_named(@expectations, crawler.key)
}

// True if the crawlers with these keys get the same rules as each other, in both versions, and the
// same expectations.
spec fn Edit.treats_alike(self, key: Str, other_key: Str) -> Bool {
  @before.robots.rules_for_key(key) == @before.robots.rules_for_key(other_key)
    and @after.robots.rules_for_key(key) == @after.robots.rules_for_key(other_key)
    and for_key(@expectations, key) == for_key(@expectations, other_key)
}

// Every crawler that either version or an expectation names, and then all the others as one.
fn Edit.crawlers(self) -> List<Crawler> {
  // Every crawler there could be is listed, or else nothing names it and `*` is treated like it.
  claim every crawler: Crawler {
    any other in result {
      other.key == (if @names(crawler) { crawler.key } else { "*" })
        and @treats_alike(other.key, crawler.key)
    }
  }

  // No change is reported twice, or under a name that the files don't have.
  claim crawlers.has_no_repeats(result)
  claim every crawler in result { crawler.key == "*" or @names(crawler) }

  written = @before.robots.named_crawlers()
    + @after.robots.named_crawlers()
    + expectations.named_crawlers(@expectations)
  named = written.filter(crawler => not crawler.is_general())
  listed = crawlers.without_repeats(named).sorted_by(crawler => crawler.key) + [crawlers.general]
  prove every crawler: Crawler {
    if crawler.key != "*" and @names(crawler) {
      any other in named { other.key == crawler.key }
    }
  }

  prove every crawler: Crawler {
    if not @names(crawler) { @treats_alike("*", crawler.key) }
  } by {
    expectations.unnamed_crawler_is_general(@expectations, crawler.key)
  }

  prove every crawler in named {
    any other in listed { other.key == crawler.key }
  }

  listed
}

table change_of_group(was_named: Bool, is_named: Bool) -> Str {
  false | true  => " (now named, so it follows only the groups that name it)"
  true  | false => " (no longer named, so it follows the * groups)"
  _     | _     => ""
}

fn Edit.heading(self, crawler: Crawler) -> Text {
  if crawler.is_general() { return "* (every crawler that neither file names)" }
  crawler.name + change_of_group(@before.robots.names(crawler), @after.robots.names(crawler))
}

fn Edit.print_reason(self, crawler: Crawler, change: Change, page_count: Int) {
  responsible = change.responsible_rule() else panic("every change has a responsible rule")
  cause = match change.cause {
    :gained_rule => "{@after.place(responsible.line)} now applies"
    :lost_rule => "{@before.place(responsible.line)} no longer applies"
  }

  effect = if verdict(change.after) is :open { "OPENS" } else { "CLOSES" }
  print(2, "{effect} {page_count.with_noun("page", "pages")} because {cause}")
  print(3, "was: {@before.explain(change.before, crawler)}")
  print(3, "now: {@after.explain(change.after, crawler)}")
}

// Pages are listed together if the same two lines decide them, and the same one is to blame.
fn Edit.print_changes(self, crawler: Crawler, found: [Change], outline: Outline?) {
  var by_reason = Map<(Int?, Int?, Cause), List<Size>>()
  for index, change in found {
    reason = (change.before?.line.number, change.after?.line.number, change.cause)
    by_reason.get_or_insert(reason, []).push(index)
  }

  for _, indexes in by_reason {
    @print_reason(crawler, found[indexes[0]], indexes.size)
    print_pages(indexes.map(index => found[index].page), outline)
  }
}

// Pages are listed together if they have the same expectation, and the same rule decides them.
fn Edit.print_unmet(self, crawler: Crawler, found: [Unmet], outline: Outline?) {
  var by_reason = Map<(Text, Int?), List<Size>>()
  for index, unmet in found {
    reason = (unmet.expectation.place(), unmet.deciding?.line.number)
    by_reason.get_or_insert(reason, []).push(index)
  }

  for (place, _), indexes in by_reason {
    first = found[indexes[0]]
    page_count = indexes.size.with_noun("page", "pages")
    print(2, "UNMET: {page_count} should be {first.expectation.verdict.name}, by {place}")
    print(3, "now: {@after.explain(first.deciding, crawler)}")
    print_pages(indexes.map(index => found[index].page), outline)
  }
}

spec fn Version.closes(self, key: Str, page: Page) -> Bool {
  closes(@robots.rules_for_key(key), page.path)
}

spec fn Edit.affects(self, key: Str, listed: [Page]) -> Bool {
  any page in listed { @before.closes(key, page) != @after.closes(key, page) }
}

spec fn Edit.flips(self, key: Str, page: Page) -> Bool {
  @before.closes(key, page) != @after.closes(key, page)
}

// True if the page has an expectation, and the proposal meets it.
spec fn Edit.meets(self, key: Str, page: Page) -> Bool {
  expected_verdict(for_key(@expectations, key), page.path) is some(expected)
    and (expected is :closed) == @after.closes(key, page)
}

spec fn Edit.contradicts(self, key: Str, page: Page) -> Bool {
  expectations.is_unmet(for_key(@expectations, key), @after.robots.rules_for_key(key), page)
}

// A page should get its expected verdict, or keep its old one if nothing is expected of it.
spec fn Edit.departs(self, key: Str, listed: [Page]) -> Bool {
  claim result
    == (listed.count(page => @flips(key, page) and not @meets(key, page)) > 0
      or listed.count(page => @contradicts(key, page)) > 0)

  any page in listed {
    @after.closes(key, page) != match expected_verdict(for_key(@expectations, key), page.path) {
      some(expected) => expected is :closed
      none => @before.closes(key, page)
    }
  }
}

proof fn count_of_filter(listed: [Page], is_kept: fn(Page) -> Bool, is_counted: fn(Page) -> Bool) {
  claim listed.filter(is_kept).count(is_counted)
    == listed.count(page => is_kept(page) and is_counted(page))

  if listed.size > 0 {
    count_of_filter(listed[..listed.size - 1], is_kept, is_counted)
  }
}

proof fn Edit.changes_add_up(
  self,
  key: Str,
  listed: [Page],
  found: [Change],
  unexpected: [Change],
) {
  require found.map(change => change.page) == listed.filter(page => @flips(key, page))
  require unexpected == found.filter(change => not @meets(key, change.page))
  claim unexpected.size == listed.count(page => @flips(key, page) and not @meets(key, page))
  claim found.size - unexpected.size
    == listed.count(page => @flips(key, page) and @meets(key, page))

  changed_pages = found.map(change => change.page)
  count_of_filter(listed, page => @flips(key, page), page => @meets(key, page))
  count_of_filter(listed, page => @flips(key, page), page => not @meets(key, page))
  prove unexpected.size == changed_pages.count(page => not @meets(key, page))
  prove found.size - unexpected.size == changed_pages.count(page => @meets(key, page))
}

fn unexpected_changes(found: [Change], expected: Expected) -> List<Change> {
  from found
  proved require every change in found { expected.listed.get(change.page_index) == change.page }
  claim result == found.filter(
    change => expected_verdict(expected.applying, change.page.path) != verdict(change.after)
  )

  var unexpected = List<Change>()
  for change in found {
    if expected.of_page(change.page_index)?.verdict != verdict(change.after) {
      unexpected.push(change)
    }
  }

  unexpected
}

// Counts one crawler's changes, and prints what departs from its expectations. Returns true if a
// verdict changes.
fn Edit.compare(
  self,
  crawler: Crawler,
  listed: [Page],
  outline: Outline?,
  edit cache: Cache,
  edit totals: Totals,
) -> Bool {
  proved require cache.listed == listed
  claim cache.listed == listed
  claim result == @affects(crawler.key, listed)
  claim totals.opened
    == old totals.opened + listed.count(
      page => @before.closes(crawler.key, page) and not @after.closes(crawler.key, page)
    )
  claim totals.closed
    == old totals.closed + listed.count(
      page => not @before.closes(crawler.key, page) and @after.closes(crawler.key, page)
    )

  // Each change is counted as expected, or else listed just as it would be with no expectations.
  claim totals.expected_changes
    == old totals.expected_changes
      + listed.count(page => @flips(crawler.key, page) and @meets(crawler.key, page))
  claim totals.other_changes
    == old totals.other_changes
      + listed.count(page => @flips(crawler.key, page) and not @meets(crawler.key, page))
  claim Edit.print_changes.calls.size == 1
  claim before Edit.print_changes(_, _, shown, _) {
    any changes.find(old_version, new_version, judged, _) returned all {
      old_version == @before.robots.rules_for(crawler)
        and new_version == @after.robots.rules_for(crawler)
        and judged == listed
        and shown == all.filter(change => not @meets(crawler.key, change.page))
    }
  }

  claim totals.unmet == old totals.unmet + listed.count(page => @contradicts(crawler.key, page))
  claim (totals.departures() > (old totals).departures()) == @departs(crawler.key, listed)

  old_rules = @before.robots.rules_for(crawler)
  proposed_rules = @after.robots.rules_for(crawler)
  found = changes.find(old_rules, proposed_rules, listed, edit cache)
  applying = expectations.for_crawler(@expectations, crawler)
  expected = Expected(applying, listed, edit cache)
  unexpected = unexpected_changes(found, expected)
  prove found.map(change => change.page) == listed.filter(page => @flips(crawler.key, page))
  prove unexpected == found.filter(change => not @meets(crawler.key, change.page))
  proof @changes_add_up(crawler.key, listed, found, unexpected)

  unmet = expectations.find_unmet(expected, proposed_rules, edit cache)
  if unexpected.size > 0 or unmet.size > 0 { print(1, @heading(crawler)) }
  @print_changes(crawler, unexpected, outline)
  @print_unmet(crawler, unmet, outline)

  totals.opened += found.count(change => verdict(change.after) is :open)
  totals.closed += found.count(change => verdict(change.after) is :closed)
  totals.expected_changes += found.size - unexpected.size
  totals.other_changes += unexpected.size
  totals.unmet += unmet.size
  found.size > 0
}

// True if a page's verdict changes for a chosen crawler, or for any crawler at all if none is
// chosen.
pub spec fn has_changed_verdict(site: Site, chosen: [Crawler]) -> Bool {
  opaque  // The proofs in main.stet are much quicker if they don't look inside.

  any crawler: Crawler {
    (chosen.is_empty() or chosen.has(crawler)) and Edit(site).affects(crawler.key, site.pages)
  }
}

// True if there's an unexpected change or an unmet expectation, for those same crawlers.
pub spec fn has_departure(site: Site, chosen: [Crawler]) -> Bool {
  opaque

  (any line in site.expectations { line.is_unmatched(site.pages) }) or any crawler: Crawler {
    (chosen.is_empty() or chosen.has(crawler)) and Edit(site).departs(crawler.key, site.pages)
  }
}

pub spec fn has_proposed_warning(site: Site) -> Bool {
  warnings.find(site.proposed_lines).size > 0
    or hidden_sites.find(Edit(site).after.robots, site.pages, site.expectations).size > 0
}

// If no crawlers are chosen, this compares them all.
pub fn audit(name: Str, site: Site, chosen: [Crawler], is_brief: Bool, edit totals: Totals) {
  claim totals.opened >= old totals.opened, totals.closed >= old totals.closed
  claim (totals.opened + totals.closed > old totals.opened + old totals.closed)
    == has_changed_verdict(site, chosen)
  claim totals.other_changes >= old totals.other_changes, totals.unmet >= old totals.unmet
  claim (totals.departures() > (old totals).departures()) == has_departure(site, chosen)
  claim if site.expectations.is_empty() {
    has_departure(site, chosen) == has_changed_verdict(site, chosen)
  }

  claim totals.proposed_warnings >= old totals.proposed_warnings
  claim (totals.proposed_warnings > old totals.proposed_warnings) == has_proposed_warning(site)
  claim totals.unreadable == old totals.unreadable

  // Each crawler is compared, even after another has shown a change.
  claim if chosen.is_empty() {
    Edit.compare.calls.size == Edit(site).crawlers().size
      and every crawler in Edit(site).crawlers() {
        Edit.compare(Edit(site), crawler, site.pages) called
      }
  }

  claim every crawler in crawlers.without_repeats(chosen) {
    Edit.compare(Edit(site), crawler, site.pages) called
  }

  proposal = Edit(site)
  outline = if is_brief { Outline(site.pages) } else { none }
  print(0, "{name} ({site.pages.size.with_noun("page", "pages")})")
  var has_changes = false, cache = Cache(site.pages)
  expected_elsewhere = totals.expected_changes
  compared = if chosen.is_empty() { proposal.crawlers() } else { crawlers.without_repeats(chosen) }
  prove has_changed_verdict(site, chosen)
    == any crawler in compared { proposal.affects(crawler.key, site.pages) }
  prove has_departure(site, chosen)
    == ((any line in site.expectations { line.is_unmatched(site.pages) })
      or any crawler in compared { proposal.departs(crawler.key, site.pages) })
  for done, crawler in compared {
    invariant every earlier in compared[..done] {
      Edit.compare(proposal, earlier, site.pages) called
    }

    invariant totals.opened >= old totals.opened, totals.closed >= old totals.closed
    invariant has_changes == (totals.opened + totals.closed > old totals.opened + old totals.closed)
    invariant has_changes
      == any earlier in compared[..done] { proposal.affects(earlier.key, site.pages) }
    invariant totals.other_changes >= old totals.other_changes, totals.unmet >= old totals.unmet
    invariant (totals.departures() > (old totals).departures())
      == any earlier in compared[..done] { proposal.departs(earlier.key, site.pages) }

    if proposal.compare(crawler, site.pages, outline, edit cache, edit totals) {
      has_changes = true
    }
  }

  if not has_changes { print(1, "no verdict changes") }
  expected = totals.expected_changes - expected_elsewhere
  if expected > 0 {
    print(1, "{expected.with_noun("verdict", "verdicts")} changed as expected")
  }

  // The old file's mistakes help to explain its verdicts, but only the proposal's need mending.
  proposal.before.print_warnings(warnings.find(site.old_lines))
  proposed_warnings = warnings.find(site.proposed_lines)
    + hidden_sites.find(proposal.after.robots, site.pages, site.expectations)
  proposal.after.print_warnings(proposed_warnings)
  unmatched = expectations.find_unmatched(site.expectations, site.pages)
  for line in unmatched { print(1, "UNMET: {line.place()} matches no listed page") }

  print(0, "")
  totals.unmet += unmatched.size
  totals.proposed_warnings += proposed_warnings.size
  totals.audited_sites += 1
}
