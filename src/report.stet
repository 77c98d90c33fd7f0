// Prints a site's part of the report.

import printf
import ./changes { Change }
import ./crawlers { Crawler }
import ./edits { Edit, Version }
import ./expectations { Expectation, Unmet }
import ./lines { Line }
import ./outlines { Outline }
import ./pages { Page }
import ./rules { Rule, verdict }
import ./totals { Totals }
import ./warnings { Warning }

// The files come from the web, so nothing in them may act on the terminal.
fn print(depth: Size, text: Str) {
  Console.print("  ".repeat(depth) + printf.replace_control_chars(text.replace("\t", " ")))
}

// Lists a block's pages. The site has an outline only with --brief.
fn print_pages(block: [read Page], outline: Outline?) {
  match outline {
    some(site) => for entry in outlines.shorten(block, site) { print(4, entry.text()) }
    none => for page in block { print(4, page.listed) }
  }
}

fn place(version: Version, line: Line) -> Text { "{version.file.file_name}:{line.number}" }

fn explain(version: Version, deciding: read Rule?, crawler: Crawler) -> Text {
  rule = deciding else return "no rule matches"
  agent = version.robots.agent_above(rule, crawler)
    else panic("a crawler's rule is in a group that it follows")
  group = "User-agent: {agent.crawler.name}, line {agent.line.number}"
  "{place(version, rule.line)}  {rule.line.content().utf8_lossy()}  (under {group})"
}

table change_of_group(was_named: Bool, is_named: Bool) -> Str {
  false | true  => " (now named, so it follows only the groups that name it)"
  true  | false => " (no longer named, so it follows the * groups)"
  _     | _     => ""
}

fn heading(proposal: Edit, crawler: Crawler) -> Text {
  if crawler.is_general() { return "* (every crawler that neither file names)" }
  crawler.name
    + change_of_group(proposal.before.robots.names(crawler), proposal.after.robots.names(crawler))
}

fn print_reason(proposal: Edit, crawler: Crawler, change: Change, page_count: Int) {
  responsible = change.responsible_rule() else panic("every change has a responsible rule")
  cause = match change.cause {
    :gained_rule => "{place(proposal.after, responsible.line)} now applies"
    :lost_rule => "{place(proposal.before, responsible.line)} no longer applies"
  }

  effect = if verdict(change.after) is :open { "OPENS" } else { "CLOSES" }
  print(2, "{effect} {page_count.with_noun("page", "pages")} because {cause}")
  print(3, "was: {explain(proposal.before, change.before, crawler)}")
  print(3, "now: {explain(proposal.after, change.after, crawler)}")
}

// Pages are listed together if the same two lines decide them, and the same one is to blame.
fn print_changes(
  proposal: Edit,
  crawler: Crawler,
  found: [Change],
  listed: [Page],
  outline: Outline?,
) {
  blocks =
    found.group_by(change => (change.before?.line.number, change.after?.line.number, change.cause))
  for _, block in blocks {
    print_reason(proposal, crawler, block[0], block.size)
    print_pages(block.map(change => listed[change.page_index]), outline)
  }
}

// Pages are listed together if they have the same expectation, and the same rule decides them.
fn print_unmet(
  proposal: Edit,
  crawler: Crawler,
  found: [Unmet],
  listed: [Page],
  outline: Outline?,
) {
  blocks = found.group_by(unmet => (unmet.expectation.place(), unmet.deciding?.line.number))
  for _, block in blocks {
    Unmet { expectation, deciding, .. } = block[0]
    page_count = block.size.with_noun("page", "pages")
    print(2, "UNMET: {page_count} should be {expectation.verdict.name}, by {expectation.place()}")
    print(3, "now: {explain(proposal.after, deciding, crawler)}")
    print_pages(block.map(unmet => listed[unmet.page_index]), outline)
  }
}

pub fn begin_site(name: Str, listed: [Page]) {
  print(0, "{name} ({listed.size.with_noun("page", "pages")})")
}

pub fn print_crawler(
  proposal: Edit,
  crawler: Crawler,
  unexpected: [Change],
  unmet: [Unmet],
  listed: [Page],
  outline: Outline?,
) {
  claim print_changes.calls.size == 1
  claim before print_changes(found: shown, listed: shown_from) {
    shown == unexpected and shown_from == listed
  }

  if unexpected.size > 0 or unmet.size > 0 { print(1, heading(proposal, crawler)) }
  print_changes(proposal, crawler, unexpected, listed, outline)
  print_unmet(proposal, crawler, unmet, listed, outline)
}

pub fn print_change_count(site_totals: Totals) {
  if not site_totals.has_changes() { print(1, "no verdict changes") }
  if site_totals.expected_changes > 0 {
    print(1, "{site_totals.expected_changes.with_noun("verdict", "verdicts")} changed as expected")
  }
}

pub fn print_warnings(version: Version, found: [Warning]) {
  for warning in found {
    print(1, "warning: {place(version, warning.line)}  {warning.line.bytes.utf8_lossy()}")
    print(2, warning.mistake.message())
  }
}

pub fn print_unmatched(unmatched: [Expectation]) {
  for line in unmatched { print(1, "UNMET: {line.place()} matches no listed page") }
}

pub fn end_site() { print(0, "") }
