// Audits a site and prints what it finds, a crawler at a time.

import printf
import ./changes { Change }
import ./crawlers { Crawler }
import ./lines { Line }
import ./robots { Robots }
import ./rules { Rule, verdict }
import ./sites { Site, SiteFile }
import ./warnings { Warning }

// A verdict is for one page and one crawler, so a page may be counted several times.
pub data Totals {
  audited_sites: Int = 0,
  unreadable: Int = 0,
  opened: Int = 0,
  closed: Int = 0,
  proposed_warnings: Int = 0,
}

pub fn Totals.summary(self) -> Text {
  var summary = "{@audited_sites.with_noun("site", "sites")} audited: "
  summary.add("{(@opened + @closed).with_noun("verdict", "verdicts")} changed ")
  summary.add("({@closed.with_commas()} closed, {@opened.with_commas()} opened), ")
  summary.add("{@proposed_warnings.with_noun("warning", "warnings")} in proposed files.")
  if @unreadable > 0 {
    summary.add(" {@unreadable.with_commas()} couldn't be read.")
  }

  summary
}

// The files come from the web, so nothing in them may act on the terminal.
fn print(depth: Size, text: Str) {
  Console.print("  ".repeat(depth) + printf.replace_control_chars(text.replace("\t", " ")))
}

// One side of the edit.
type Version { file: SiteFile, robots: Robots }

fn Version.place(self, line: Line) -> Text { "{@file.file_name}:{line.number}" }

fn Version.explain(self, deciding: read Rule?, crawler: Crawler) -> Text {
  rule = deciding else return "no rule matches"
  agent =
    @robots.agent_above(rule, crawler) else panic("a crawler's rule is in a group that it follows")
  group = "User-agent: {agent.crawler.name}, line {agent.line.number}"
  "{@place(rule.line)}  {rule.line.content().utf8_lossy()}  (under {group})"
}

fn Version.print_warnings(self, found: [Warning]) {
  for warning in found {
    print(1, "warning: {@place(warning.line)}  {warning.line.bytes.utf8_lossy()}")
    print(2, warning.mistake.message())
  }
}

type Edit { before: Version, after: Version }

spec fn Edit.names(self, crawler: Crawler) -> Bool {
  @before.robots.names(crawler) or @after.robots.names(crawler)
}

// True if the crawlers with these keys get the same rules as each other, in both versions.
spec fn Edit.treats_alike(self, key: Str, other_key: Str) -> Bool {
  @before.robots.rules_for_key(key) == @before.robots.rules_for_key(other_key)
    and @after.robots.rules_for_key(key) == @after.robots.rules_for_key(other_key)
}

// Every crawler that either version names, and then all the others as one.
fn Edit.crawlers(self) -> List<Crawler> {
  // Every crawler there could be is listed, or else neither version names it and `*` has its rules.
  claim every crawler: Crawler {
    any other in result {
      other.key == (if @names(crawler) { crawler.key } else { "*" })
        and @treats_alike(other.key, crawler.key)
    }
  }

  // No change is reported twice, or under a name that the files don't have.
  claim crawlers.has_no_repeats(result)
  claim every crawler in result { crawler.key == "*" or @names(crawler) }

  named = (@before.robots.named_crawlers() + @after.robots.named_crawlers()).filter(
    crawler => not crawler.is_general()
  )
  listed = crawlers.without_repeats(named).sorted_by(crawler => crawler.key) + [crawlers.general]
  prove listed[listed.size - 1].key == "*"
  prove every crawler: Crawler {
    if crawler.key != "*" and @names(crawler) {
      any other in named { other.key == crawler.key }
    }
  }

  prove every crawler in named {
    any other in listed { other.key == crawler.key }
  }

  prove every crawler: Crawler {
    if not @names(crawler) { @treats_alike("*", crawler.key) }
  }

  listed
}

table change_of_group(was_named: Bool, is_named: Bool) -> Str {
  false | true  => " (now named, so it follows only the groups that name it)"
  true  | false => " (no longer named, so it follows the * groups)"
  _     | _     => ""
}

fn Edit.heading(self, crawler: Crawler) -> Text {
  if crawler.is_general() { return "* (every crawler that neither file names)" }
  crawler.name + change_of_group(@before.robots.names(crawler), @after.robots.names(crawler))
}

fn Edit.print_reason(self, crawler: Crawler, change: Change, page_count: Int) {
  responsible = change.responsible_rule() else panic("every change has a responsible rule")
  cause = match change.cause {
    :gained_rule => "{@after.place(responsible.line)} now applies"
    :lost_rule => "{@before.place(responsible.line)} no longer applies"
  }

  effect = if verdict(change.after) is :open { "OPENS" } else { "CLOSES" }
  print(2, "{effect} {page_count.with_noun("page", "pages")} because {cause}")
  print(3, "was: {@before.explain(change.before, crawler)}")
  print(3, "now: {@after.explain(change.after, crawler)}")
}

// Pages that the same two lines decide are listed together.
fn Edit.print_changes(self, crawler: Crawler, found: [Change]) {
  var by_lines = Map<(Int?, Int?), List<Size>>()
  for index, change in found {
    by_lines.get_or_insert((change.before?.line.number, change.after?.line.number), []).push(index)
  }

  print(1, @heading(crawler))
  for _, indexes in by_lines {
    @print_reason(crawler, found[indexes[0]], indexes.size)
    for index in indexes { print(4, found[index].page.listed) }
  }
}

// If no crawlers are chosen, this compares them all.
pub fn audit(name: Str, site: Site, chosen: [Crawler], edit totals: Totals) {
  proposal = Edit {
    before: Version { file: :old_robots, robots: Robots.parse(site.old_lines) },
    after: Version { file: :proposed_robots, robots: Robots.parse(site.proposed_lines) },
  }

  print(0, "{name} ({site.pages.size.with_noun("page", "pages")})")
  var has_changes = false
  compared = if chosen.is_empty() { proposal.crawlers() } else { crawlers.without_repeats(chosen) }
  for crawler in compared {
    old_rules = proposal.before.robots.rules_for(crawler)
    proposed_rules = proposal.after.robots.rules_for(crawler)
    found = changes.find(old_rules, proposed_rules, site.pages)
    if found.is_empty() { continue }

    has_changes = true
    proposal.print_changes(crawler, found)
    totals.opened += found.count(change => verdict(change.after) is :open)
    totals.closed += found.count(change => verdict(change.after) is :closed)
  }

  if not has_changes { print(1, "no verdict changes") }

  // The old file's mistakes help to explain its verdicts, but only the proposal's need mending.
  proposal.before.print_warnings(warnings.find(site.old_lines))
  proposed_warnings = warnings.find(site.proposed_lines)
    + warnings.find_hidden_site(proposal.after.robots, site.pages)
  proposal.after.print_warnings(proposed_warnings)
  print(0, "")
  totals.proposed_warnings += proposed_warnings.size
  totals.audited_sites += 1
}
