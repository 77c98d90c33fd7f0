// A robots.txt file's groups, and which of them each crawler follows.

import ./crawlers { Crawler }
import ./escapes { normal_form }
import ./lines { Field, Line }
import ./patterns { covers }
import ./rules { Rule, deciding_rule, verdict }

// A User-agent line.
pub data Agent { crawler: Crawler, line: Line }

pub data Group { agents: List<Agent> = [], rules: List<Rule> = [] }
pub data Robots { groups: List<Group> }

spec fn is_agent_line(line: Line) -> Bool { line.field() is some(:user_agent) }
spec fn is_rule_line(line: Line) -> Bool { line.field() is some(:allow | :disallow) }

spec fn line_names(line: Line, key: Str) -> Bool {
  is_agent_line(line) and Crawler.parse(line.value()) is some(crawler) and crawler.key == key
}

spec fn has_rule_between(file: [Line], from: Int, to: Int) -> Bool {
  require 0 <= from, to <= file.size

  any at in from..to { is_rule_line(file[at]) }
}

// A new group starts where a User-agent line comes after a rule.
spec fn has_new_group_between(file: [Line], from: Int, to: Int) -> Bool {
  require 0 <= from, to <= file.size

  any at in from..to { is_agent_line(file[at]) and has_rule_between(file, from, at) }
}

// True if a User-agent line above this position, and in the same group, has the key.
spec fn is_under(file: [Line], at: Int, key: Str) -> Bool {
  require at <= file.size

  any above in 0..at {
    line_names(file[above], key) and not has_new_group_between(file, above, at)
  }
}

// Only an Allow or a Disallow ends a group's list of crawlers, even one with no path. Blank lines
// and other fields don't, and rules that come before any User-agent line belong to nobody.
pub fn Robots.parse(file: [Line]) -> Robots {
  // Each rule lands under just the User-agent lines of its group, and none is lost or made up.
  claim every key: Text {
    every rule: Rule {
      lists_under(result.groups, key, rule)
        == any at in 0..file.size { Rule.parse(file[at]) == rule and is_under(file, at, key) }
    }
  }

  claim every key: Text {
    has_group_for(result.groups, key) == any line in file { line_names(line, key) }
  }

  var groups = List<Group>(), is_listing_agents = false
  for done, line in file {
    invariant if groups.is_empty() {
      not is_listing_agents and every at in 0..done { not is_agent_line(file[at]) }
    }

    invariant every above in 0..done {
      if is_agent_line(file[above]) and not has_new_group_between(file, above, done) {
        is_listing_agents == not has_rule_between(file, above, done)
      }
    }

    invariant every key: Text {
      is_under(file, done, key) == (groups.last() is some(last) and has_agent(last, key))
    }

    invariant every key: Text {
      has_group_for(groups, key) == any at in 0..done { line_names(file[at], key) }
    }

    invariant if is_listing_agents { groups.last() is some(last) and last.rules.is_empty() }
    invariant every key: Text {
      every rule: Rule {
        lists_under(groups, key, rule)
          == any at in 0..done { Rule.parse(file[at]) == rule and is_under(file, at, key) }
      }
    }

    field = line.field() else continue
    if field is :user_agent and not is_listing_agents { groups.push(Group {}) }
    edit group = groups.last() else continue
    match field {
      :user_agent => {
        is_listing_agents = true
        if Crawler.parse(line.value()) is some(crawler) {
          group.agents.push(Agent { crawler, line })
        }
      }
      :allow | :disallow => {
        is_listing_agents = false
        if Rule.parse(line) is some(rule) { group.rules.push(rule) }
      }
      else => {}
    }
  }

  Robots { groups }
}

pub fn Group.names(self, crawler: Crawler) -> Bool {
  @agents.any(agent => agent.crawler.key == crawler.key)
}

pub fn Robots.names(self, crawler: Crawler) -> Bool { @groups.any(group => group.names(crawler)) }

pub fn Robots.named_crawlers(self) -> List<Crawler> {
  claim every crawler: Crawler {
    @names(crawler) == any named in result { named.key == crawler.key }
  }

  @groups.flat_map(group => group.agents.map(agent => agent.crawler))
}

// The name on the groups that a crawler follows.
fn Robots.followed_name(self, crawler: Crawler) -> Crawler {
  if @names(crawler) { crawler } else { crawlers.general }
}

// The User-agent line through which one of a crawler's rules reaches it.
pub fn Robots.agent_above(self, rule: Rule, crawler: Crawler) -> read Agent? {
  followed = @followed_name(crawler)
  group = try @groups.first_where(
    group => group.rules.last() is some(last) and last.line.number >= rule.line.number
  )
  group.agents.first_where(agent => agent.crawler.key == followed.key)
}

spec fn has_agent(group: Group, key: Str) -> Bool {
  any agent in group.agents { agent.crawler.key == key }
}

spec fn has_group_for(groups: [Group], key: Str) -> Bool {
  any group in groups { has_agent(group, key) }
}

// True if some group has both the rule and a User-agent line with this key.
spec fn lists_under(groups: [Group], key: Str, rule: Rule) -> Bool {
  any group in groups { group.rules.has(rule) and has_agent(group, key) }
}

// What `rules_for` returns for any crawler with this key, in the order of the file.
pub spec fn Robots.rules_for_key(self, key: Str) -> [Rule] {
  followed = if has_group_for(@groups, key) { key } else { "*" }
  @groups.flat_map(group => if has_agent(group, followed) { group.rules } else { [] })
}

pub fn Robots.rules_for(self, crawler: Crawler) -> List<Rule> {
  spec has_own_group = has_group_for(@groups, crawler.key)

  // It gets the rules of all its own groups and no others, even if its groups are empty.
  claim if has_own_group {
    every rule: Rule { result.has(rule) == lists_under(@groups, crawler.key, rule) }
  }

  claim if not has_own_group {
    every rule: Rule { result.has(rule) == lists_under(@groups, "*", rule) }
  }

  claim result == @rules_for_key(crawler.key)

  followed = @followed_name(crawler)
  var combined = List<Rule>()
  for group in @groups {
    if group.names(followed) { combined.extend(group.rules) }
  }

  combined
}

// True if this line has the field, is in a group that the crawler follows, and covers the page.
spec fn applies(file: [Line], at: Int, field: Field, crawler: Crawler, path: [u8]) -> Bool {
  require 0 <= at < file.size

  is_named = any line in file { line_names(line, crawler.key) }
  file[at].field() == field
    and is_under(file, at, if is_named { crawler.key } else { "*" })
    and not file[at].value().is_empty()
    and covers(file[at].value(), path)
}

// Rules 1 to 4 of NOTES.md together, from a file's lines to the verdict. A page is closed exactly
// when a Disallow applies that's longer than every Allow that does.
pub proof fn verdict_follows_the_lines(file: [Line], crawler: Crawler, path: List<u8>) {
  require every line in file { Rule.parse(line) returns _ }  // It could run out of memory.

  claim (verdict(deciding_rule(Robots.parse(file).rules_for(crawler), path)) is :closed)
    == any closing in 0..file.size {
      applies(file, closing, :disallow, crawler, path) and every opening in 0..file.size {
        if applies(file, opening, :allow, crawler, path) {
          normal_form(file[opening].value()).size < normal_form(file[closing].value()).size
        }
      }
    }

  followed = Robots.parse(file).rules_for(crawler)
  is_named = any line in file { line_names(line, crawler.key) }
  key = if is_named { crawler.key } else { crawlers.general.key }
  prove every rule: Rule {
    followed.has(rule)
      == any at in 0..file.size { Rule.parse(file[at]) == rule and is_under(file, at, key) }
  }

  prove every at in 0..file.size {
    if applies(file, at, :allow, crawler, path) or applies(file, at, :disallow, crawler, path) {
      Rule.parse(file[at]) is some(rule)
        and followed.has(rule)
        and rule.directive.pattern.describes(path)
    }
  }

  if deciding_rule(followed, path) is some(winner) {
    prove any at in 0..file.size {
      Rule.parse(file[at]) == winner
        and applies(
          file,
          at,
          if winner.directive.verdict is :open { :allow } else { :disallow },
          crawler,
          path,
        )
    }
  }
}
