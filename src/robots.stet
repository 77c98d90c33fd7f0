// A robots.txt file's groups, and which of them each crawler follows.

import ./crawlers { Crawler }
import ./lines { Line }
import ./rules { Rule }

// A User-agent line.
pub data Agent { crawler: Crawler, line: Line }

pub data Group { agents: List<Agent> = [], rules: List<Rule> = [] }
pub data Robots { groups: List<Group> }

// Only an Allow or a Disallow ends a group's list of crawlers, even one with no path. Blank lines
// and other fields don't, and rules that come before any User-agent line belong to nobody.
pub fn Robots.parse(file: [Line]) -> Robots {
  var groups = List<Group>(), is_listing_agents = false
  for line in file {
    field = line.field() else continue
    if field is :user_agent and not is_listing_agents { groups.push(Group {}) }
    edit group = groups.last() else continue
    match field {
      :user_agent => {
        is_listing_agents = true
        if Crawler.parse(line.value()) is some(crawler) {
          group.agents.push(Agent { crawler, line })
        }
      }
      :allow | :disallow => {
        is_listing_agents = false
        if Rule.parse(line) is some(rule) { group.rules.push(rule) }
      }
      else => {}
    }
  }

  Robots { groups }
}

pub fn Group.names(self, crawler: Crawler) -> Bool {
  @agents.any(agent => agent.crawler.key == crawler.key)
}

pub fn Robots.names(self, crawler: Crawler) -> Bool { @groups.any(group => group.names(crawler)) }

pub fn Robots.named_crawlers(self) -> List<Crawler> {
  @groups.flat_map(group => group.agents.map(agent => agent.crawler))
}

// The name on the groups that a crawler follows.
fn Robots.followed_name(self, crawler: Crawler) -> Crawler {
  if @names(crawler) { crawler } else { crawlers.general }
}

// The User-agent line through which one of a crawler's rules reaches it.
pub fn Robots.agent_above(self, rule: Rule, crawler: Crawler) -> read Agent? {
  followed = @followed_name(crawler)
  group = try @groups.first_where(
    group => group.rules.last() is some(last) and last.line.number >= rule.line.number
  )
  group.agents.first_where(agent => agent.crawler.key == followed.key)
}

// True if some group has both the rule and a User-agent line with this key.
spec fn Robots.lists_under(self, key: Str, rule: Rule) -> Bool {
  any group in @groups {
    group.rules.has(rule) and any agent in group.agents { agent.crawler.key == key }
  }
}

pub fn Robots.rules_for(self, crawler: Crawler) -> List<Rule> {
  spec has_own_group = any group in @groups {
    any agent in group.agents { agent.crawler.key == crawler.key }
  }

  // It gets the rules of all its own groups and no others, even if its groups are empty.
  claim if has_own_group {
    every rule: Rule { result.has(rule) == @lists_under(crawler.key, rule) }
  }

  claim if not has_own_group {
    every rule: Rule { result.has(rule) == @lists_under("*", rule) }
  }

  followed = @followed_name(crawler)
  var combined = List<Rule>()
  for group in @groups {
    if group.names(followed) { combined.extend(group.rules) }
  }

  combined
}
