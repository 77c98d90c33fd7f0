// Remembers which line of a list decides each of a site's pages, since many crawlers often have the
// same list. A list is known by what it says, and an answer is a position in it. So crawlers share
// answers even if they get the list from different lines, and each is still shown its own line.

import ./pages { Page }
import ./patterns { Pattern }
import ./rules { Directive, Rule, decides, deciding_position, deciding_rule }

// A shorter list is quick to match again, and a file may have thousands of them.
const min_cached_lines = 8

type Answer = unknown | no_rule | rule(position: u32)

spec fn Answer.is_right(self, directives: [Directive], path: [u8]) -> Bool {
  match self {
    :unknown => true
    :no_rule => decides(directives, path, none)
    :rule(position) => decides(directives, path, Int(position))
  }
}

spec fn are_right(answers: [Answer], directives: [Directive], listed: [Page]) -> Bool {
  answers.size == listed.size
    and every at in 0..listed.size { answers[at].is_right(directives, listed[at].path) }
}

pub spec fn are_last_matches(positions: [Int?], patterns: [Pattern], listed: [Page]) -> Bool {
  positions.size == listed.size and every at in 0..listed.size {
    positions[at] == patterns.find_last_where(pattern => pattern.describes(listed[at].path))
  }
}

pub type Cache {
  pub readonly listed: [Page],
  by_rules: Map<List<Directive>, List<Answer>>,
  by_patterns: Map<List<Pattern>, List<Int?>>,
}
  claim every directives, answers in @by_rules { are_right(answers, directives, @listed) }
  claim every patterns, positions in @by_patterns { are_last_matches(positions, patterns, @listed) }

pub fn Cache.new(listed: [Page]) -> Cache { Cache { listed, by_rules: Map(), by_patterns: Map() } }

// A crawler's rules, and the position of their answers in the cache, unless the list is short.
pub type CachedRules { pub readonly rules: [Rule], slot: Int? }

pub spec fn Cache.knows(self, cached: CachedRules) -> Bool {
  slot = cached.slot else return true
  0 <= slot < @by_rules.size and @by_rules.key_at(slot) == cached.rules.map(rule => rule.directive)
}

// True if this cache can stand in for an earlier one.
pub spec fn Cache.extends(self, earlier: Cache) -> Bool {
  @listed == earlier.listed
    and earlier.by_rules.size <= @by_rules.size
    and every slot in 0..earlier.by_rules.size {
      @by_rules.key_at(slot) == earlier.by_rules.key_at(slot)
    }
}

pub fn Cache.add(edit self, rules: [Rule]) -> CachedRules {
  from rules
  claim @extends(old self), @knows(result), result.rules == rules

  if rules.size < min_cached_lines { return CachedRules { rules, slot: none } }
  answers = List.filled(@listed.size, Answer.unknown)
  slot = @by_rules.position_or_insert(rules.map(rule => rule.directive), answers)
  CachedRules { rules, slot }
}

pub inline fn Cache.deciding_rule(edit self, cached: CachedRules, page_index: Size) -> read Rule? {
  from cached
  proved require @knows(cached), page_index < @listed.size
  claim @extends(old self)
  claim result == deciding_rule(cached.rules, @listed[page_index].path)

  path = @listed[page_index].path
  slot = cached.slot else return deciding_rule(cached.rules, path)
  edit answer = @by_rules.value_at(slot)[page_index]
  if answer is :unknown {
    answer = if deciding_position(cached.rules, path) is some(at) {
      :rule(u32(at))
    } else {
      :no_rule
    }
  }

  if answer is :rule(position) { cached.rules[position] } else { none }
}

// Returns the position of the last pattern that matches each page, by the page's index.
pub fn Cache.last_matches(edit self, take patterns: List<Pattern>) -> List<Int?> {
  claim @listed == old @listed, are_last_matches(result, old patterns, @listed)

  if @by_patterns.get(patterns) is some(known) { return known }
  positions = @listed.map(page => patterns.find_last_where(pattern => pattern.matches(page.path)))
  if patterns.size >= min_cached_lines { @by_patterns.put(patterns, positions) }
  positions
}
