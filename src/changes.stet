// Finds the pages whose verdict an edit changes for one crawler, and the rule that's responsible.

import ./caches { Cache }
import ./pages { Page }
import ./rules { Directive, Rule, Verdict, closes, deciding_rule, verdict }

// A rule can be gained or lost without its line being touched, if the crawler changes groups.
pub type Cause = gained_rule | lost_rule

// A page, and the rule that decides it before and after the edit.
pub data Change {
  page_index: Size,  // in the site's list
  before: read Rule?,
  after: read Rule?,
  cause: Cause,
}

pub fn Change.responsible_rule(self) -> read Rule? {
  match @cause {
    :gained_rule => @after
    :lost_rule => @before
  }
}

spec fn includes(version: [Rule], directive: Directive) -> Bool {
  any rule in version { rule.directive == directive }
}

// A rule is kept if the crawler has it in both versions.
spec fn rules_kept(old_rules: [Rule], proposed_rules: [Rule]) -> [Rule] {
  proposed_rules.filter(rule => includes(old_rules, rule.directive))
}

spec fn Change.blames_an_edit(self, old_rules: [Rule], proposed_rules: [Rule]) -> Bool {
  @responsible_rule() is some(rule) and match @cause {
    :gained_rule => proposed_rules.has(rule) and not includes(old_rules, rule.directive)
    :lost_rule => old_rules.has(rule) and not includes(proposed_rules, rule.directive)
  }
}

// Putting a lost rule back would undo the change. A gained rule would make the change by itself, or
// else taking out the gained rules would undo it.
spec fn Change.blame_matters(self, old_rules: [Rule], proposed_rules: [Rule], path: [u8]) -> Bool {
  rule = @responsible_rule() else return false
  was_closed = closes(old_rules, path)
  match @cause {
    :lost_rule => closes(proposed_rules + [rule], path) == was_closed
    :gained_rule => closes(old_rules + [rule], path) != was_closed
      or closes(rules_kept(old_rules, proposed_rules), path) == was_closed
  }
}

fn directives(version: [Rule]) -> Set<Directive> { Set.of(version.map(rule => rule.directive)) }

fn missing_from(version: [Rule], others: [Rule]) -> List<Rule> {
  present = directives(version)
  others.filter(rule => not present.has(rule.directive))
}

fn kept_from(old_rules: [Rule], proposed_rules: [Rule]) -> List<Rule> {
  claim result == rules_kept(old_rules, proposed_rules)

  present = directives(old_rules)
  proposed_rules.filter(rule => present.has(rule.directive))
}

// Takes the rules that decide a page whose verdict changes: before the edit, after it, and with
// only its removals. If those alone would change the verdict, they're to blame, unless the new rule
// would have won without them.
fn cause_of(before: read Rule?, after: read Rule?, with_removals: read Rule?) -> Cause {
  is_gained = verdict(with_removals) == verdict(before)
    or (after is some(now) and before is some(was) and now.directive.outranks(was.directive))
  if is_gained { :gained_rule } else { :lost_rule }
}

proof fn blame_is_sound(
  change: Change,
  path: [u8],
  old_rules: [Rule],
  proposed_rules: [Rule],
  kept: [Rule],
) {
  require kept == rules_kept(old_rules, proposed_rules)
  require change.before == deciding_rule(old_rules, path)
  require change.after == deciding_rule(proposed_rules, path)
  require verdict(change.before) != verdict(change.after)
  require change.cause == cause_of(change.before, change.after, deciding_rule(kept, path))
  claim change.blames_an_edit(old_rules, proposed_rules)
  claim change.blame_matters(old_rules, proposed_rules, path)
}

proof fn untouched_page_keeps_its_verdict(old_rules: [Rule], proposed_rules: [Rule], path: [u8]) {
  require every rule in old_rules {
    includes(proposed_rules, rule.directive) or not rule.directive.pattern.describes(path)
  }

  require every rule in proposed_rules {
    includes(old_rules, rule.directive) or not rule.directive.pattern.describes(path)
  }

  claim closes(old_rules, path) == closes(proposed_rules, path)
}

pub fn find(old_rules: [Rule], proposed_rules: [Rule], edit cache: Cache) -> List<Change> {
  from old_rules, proposed_rules
  claim cache.listed == old cache.listed

  claim every change in result {
    cache.listed.get(change.page_index) is some(page)
      and change.before == deciding_rule(old_rules, page.path)
      and change.after == deciding_rule(proposed_rules, page.path)
  }

  // Every page whose verdict changes is found, once and in order, and no other is.
  claim result.map(change => cache.listed[change.page_index]) == cache.listed.filter(
    page => verdict(deciding_rule(old_rules, page.path))
      != verdict(deciding_rule(proposed_rules, page.path))
  )

  claim result.count(change => verdict(change.after) is :open) == cache.listed.count(
    page => closes(old_rules, page.path) and not closes(proposed_rules, page.path)
  )
  claim result.count(change => verdict(change.after) is :closed) == cache.listed.count(
    page => not closes(old_rules, page.path) and closes(proposed_rules, page.path)
  )

  // Some rule is always blamed, and never one that the crawler has in both versions.
  claim every change in result { change.blames_an_edit(old_rules, proposed_rules) }
  claim every change in result {
    change.blame_matters(old_rules, proposed_rules, cache.listed[change.page_index].path)
  }

  gained_rules = missing_from(old_rules, proposed_rules)
  lost_rules = missing_from(proposed_rules, old_rules)
  if gained_rules.is_empty() and lost_rules.is_empty() {
    prove every page in cache.listed {
      closes(old_rules, page.path) == closes(proposed_rules, page.path)
    } by {
      untouched_page_keeps_its_verdict(old_rules, proposed_rules, page.path)
    }

    return []
  }

  kept_rules = kept_from(old_rules, proposed_rules)
  gained = cache.add(gained_rules)
  lost = cache.add(lost_rules)
  kept = cache.add(kept_rules)
  old_version = cache.add(old_rules)
  proposed = cache.add(proposed_rules)
  var found = List<Change>()
  for at in 0..cache.listed.size {
    spec path = cache.listed[at].path

    // Most edits touch few rules, so this spares most pages from being matched against them all.
    if cache.deciding_rule(gained, at) is none and cache.deciding_rule(lost, at) is none {
      proof untouched_page_keeps_its_verdict(old_rules, proposed_rules, path)
      continue
    }

    before = cache.deciding_rule(old_version, at)
    after = cache.deciding_rule(proposed, at)
    if verdict(before) == verdict(after) { continue }
    cause = cause_of(before, after, cache.deciding_rule(kept, at))
    change = Change { page_index: at, before, after, cause }
    proof blame_is_sound(change, path, old_rules, proposed_rules, kept_rules)
    found.push(change)
  }

  found
}
