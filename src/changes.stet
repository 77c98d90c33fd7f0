// Finds the pages whose verdict an edit changes for one crawler, and the rule that's responsible.

import ./pages { Page }
import ./rules { Directive, Rule, Verdict, closes, deciding_rule, verdict }

// A rule can be gained or lost without its line being touched, if the crawler changes groups.
pub type Cause = gained_rule | lost_rule

// A page, and the rule that decides it before and after the edit.
pub data Change { page: read Page, before: read Rule?, after: read Rule?, cause: Cause }

pub fn Change.responsible_rule(self) -> read Rule? {
  match @cause {
    :gained_rule => @after
    :lost_rule => @before
  }
}

spec fn includes(version: [Rule], directive: Directive) -> Bool {
  any rule in version { rule.directive == directive }
}

spec fn shared_rules(old_rules: [Rule], proposed_rules: [Rule]) -> [Rule] {
  proposed_rules.filter(rule => includes(old_rules, rule.directive))
}

spec fn Change.blames_an_edit(self, old_rules: [Rule], proposed_rules: [Rule]) -> Bool {
  @responsible_rule() is some(rule) and match @cause {
    :gained_rule => proposed_rules.has(rule) and not includes(old_rules, rule.directive)
    :lost_rule => old_rules.has(rule) and not includes(proposed_rules, rule.directive)
  }
}

// Putting a lost rule back would undo the change. A gained rule would make the change by itself, or
// else taking out the gained rules would undo it.
spec fn Change.blame_matters(self, old_rules: [Rule], proposed_rules: [Rule]) -> Bool {
  rule = @responsible_rule() else return false
  was_closed = closes(old_rules, @page.path)
  match @cause {
    :lost_rule => closes(proposed_rules + [rule], @page.path) == was_closed
    :gained_rule => closes(old_rules + [rule], @page.path) != was_closed
      or closes(shared_rules(old_rules, proposed_rules), @page.path) == was_closed
  }
}

fn directives(version: [Rule]) -> Set<Directive> { Set.of(version.map(rule => rule.directive)) }

fn missing_from(version: [Rule], others: [Rule]) -> List<Rule> {
  present = directives(version)
  others.filter(rule => not present.has(rule.directive))
}

fn kept_rules(old_rules: [Rule], proposed_rules: [Rule]) -> List<Rule> {
  claim result == shared_rules(old_rules, proposed_rules)

  present = directives(old_rules)
  proposed_rules.filter(rule => present.has(rule.directive))
}

// Returns none if the page's verdict stays the same.
fn change_to(page: read Page, old_rules: [Rule], proposed_rules: [Rule], kept: [Rule]) -> Change? {
  from page, old_rules, proposed_rules
  proved require kept == shared_rules(old_rules, proposed_rules)
  claim (result is none)
    == (verdict(deciding_rule(old_rules, page.path))
      == verdict(deciding_rule(proposed_rules, page.path)))
  claim if result is some(change) {
    change.page == page
      and change.before == deciding_rule(old_rules, page.path)
      and change.after == deciding_rule(proposed_rules, page.path)
      and change.blames_an_edit(old_rules, proposed_rules)
      and change.blame_matters(old_rules, proposed_rules)
  }

  before = deciding_rule(old_rules, page.path)
  after = deciding_rule(proposed_rules, page.path)
  if verdict(before) == verdict(after) { return none }

  // If the removals alone would change the verdict, they're to blame, unless the new rule would
  // have won without them.
  is_gained = verdict(deciding_rule(kept, page.path)) == verdict(before)
    or (after is some(now) and before is some(was) and now.directive.outranks(was.directive))
  Change { page, before, after, cause: if is_gained { :gained_rule } else { :lost_rule } }
}

pub fn find(old_rules: [Rule], proposed_rules: [Rule], listed: [Page]) -> List<Change> {
  // Every page whose verdict changes is found, once and in order, and no other is.
  claim result.map(change => change.page) == listed.filter(
    page => verdict(deciding_rule(old_rules, page.path))
      != verdict(deciding_rule(proposed_rules, page.path))
  )

  claim every change in result {
    change.before == deciding_rule(old_rules, change.page.path)
      and change.after == deciding_rule(proposed_rules, change.page.path)
  }

  claim result.count(change => verdict(change.after) is :open)
    == listed.count(page => closes(old_rules, page.path) and not closes(proposed_rules, page.path))
  claim result.count(change => verdict(change.after) is :closed)
    == listed.count(page => not closes(old_rules, page.path) and closes(proposed_rules, page.path))

  // Some rule is always blamed, and never one that the crawler has in both versions.
  claim every change in result { change.blames_an_edit(old_rules, proposed_rules) }
  claim every change in result { change.blame_matters(old_rules, proposed_rules) }

  kept = kept_rules(old_rules, proposed_rules)
  edited = missing_from(old_rules, proposed_rules) + missing_from(proposed_rules, old_rules)
  var found = List<Change>()
  for page in listed {
    // Most edits touch few rules, so this spares most pages from being matched against them all.
    if not edited.any(rule => rule.matches(page.path)) {
      prove if deciding_rule(old_rules, page.path) is some(rule) {
        includes(proposed_rules, rule.directive)
      }

      prove if deciding_rule(proposed_rules, page.path) is some(rule) {
        includes(old_rules, rule.directive)
      }

      prove verdict(deciding_rule(old_rules, page.path))
        == verdict(deciding_rule(proposed_rules, page.path))
      continue
    }

    if change_to(page, old_rules, proposed_rules, kept) is some(change) { found.push(change) }
  }

  found
}
