// Judges a page by the Allow and Disallow lines that apply to one crawler.

import ./escapes { normal_form }
import ./lines { Line }
import ./patterns { Pattern, covers }

pub type Verdict = open | closed

// What a rule says, wherever it stands and however it's spelled.
pub data Directive { verdict: Verdict, pattern: Pattern }

pub data Rule { directive: Directive, line: Line }

// Returns none for any other line, and for an Allow or Disallow with no path, which says nothing.
pub fn Rule.parse(line: Line) -> Rule? {
  claim (result is not none)
    == (line.field() is some(:allow | :disallow) and not line.value().is_empty())
  claim if result is some(rule) {
    rule.line == line
      and (rule.directive.verdict is :open) == (line.field() == :allow)
      and rule.directive.pattern.length == normal_form(line.value()).size
      and every path: List<u8> {
        rule.directive.pattern.describes(path) == covers(line.value(), path)
      }
  }

  verdict: Verdict = match try line.field() {
    :allow => :open
    :disallow => :closed
    else => return none
  }

  if line.value().is_empty() { return none }
  Rule { directive: Directive { verdict, pattern: Pattern(line.value()) }, line }
}

pub fn Rule.matches(self, path: [u8]) -> Bool { @directive.pattern.matches(path) }

pub fn Directive.outranks(self, other: Directive) -> Bool {
  length = @pattern.length
  other_length = other.pattern.length
  length > other_length
    or (length == other_length and @verdict is :open and other.verdict is :closed)
}

// True if some matching Disallow is longer than every matching Allow.
pub spec fn closes(rules: [Rule], path: [u8]) -> Bool {
  any closing in rules {
    closing.directive.verdict is :closed
      and closing.directive.pattern.describes(path)
      and every opening in rules {
        if opening.directive.verdict is :open and opening.directive.pattern.describes(path) {
          opening.directive.pattern.length < closing.directive.pattern.length
        }
      }
  }
}

// True if the position is that of the highest-ranking match, and the first of several that rank the
// same, or is none because nothing matches.
pub spec fn decides(directives: [Directive], path: [u8], position: Int?) -> Bool {
  at = position else return every directive in directives { not directive.pattern.describes(path) }
  0 <= at < directives.size
    and directives[at].pattern.describes(path)
    and every other in 0..directives.size {
      if directives[other].pattern.describes(path) {
        if other < at {
          directives[at].outranks(directives[other])
        } else {
          not directives[other].outranks(directives[at])
        }
      }
    }
}

// This and `deciding_rule` are inlined, since calls would take most of the time for a short list.
pub inline fn deciding_position(rules: [Rule], path: [u8]) -> Size? {
  claim decides(rules.map(rule => rule.directive), path, result)

  var best: Size? = none
  for index, rule in rules {
    if not rule.matches(path) { continue }
    if best is some(at) and not rule.directive.outranks(rules[at].directive) { continue }
    best = index
  }

  best
}

pub inline fn deciding_rule(rules: [Rule], path: [u8]) -> read Rule? {
  claim (result is none) == every rule in rules { not rule.directive.pattern.describes(path) }
  claim if result is some(winner) {
    rules.has(winner) and winner.directive.pattern.describes(path)
  }

  // No matching rule is longer, and a page is never closed against an Allow that's as long.
  claim if result is some(Rule { directive: winner, .. }) {
    every rule in rules {
      if rule.directive.pattern.describes(path) {
        if winner.verdict is :closed and rule.directive.verdict is :open {
          rule.directive.pattern.length < winner.pattern.length
        } else {
          rule.directive.pattern.length <= winner.pattern.length
        }
      }
    }
  }

  claim (verdict(result) is :closed) == closes(rules, path)

  rules[try deciding_position(rules, path)]
}

// A page that no rule matches is open.
pub fn verdict(deciding: read Rule?) -> Verdict { deciding?.directive.verdict else :open }
