// The counts for one crawler, one site or the whole audit, which give the summary and the exit
// code.

pub type Count = Int where it >= 0

// A verdict is for one page and one crawler, so a page may be counted several times.
pub data Totals {
  audited_sites: Count = 0,
  unreadable: Count = 0,
  opened: Count = 0,
  closed: Count = 0,
  proposed_warnings: Count = 0,
  expected_changes: Count = 0,
  other_changes: Count = 0,
  unmet: Count = 0,
}

pub fn Totals.add(edit self, more: Totals) {
  @audited_sites += more.audited_sites
  @unreadable += more.unreadable
  @opened += more.opened
  @closed += more.closed
  @proposed_warnings += more.proposed_warnings
  @expected_changes += more.expected_changes
  @other_changes += more.other_changes
  @unmet += more.unmet
}

pub fn Totals.has_changes(self) -> Bool { @opened > 0 or @closed > 0 }

pub spec fn Totals.has_departures(self) -> Bool { @other_changes > 0 or @unmet > 0 }

pub fn Totals.summary(self) -> Text {
  var summary = "{@audited_sites.with_noun("site", "sites")} audited: "
  summary.add("{(@opened + @closed).with_noun("verdict", "verdicts")} changed ")
  summary.add("({@closed.with_commas()} closed, {@opened.with_commas()} opened), ")
  summary.add("{@proposed_warnings.with_noun("warning", "warnings")} in proposed files.")
  if @unreadable > 0 {
    summary.add(" {@unreadable.with_commas()} couldn't be read.")
  }

  summary
}

pub fn Totals.expectations_summary(self) -> Text {
  var summary = "Expected changes: {@expected_changes.with_commas()}. "
  summary.add("Other changes: {@other_changes.with_commas()}. ")
  summary.add("Unmet expectations: {@unmet.with_commas()}.")
  summary
}
