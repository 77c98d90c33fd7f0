// The counts that the summary gives, and that set the exit code.

// A verdict is for one page and one crawler, so a page may be counted several times.
pub data Totals {
  audited_sites: Int = 0,
  unreadable: Int = 0,
  opened: Int = 0,
  closed: Int = 0,
  proposed_warnings: Int = 0,
  expected_changes: Int = 0,
  other_changes: Int = 0,
  unmet: Int = 0,
}

pub spec fn Totals.departures(self) -> Int { @other_changes + @unmet }

pub fn Totals.summary(self) -> Text {
  var summary = "{@audited_sites.with_noun("site", "sites")} audited: "
  summary.add("{(@opened + @closed).with_noun("verdict", "verdicts")} changed ")
  summary.add("({@closed.with_commas()} closed, {@opened.with_commas()} opened), ")
  summary.add("{@proposed_warnings.with_noun("warning", "warnings")} in proposed files.")
  if @unreadable > 0 {
    summary.add(" {@unreadable.with_commas()} couldn't be read.")
  }

  summary
}

pub fn Totals.expectations_summary(self) -> Text {
  var summary = "Expected changes: {@expected_changes.with_commas()}. "
  summary.add("Other changes: {@other_changes.with_commas()}. ")
  summary.add("Unmet expectations: {@unmet.with_commas()}.")
  summary
}
