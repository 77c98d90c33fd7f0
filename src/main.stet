import cli
import io
import printf
import ./audits
import ./crawlers { Crawler }
import ./expectations { Expectation, Source }
import ./search
import ./sites { Folder, Unreadable }
import ./totals { Totals }

// Shows which pages a robots.txt edit would open or close to each crawler.
// Each FOLDER is a site, with old.txt, proposed.txt and pages.txt, or a folder of such sites.
// A site may have more sites inside it.
// Exits with 0 if there's nothing to review, 1 if there is, and 2 if the audit is incomplete.
data Options {
  folders: Folders,
  chosen: List<Crawler>,  // compare verdicts for this crawler only
  // show only what departs from this file, and each site's expect.txt
  policy_files: List<cli.File>,
  is_brief: Bool,  // list a whole folder as one line, if it has three pages or more
}

type Folders = List<cli.File> where it.size > 0

Options is cli.Cli {
  folders as "FOLDER",
  chosen as "-c --crawler NAME",
  policy_files as "--expect FILE",
  is_brief as "--brief"
}

// A site that couldn't be read is never reported on.
claim before audits.audit(name, site, _, _) {
  any Folder.read_site(folder, _) returned contents { folder.name == name and contents == site }
}

fn exit_code(totals: Totals) -> u8 {
  if totals.unreadable > 0 { return 2 }
  if totals.other_changes > 0 or totals.unmet > 0 or totals.proposed_warnings > 0 { 1 } else { 0 }
}

fn report_unreadable(problem: Unreadable) -> Totals {
  claim result == Totals { unreadable: 1 }

  io.print_error("robots-audit: {printf.replace_control_chars(problem.message)}")
  Totals { unreadable: 1 }
}

spec fn has_searched(path: Path) -> Bool {
  any search.find(top) returned _ { top.path == path }
    or any search.find(top) failed _ { top.path == path }
}

spec fn has_failed_to_read() -> Bool { search.find failed _ or Folder.read_site failed _ }

spec fn has_read_a_change(chosen: [Crawler]) -> Bool {
  any Folder.read_site(_, _) returned site { audits.has_changed_verdict(site, chosen) }
}

spec fn has_read_a_departure(chosen: [Crawler]) -> Bool {
  any Folder.read_site(_, _) returned site { audits.has_departure(site, chosen) }
}

spec fn has_read_a_mistake() -> Bool {
  any Folder.read_site(_, _) returned site { audits.has_proposed_warning(site) }
}

spec fn reads_every_site(has_policy: Bool) -> Bool {
  after search.find(_) returned found {
    every folder in found {
      (has_policy and folder.is_own_expectations) or Folder.read_site(folder) called
    }
  }
}

// True if the totals, which set the exit code, stand for all that has been read.
spec fn sums_up(totals: Totals, chosen: [Crawler]) -> Bool {
  (totals.unreadable > 0) == has_failed_to_read()
    and totals.has_changes() == has_read_a_change(chosen)
    and totals.has_departures() == has_read_a_departure(chosen)
    and (totals.proposed_warnings > 0) == has_read_a_mistake()
}

fn audit_site(
  folder: Folder,
  chosen: [Crawler],
  policy: List<Expectation>?,
  is_brief: Bool,
) -> Totals {
  claim Folder.read_site(folder) called
  claim sums_up(result, chosen)
  claim if policy is none { has_read_a_departure(chosen) == has_read_a_change(chosen) }

  site = folder.read_site(policy) catch problem { return report_unreadable(problem) }
  audits.audit(folder.name, site, chosen, is_brief)
}

fn audit_folder(
  top: Folder,
  chosen: [Crawler],
  policy: List<Expectation>?,
  is_brief: Bool,
) -> Totals {
  claim has_searched(top.path)
  claim reads_every_site(has_policy: policy is not none)
  claim sums_up(result, chosen)
  claim if policy is none { has_read_a_departure(chosen) == has_read_a_change(chosen) }

  found = search.find(top) catch problem { return report_unreadable(problem) }
  has_policy = policy is not none
  var totals = Totals {}
  for done, folder in found {
    // A site that can't be read doesn't stop the next from being tried.
    invariant every earlier in found[..done] {
      earlier.is_reported_with_its_site(has_policy) or Folder.read_site(earlier) called
    }

    // No site's findings are left out of the totals.
    invariant sums_up(totals, chosen)

    if folder.is_reported_with_its_site(has_policy) { continue }
    totals.add(audit_site(folder, chosen, policy, is_brief))
  }

  totals
}

// Returns none if no file was given, which isn't the same as an empty one.
fn read_policy(files: [cli.File]) -> List<Expectation>? {
  claim if files.is_empty() { succeeds and result is none }
  claim if succeeds {
    every file in files {
      result is some(all) and any sites.read_expectations(_, path) returned parsed {
        path == file.path() and every line in parsed { all.has(line) }
      }
    }
  }

  if files.is_empty() { return none }
  var policy = List<Expectation>()
  for file in files {
    policy.append(sites.read_expectations(Source { name: file.text(), is_own: false }, file.path()))
  }

  policy
}

// Returns the exit code.
fn audit_all(options: Options) -> u8 {
  // Every folder is searched, and every site in it is read, whatever became of the others.
  claim if read_policy never failed {
    every folder in options.folders { has_searched(folder.path()) }
  }

  claim reads_every_site(has_policy: options.policy_files.size > 0)

  // Each site is held to the --expect files, so none is audited if one of those is bad.
  claim before Folder.read_site(_, given) { read_policy(options.policy_files) returned (given) }
  claim if options.policy_files.is_empty() { read_policy never failed }

  // 0 means that all was read, and that there's nothing to review.
  claim (result == 2)
    == (read_policy failed _ or has_failed_to_read() or Stdout.flush returned :failed(_))
  claim if result != 2 {
    result == if has_read_a_departure(options.chosen) or has_read_a_mistake() { 1 } else { 0 }
  }

  claim if result != 2 and options.policy_files.is_empty() {
    result == if has_read_a_change(options.chosen) or has_read_a_mistake() { 1 } else { 0 }
  }

  policy = read_policy(options.policy_files) catch problem {
    return exit_code(report_unreadable(problem))
  }

  var totals = Totals {}
  for folder in options.folders {
    invariant sums_up(totals, options.chosen)

    top = Folder { name: folder.text(), path: folder.path() }
    totals.add(audit_folder(top, options.chosen, policy, options.is_brief))
  }

  Console.print(totals.summary())
  if policy is not none { Console.print(totals.expectations_summary()) }
  if Stdout.flush() is :failed(reason) {
    return io.report(2, "robots-audit: the report is incomplete: {reason}")
  }

  exit_code(totals)
}

fn main() -> u8 {
  claim after cli.read<Options>(_, _, _, _, _) returned options {
    audit_all(options) returned (result)
  }

  options = cli.read<Options>("robots-audit") catch e { return cli.report(e) }
  audit_all(options)
}
