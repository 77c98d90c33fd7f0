import cli
import io
import printf
import ./crawlers { Crawler }
import ./report { Totals }
import ./sites { Folder, Unreadable }

// Shows which pages a robots.txt edit would open or close to each crawler.
// Each FOLDER is a site, with old.txt, proposed.txt and pages.txt, or a folder of such sites.
// Exits with 0 if there's nothing to review, 1 if there is, and 2 if the audit is incomplete.
data Options {
  folders: Folders,
  chosen: List<Crawler>,  // compare verdicts for this crawler only
}

type Folders = List<cli.File> where it.size > 0

Options is cli.Cli { folders as "FOLDER", chosen as "-c --crawler NAME" }

fn exit_code(totals: Totals) -> u8 {
  if totals.unreadable > 0 { return 2 }
  if totals.opened > 0 or totals.closed > 0 or totals.proposed_warnings > 0 { 1 } else { 0 }
}

fn report_unreadable(problem: Unreadable, edit totals: Totals) {
  io.print_error("robots-audit: {printf.replace_control_chars(problem.message)}")
  totals.unreadable += 1
}

fn audit_folder(top: Folder, chosen: [Crawler], edit totals: Totals) {
  found = sites.find(top) catch problem { return report_unreadable(problem, edit totals) }
  for folder in found {
    site = folder.read_site() catch problem {
      report_unreadable(problem, edit totals)
      continue
    }

    report.audit(folder.name, site, chosen, edit totals)
  }
}

fn main() -> u8 {
  options = cli.read<Options>("robots-audit") catch e { return cli.report(e) }
  var totals = Totals {}
  for folder in options.folders {
    audit_folder(Folder { name: folder.text(), path: folder.path() }, options.chosen, edit totals)
  }

  Console.print(totals.summary())
  if Stdout.flush() is :failed(reason) {
    return io.report(2, "robots-audit: the report is incomplete: {reason}")
  }

  exit_code(totals)
}
