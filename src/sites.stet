// Reads a site's files.

import file_details
import io
import ./expectations { Expectation, Source }
import ./lines { Line }
import ./pages { Page }

pub table SiteFile | file_name: Str {
  old_robots       | "old.txt"
  proposed_robots  | "proposed.txt"
  page_list        | "pages.txt"
}

// This one is optional, and doesn't make a folder a site.
pub const own_expectations_file = "expect.txt"

pub data Site {
  old_lines: List<Line>,
  proposed_lines: List<Line>,
  pages: List<Page>,
  expectations: List<Expectation>,  // those that all the sites share, and then its own
}

pub data Unreadable { message: Text }

// Takes the path of a file or a folder, as the report shows it.
pub fn Unreadable.new(name: Str, reason: Str) -> Unreadable {
  Unreadable { message: "{name}: {reason}" }
}

pub data Folder {
  name: Text,  // the path as the report shows it
  path: Path,
  search_error: io.Error? = none,     // why it couldn't be searched for sites
  is_own_expectations: Bool = false,  // it's a site's expect.txt, and couldn't be reached
}

// A link that can't be followed may hide a site, so it has to count as unreadable, but only once.
// If it's a site's expect.txt and there's a policy, reading that site already fails on it.
pub fn Folder.is_reported_with_its_site(self, has_policy: Bool) -> Bool {
  has_policy and @is_own_expectations
}

pub fn child_path(folder: Path, name: Str) -> Path { "{folder}/{name}" }

pub fn Folder.child(self, name: Str) -> Folder {
  Folder { name: "{@name.trim_suffix("/")}/{name}", path: child_path(@path, name) }
}

fn read_file(name: Str, path: Path) -> List<u8> {
  bytes = io.read(path) catch e { fail Unreadable(name, "{e.reason}") }

  // Such a file would seem to have no rules, and so to leave every page open.
  if bytes.has(0) {
    fail Unreadable(name, "it's UTF-16 or binary, so save it as UTF-8")
  }

  bytes
}

fn Folder.read_file(self, file: SiteFile) -> List<u8> {
  entry = @child(file.file_name)
  read_file(entry.name, entry.path)
}

pub fn read_expectations(source: Source, path: Path) -> List<Expectation> {
  claim if succeeds {
    any io.read(opened, _) returned contents {
      opened == path
        and expectations.parse_list(contents, source) returns parsed
        and result == parsed
    }
  }

  bytes = read_file(source.name, path)
  expectations.parse_list(bytes, source) catch bad_line {
    fail Unreadable(source.name, bad_line.message())
  }
}

fn Folder.read_own_expectations(self) -> List<Expectation> {
  // A file that's there is never passed over.
  spec own_path = child_path(@path, "expect.txt")
  claim if succeeds {
    (result.is_empty() and file_details.metadata(own_path, false) returned none)
      or any read_expectations(source, path) returned own {
        source.is_own and path == own_path and result == own
      }
  }

  entry = @child(own_expectations_file)

  // Following a broken link would make it seem that the site has no such file.
  seen = file_details.metadata(entry.path, follow: false) catch e {
    fail Unreadable(entry.name, "{e.reason}")
  }

  if seen is none { return [] }
  read_expectations(Source { name: entry.name, is_own: true }, entry.path)
}

// The policy is what the --expect files hold. If there's none, the site's own file isn't read.
pub fn Folder.read_site(self, policy: List<Expectation>? = none) -> Site {
  claim if @search_error is not none { fails }

  // Each part comes from its own file, so one that can't be read is never taken to be empty.
  claim if succeeds {
    any io.read(path, _) returned bytes {
      path == child_path(@path, "old.txt") and result.old_lines == lines.split(bytes)
    }
  }

  claim if succeeds {
    any io.read(path, _) returned bytes {
      path == child_path(@path, "proposed.txt") and result.proposed_lines == lines.split(bytes)
    }
  }

  claim if succeeds {
    any io.read(path, _) returned bytes {
      path == child_path(@path, "pages.txt")
        and pages.parse_list(bytes) returns listed
        and result.pages == listed
    }
  }

  claim if policy is none { Folder.read_own_expectations never called }
  claim if succeeds and policy is none { result.expectations.is_empty() }
  claim if succeeds and policy is some(common) {
    any Folder.read_own_expectations(folder) returned own {
      folder.path == @path and result.expectations == common + own
    }
  }

  if @search_error is some(error) { fail Unreadable(@name, "{error.reason}") }
  Site {
    old_lines: lines.split(@read_file(:old_robots)),
    proposed_lines: lines.split(@read_file(:proposed_robots)),
    pages: pages.parse_list(@read_file(:page_list)) catch pages.Problem(problem) {
      fail Unreadable(@child(SiteFile.page_list.file_name).name, "{problem}")
    },
    expectations: if policy is some(common) { common + @read_own_expectations() } else { [] },
  }
}
