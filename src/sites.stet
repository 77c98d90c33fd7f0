// Finds the sites' folders and reads their files.

import io
import ./lines { Line }
import ./pages { Page }

pub table SiteFile | file_name: Str {
  old_robots       | "old.txt"
  proposed_robots  | "proposed.txt"
  page_list        | "pages.txt"
}

pub data Site { old_lines: List<Line>, proposed_lines: List<Line>, pages: List<Page> }

// `name` is the path as the report shows it.
pub data Folder { name: Text, path: Path }

pub data Unreadable { message: Text }

// A folder with all of a site's files is a site. In any other, each folder is a site unless it's
// hidden.
pub fn find(top: Folder) -> List<Folder> {
  names = io.list_names(top.path) catch e { fail Unreadable { message: "{top.name}: {e.reason}" } }
  if SiteFile.all.all(file => names.has(file.file_name)) { return [top] }

  // This is an incomplete site, or a folder of sites with a stray file, so it counts as both.
  var found = List<Folder>()
  if SiteFile.all.any(file => names.has(file.file_name)) { found.push(top) }

  for name in names {
    if name.starts_with(".") { continue }
    path: Path = "{top.path}/{name}"

    // A broken or forbidden link may have been a site, so it's kept, and reading it will say what's
    // wrong.
    stat = io.stat(path) catch _ { none }
    if stat?.kind != :file {
      found.push(Folder { name: "{top.name.trim_suffix("/")}/{name}", path })
    }
  }

  if found.is_empty() {
    fail Unreadable {
      message: "{top.name}: no sites here. A site is a folder with old.txt, proposed.txt and pages.txt",
    }
  }

  found
}

fn Folder.unreadable(self, file: SiteFile, reason: Str) -> Unreadable {
  Unreadable { message: "{@name.trim_suffix("/")}/{file.file_name}: {reason}" }
}

fn Folder.read_file(self, file: SiteFile) -> List<u8> {
  bytes = io.read("{@path}/{file.file_name}") catch e { fail @unreadable(file, "{e.reason}") }

  // Such a file would seem to have no rules, and so to leave every page open.
  if bytes.has(0) {
    fail @unreadable(file, "it's UTF-16 or binary, so save it as UTF-8")
  }

  bytes
}

pub fn Folder.read_site(self) -> Site {
  Site {
    old_lines: lines.split(@read_file(:old_robots)),
    proposed_lines: lines.split(@read_file(:proposed_robots)),
    pages: pages.parse_list(@read_file(:page_list)) catch pages.Problem(problem) {
      fail @unreadable(:page_list, "{problem}")
    },
  }
}
