// Finds the sites' folders and reads their files.

import io
import ./lines { Line }
import ./pages { Page }

pub table SiteFile | file_name: Str {
  old_robots       | "old.txt"
  proposed_robots  | "proposed.txt"
  page_list        | "pages.txt"
}

pub data Site { old_lines: List<Line>, proposed_lines: List<Line>, pages: List<Page> }

// `name` is the path as the report shows it.
pub data Folder { name: Text, path: Path }

fn Folder.child_path(self, name: Str) -> Path { "{@path}/{name}" }

pub data Unreadable { message: Text }

// True if this entry of the folder is among those found, is hidden, or was seen to be a plain file.
spec fn accounts_for(found: [Folder], top: Folder, name: Str) -> Bool {
  name.starts_with(".")
    or (any folder in found { folder.path == top.child_path(name) })
    or any io.stat(path) returned stat { path == top.child_path(name) and stat?.kind == :file }
}

spec fn has_every_site(found: [Folder], top: Folder, names: [Text]) -> Bool {
  if names.has("old.txt") and names.has("proposed.txt") and names.has("pages.txt") {
    any folder in found { folder.path == top.path }
  } else {
    every name in names { accounts_for(found, top, name) }
  }
}

// A folder with all of a site's files is a site. In any other, each folder is a site unless it's
// hidden.
pub fn find(top: Folder) -> List<Folder> {
  claim if succeeds {
    result.size > 0 and any io.list_names(listed) returned names {
      listed == top.path and has_every_site(result, top, names)
    }
  }

  names = io.list_names(top.path) catch e { fail Unreadable { message: "{top.name}: {e.reason}" } }
  if SiteFile.all.all(file => names.has(file.file_name)) { return [top] }

  // This is an incomplete site, or a folder of sites with a stray file, so it counts as both.
  var found = List<Folder>()
  if SiteFile.all.any(file => names.has(file.file_name)) { found.push(top) }

  for done, name in names {
    invariant every earlier in names[..done] { accounts_for(found, top, earlier) }

    if name.starts_with(".") { continue }
    path = top.child_path(name)

    // A broken or forbidden link may have been a site, so it's kept, and reading it will say what's
    // wrong.
    stat = io.stat(path) catch _ { none }
    if stat?.kind != :file {
      found.push(Folder { name: "{top.name.trim_suffix("/")}/{name}", path })
    }
  }

  if found.is_empty() {
    fail Unreadable {
      message: "{top.name}: no sites here. A site is a folder with old.txt, proposed.txt and pages.txt",
    }
  }

  found
}

fn Folder.unreadable(self, file: SiteFile, reason: Str) -> Unreadable {
  Unreadable { message: "{@name.trim_suffix("/")}/{file.file_name}: {reason}" }
}

fn Folder.read_file(self, file: SiteFile) -> List<u8> {
  bytes = io.read(@child_path(file.file_name)) catch e { fail @unreadable(file, "{e.reason}") }

  // Such a file would seem to have no rules, and so to leave every page open.
  if bytes.has(0) {
    fail @unreadable(file, "it's UTF-16 or binary, so save it as UTF-8")
  }

  bytes
}

pub fn Folder.read_site(self) -> Site {
  // Each part comes from its own file, so one that can't be read is never taken to be empty.
  claim if succeeds {
    any io.read(path, _) returned bytes {
      path == @child_path("old.txt") and result.old_lines == lines.split(bytes)
    }
  }

  claim if succeeds {
    any io.read(path, _) returned bytes {
      path == @child_path("proposed.txt") and result.proposed_lines == lines.split(bytes)
    }
  }

  claim if succeeds {
    any io.read(path, _) returned bytes {
      path == @child_path("pages.txt")
        and pages.parse_list(bytes) returns listed
        and result.pages == listed
    }
  }

  Site {
    old_lines: lines.split(@read_file(:old_robots)),
    proposed_lines: lines.split(@read_file(:proposed_robots)),
    pages: pages.parse_list(@read_file(:page_list)) catch pages.Problem(problem) {
      fail @unreadable(:page_list, "{problem}")
    },
  }
}
