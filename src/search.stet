// Searches a folder for sites.

import file_details
import io
import ./sites { Folder, SiteFile, Unreadable, child_path, own_expectations_file }

fn is_site_file(name: Str) -> Bool { SiteFile.all.any(file => file.file_name == name) }

spec fn is_site(names: [Text]) -> Bool {
  names.has("old.txt") or names.has("proposed.txt") or names.has("pages.txt")
}

spec fn is_found(found: [Folder], path: Path) -> Bool {
  any folder in found { folder.path == path and not folder.is_own_expectations }
}

spec fn is_found_unsearchable(found: [Folder], path: Path) -> Bool {
  any folder in found {
    folder.path == path and not folder.is_own_expectations and folder.search_error is not none
  }
}

spec fn was_plain_file(entry: Path) -> Bool {
  any io.stat(path) returned stat { path == entry and stat?.kind == :file }
}

spec fn was_unreachable(entry: Path) -> Bool {
  io.stat(entry) returned none or io.stat(entry) failed _
}

spec fn was_link(entry: Path) -> Bool {
  any file_details.metadata(path, _) returned seen { path == entry and seen?.kind == :link }
}

// True if the entry was seen to be no folder, one with no site's file, or the site that it's in.
spec fn was_no_other_site(entry: Path, site: Path) -> Bool {
  (any io.stat(path) returned some(stat) { path == entry and stat.kind != :folder })
    or (any io.list_names(path) returned names { path == entry and not is_site(names) })
    or any io.is_same_file(path, other) returned true { path == entry and other == site }
}

// True if each of the folder's entries is among those found, or may be left out.
spec fn has_every_site(found: [Folder], outer: Path, names: [Text]) -> Bool {
  every name in names { accounts_for(found, outer, name, is_site(names)) }
}

spec fn accounts_for(found: [Folder], outer: Path, name: Str, is_in_site: Bool) -> Bool {
  entry = child_path(outer, name)
  name.starts_with(".")
    or is_found(found, entry)
    or was_plain_file(entry)
    or (is_site([name]) and was_unreachable(entry))
    or (is_in_site
      and name == "expect.txt"
      and was_unreachable(entry)
      and any folder in found { folder.path == entry })
    or (is_in_site and was_no_other_site(entry, outer))
}

// True if each site that was listed, at any depth, was found, and was searched unless it's a link.
spec fn has_every_listed_site(found: [Folder]) -> Bool {
  after io.list_names(path) returned names {
    if is_site(names) and not is_found_unsearchable(found, path) {
      is_found(found, path) and (was_link(path) or has_every_site(found, path, names))
    }
  }
}

spec fn has_every_unlisted_folder(found: [Folder]) -> Bool {
  every io.list_names(path) failed _ { is_found_unsearchable(found, path) }
}

// Identifies a link, and the folder that it leads to, by whichever path they're reached.
data Link { inode: Int, target_device: Int, target_inode: Int }

// Fails if the entry can't be reached, as when it's a broken link.
fn follow(entry: Folder) -> io.Stat { io.stat(entry.path) else fail io.error(entry.path, :missing) }

// Returns the entry if it's a site, and then the sites inside it.
fn sites_at(
  entry: Folder,
  outer: Folder,
  is_in_site: Bool,
  edit followed: Set<Link>,
) -> List<Folder> {
  target = follow(entry)
  if target.kind is :file or (is_in_site and target.kind is not :folder) { return [] }
  if is_in_site and io.is_same_file(entry.path, outer.path) { return [] }

  // In a folder of sites, this is a site with all its files missing. It still isn't searched, or
  // making the outer folder a site would hide what was found in it.
  names = io.list_names(entry.path)
  if not names.any(name => is_site_file(name)) {
    return if is_in_site { [] } else { [entry] }
  }

  // Links behind links multiply the paths to a folder, so the search goes behind each just once.
  if file_details.metadata(entry.path, follow: false) is some(link) and link.kind is :link {
    is_new = followed.add(Link {
      inode: link.inode,
      target_device: target.device,
      target_inode: target.inode,
    })

    if not is_new { return [entry] }
  }

  [entry] + sites_in(entry, names, edit followed)
}

fn sites_in(outer: Folder, names: [Text], edit followed: Set<Link>) -> List<Folder> {
  claim has_every_site(result, outer.path, names)
  claim has_every_listed_site(result), has_every_unlisted_folder(result)

  is_in_site = names.any(name => is_site_file(name))
  var found = List<Folder>()
  for done, name in names {
    invariant every earlier in names[..done] {
      accounts_for(found, outer.path, earlier, is_in_site)
    }

    invariant has_every_listed_site(found), has_every_unlisted_folder(found)

    if name.starts_with(".") { continue }
    entry = outer.child(name)

    // What's wrong with one of a site's three files is reported when the site is read.
    if is_site_file(name) and (io.stat(entry.path) catch _ { none })?.kind != :folder { continue }
    if is_in_site and name == own_expectations_file {
      _ = follow(entry) catch e {
        found.push(Folder { ..entry, search_error: e, is_own_expectations: true })
        continue
      }
    }

    inner = sites_at(entry, outer, is_in_site, edit followed) catch e {
      [Folder { ..entry, search_error: e }]
    }

    found.append(inner)
  }

  found
}

// Returns each site ahead of those inside it. What can't be searched may have been a site, so it's
// kept, and reading it will say what's wrong.
pub fn find(top: Folder) -> List<Folder> {
  require not top.is_own_expectations
  claim if succeeds {
    result.size > 0 and any io.list_names(listed) returned names {
      listed == top.path and has_every_site(result, top.path, names)
    }
  }

  claim if succeeds {
    has_every_listed_site(result) and has_every_unlisted_folder(result)
  }

  names = io.list_names(top.path) catch e { fail Unreadable(top.name, "{e.reason}") }
  var found = List<Folder>(), followed = Set<Link>()
  if names.any(name => is_site_file(name)) { found.push(top) }
  found.append(sites_in(top, names, edit followed))
  if found.is_empty() {
    fail Unreadable(
      top.name,
      "no sites here. A site is a folder with old.txt, proposed.txt and pages.txt",
    )
  }

  found
}
