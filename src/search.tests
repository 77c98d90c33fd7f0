import system { FakeDisk }

with Fs, Disk, FileInfo, FileControl = FakeDisk.new()

// What a generated folder holds, apart from other folders.
type Holding = nothing | only(SiteFile) | all_but(SiteFile) | whole_site

fn Holding.has(self, file: SiteFile) -> Bool {
  match self {
    :nothing => false
    :only(kept) => file == kept
    :all_but(missing) => file != missing
    :whole_site => true
  }
}

// In the order of the report. Sorting whole paths would put top/a-z before top/a/a.
const tree_paths: List<Text> = [
  "top", "top/.old", "top/.old/a", "top/a", "top/a/.old", "top/a/a", "top/a/a/a", "top/a/a/a/a",
  "top/a/b", "top/a-z", "top/a-z/a", "top/b",
]

data Tree { holdings: [Holding; 12] }

fn Tree.at(self, path: Str) -> Holding {
  @holdings[tree_paths.find(path) else panic("the path is in the tree")]
}

fn write_folder(path: Str, holding: Holding) {
  folder = system.any_path(path)
  io.make_folders(folder, durable: false)
  for file in SiteFile.all {
    if holding.has(file) { io.save("{folder}/{file.file_name}", "/", durable: false) }
  }
}

fn Tree.write(self) {
  for path in tree_paths { write_folder(path, @at(path)) }
}

// Each folder that's reported for top, and whether it can be audited.
fn reported() -> List<(Text, Bool)> {
  find(Folder { name: "top", path: "top" }).map(folder => {
    _ = folder.read_site() catch _ { return (folder.name, false) }
    (folder.name, true)
  })
}

fn Tree.should_report(self, path: Str) -> Bool {
  if path.contains("/.") { return false }
  if @at(path) is :nothing { return path.count("/") == 1 and @at("top") is :nothing }
  tree_paths[1..].all(above => not path.starts_with("{above}/") or @at(above) is not :nothing)
}

test "a folder is one site, or holds several" {
  write_folder("all/a", :whole_site)
  write_folder("all/b", :only(:old_robots))
  write_folder("all/.git", :nothing)
  io.save("all/.git/HEAD", "main")
  io.save("all/notes", "to do")
  expect find(Folder { name: "all/a", path: "all/a" }).map(folder => folder.name) == ["all/a"]
  expect find(Folder { name: "all/", path: "all/" }).map(folder => folder.name)
    == ["all/a", "all/b"]
  expect find(Folder { name: "all/.git", path: "all/.git" }) fails Unreadable { .. }
}

test "a site is reported, in order, unless the way to it is hidden or has no site" (tree: Tree) {
  tree.write()
  expect reported() == tree_paths
    .filter(path => tree.should_report(path))
    .map(path => (path, tree.at(path) is :whole_site))
}

test "putting a site's files into a folder hides no site" (tree: Tree, picks: [u8; 3]) {
  tree.write()
  for path in picks.map(pick => tree_paths[pick % tree_paths.size]) + ["top"] {
    audited = reported().filter(((_, is_audited)) => is_audited)
    write_folder(path, :whole_site)
    expect Set.of(reported()).has_all(Set.of(audited))
  }
}

test "a folder that can't be listed, or a link that can't be followed, is unreadable" {
  for path in ["top/a", "top/a/z"] { write_folder(path, :whole_site) }
  path = each("top/odd", "top/a/odd")
  match each(none, some("gone"), some("odd"), some(".."), some("/tmp")) {
    some(target) => file_details.make_symlink(system.any_path(target), system.any_path(path))
    none => {
      write_folder(path, :whole_site)
      file_details.chmod(system.any_path(path), 0o100)
    }
  }

  expect Set.of(reported()) == Set.of([("top/a", true), ("top/a/z", true), (path, false)])
}

test "a site's own broken file is reported once, and its other files not at all" {
  write_folder("top", :all_but(:old_robots))
  file_details.make_symlink("gone", "top/old.txt")
  file_details.make_symlink("pages.txt", "top/urls")
  file_details.make_pipe("top/pipe", 0o600)
  expect reported() == [("top", false)]
}

test "a link to a site is searched, unless it leads to the site that it's in" {
  for path in ["top", "top/c", "top/c/shop"] { write_folder(path, :whole_site) }
  file_details.make_symlink("c", "top/a")
  file_details.make_symlink("c", "top/b")
  file_details.make_symlink(".", "top/c/itself")
  expect reported().map(((name, _)) => name)
    == ["top", "top/a", "top/a/shop", "top/b", "top/b/shop", "top/c", "top/c/shop"]
}

test "a broken link named expect.txt is reported once, as its site's fault if that reads it" {
  write_folder("top", :whole_site)
  write_folder("all", :nothing)
  io.save("all/notes", "to do")
  target = each("gone", "expect.txt", "../all/notes")
  file_details.make_symlink(system.any_path(target), "top/expect.txt")
  expect reported() == [("top", true), ("top/expect.txt", false)]

  found = find(Folder { name: "top", path: "top" })
    .filter(folder => not folder.is_reported_with_its_site(has_policy: true))
  expect found.map(folder => folder.name) == ["top"]
  expect found[0].read_site(policy: []) fails Unreadable { .. }
}
