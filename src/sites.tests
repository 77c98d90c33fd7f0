import system { FakeDisk }

fn disk_with_sites() -> FakeDisk {
  var disk = FakeDisk.new()
  for path in ["all/b/old.txt", "all/a/old.txt", "all/a/proposed.txt"] {
    disk.files[path] = copy "User-agent: *".bytes
  }

  disk.files["all/a/pages.txt"] = copy "/\n/about".bytes
  disk
}

with Fs, Disk, FileInfo, FileControl = disk_with_sites()

fn site_a() -> Folder { Folder { name: "all/a", path: "all/a" } }

test "a site needs all three files" {
  expect site_a().read_site().pages.size == 2
  expect Folder { name: "all/b", path: "all/b" }.read_site() fails Unreadable {
    message: "all/b/proposed.txt: no such file or folder",
  }
}

test "a file in UTF-16 is refused" {
  io.save("all/a/old.txt", [0xff, 0xfe, 'U', 0])
  expect site_a().read_site() fails Unreadable {
    message: "all/a/old.txt: it's UTF-16 or binary, so save it as UTF-8",
  }
}

test "a bad page is named by its file and line" {
  io.save("all/a/pages.txt", "/\nabout")
  expect site_a().read_site() fails Unreadable {
    message: "all/a/pages.txt: line 2: expected one /path or http(s) URL, in UTF-8",
  }
}
