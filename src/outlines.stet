// Shortens a block's list of pages, by showing a folder of them as one line.

import ./pages { Page }

// It takes this many pages to share a line.
const min_pages = 3

// One line of a shortened list.
pub type Entry = page(read Page) | folder(path: [u8], page_count: Int) | whole_site

pub fn Entry.text(self) -> Text {
  match self {
    :page(page) => page.listed
    :folder(path, page_count) =>
      "everything under {path.utf8_lossy()} ({page_count.with_noun("page", "pages")})"
    :whole_site => "every listed page"
  }
}

// The folders that hold the page with this path, from the outside in.
fn folders_of(path: [u8]) -> List<[u8]> {
  var folders = List<[u8]>()
  for at, byte in path {
    if byte == '?' { break }
    if byte == '/' and at > 0 { folders.push(path[..at + 1]) }
  }

  folders
}

// How many pages there are, in all and under each folder.
pub type Outline { page_count: Size, by_folder: Map<[u8], Int> }

pub fn Outline.new(listed: [read Page]) -> Outline {
  var by_folder = Map<[u8], Int>()
  for page in listed {
    for folder in folders_of(page.path) { by_folder.increment(folder) }
  }

  Outline { page_count: listed.size, by_folder }
}

fn Outline.count_under(self, folder: [u8]) -> Int { @by_folder.get(folder) else 0 }

// Returns the folder whose line stands for this page of the block, if there is one.
fn folder_to_show(path: [u8], block: Outline, site: Outline) -> [u8]? {
  from path

  // "Everything under" would be false of a folder that has a page outside the block.
  folders_of(path)
    .filter(folder => min_pages <= site.count_under(folder) <= block.count_under(folder))
    .max_by(folder => (site.count_under(folder), folder.size))
}

// The block has to be some of the site's pages, with no repeats.
pub fn shorten(block: [read Page], site: Outline) -> List<Entry> {
  if block.size == site.page_count and block.size >= min_pages { return [:whole_site] }

  outline = Outline(block)
  var entries = List<Entry>(), shown = Set<[u8]>()
  for page in block {
    match folder_to_show(page.path, outline, site) {
      some(folder) => if shown.add(folder) {
        entries.push(:folder(folder, site.count_under(folder)))
      }
      none => entries.push(:page(page))
    }
  }

  entries
}
