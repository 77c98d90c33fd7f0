// Shortens a block's list of pages, by showing a folder of them as one line.

import ./folders { FolderId, Tree }
import ./pages { Page }

// It takes this many pages to share a line.
const min_pages = 3

// One line of a shortened list.
pub type Entry = page(read Page) | folder(path: [u8], page_count: Int) | whole_site

pub fn Entry.text(self) -> Text {
  match self {
    :page(page) => page.listed
    :folder(path, page_count) =>
      "everything under {path.utf8_lossy()} ({page_count.with_noun("page", "pages")})"
    :whole_site => "every listed page"
  }
}

// A site's folders, and the pages that they hold.
pub type Outline {
  tree: Tree,
  holders: Map<[u8], List<FolderId>>,  // by the page's path, from the outside in
  page_counts: Map<FolderId, Int>,
}

fn count_by_folder(listed: [read Page], holders: Map<[u8], List<FolderId>>) -> Map<FolderId, Int> {
  var counts = Map<FolderId, Int>()
  for page in listed {
    for folder in holders[page.path] { counts.increment(folder) }
  }

  counts
}

pub fn Outline.new(listed: [read Page]) -> Outline {
  var tree = Tree(), holders = Map<[u8], List<FolderId>>()
  for page in listed { holders[page.path] = tree.add_folders_of(page.path) }
  page_counts = count_by_folder(listed, holders)
  Outline { tree, holders, page_counts }
}

// Returns the folder whose line stands for this page of a block, if there is one.
fn Outline.folder_to_show(self, page: Page, in_block: Map<FolderId, Int>) -> FolderId? {
  // "Everything under" would be false of a folder that has a page outside the block.
  @holders[page.path]
    .filter(folder => in_block[folder] >= min_pages and in_block[folder] == @page_counts[folder])
    .max_by(folder => (in_block[folder], @tree.paths[folder].size))
}

// The block has to be some of the site's pages, with no repeats.
pub fn shorten(block: [read Page], site: Outline) -> List<Entry> {
  if block.size == site.holders.size and block.size >= min_pages { return [:whole_site] }

  in_block = count_by_folder(block, site.holders)
  var entries = List<Entry>(), shown = Set<FolderId>()
  for page in block {
    match site.folder_to_show(page, in_block) {
      some(folder) => if shown.add(folder) {
        entries.push(:folder(site.tree.paths[folder], in_block[folder]))
      }
      none => entries.push(:page(page))
    }
  }

  entries
}
