// Shortens a block's list of pages, by showing a folder of them as one line.

part proofs/outlines

import ./folders { FolderId, Tree, holds }
import ./pages { Page }

// It takes this many pages to share a line.
const min_pages = 3

// One line of a shortened list.
pub type Entry = page(read Page) | folder(path: [u8], page_count: Int) | whole_site

pub fn Entry.text(self) -> Text {
  match self {
    :page(page) => page.listed
    :folder(path, page_count) =>
      "everything under {path.utf8_lossy()} ({page_count.with_noun("page", "pages")})"
    :whole_site => "every listed page"
  }
}

spec fn Entry.stands_for(self, page: Page) -> Bool {
  match self {
    :page(shown) => shown == page
    :folder(path, _) => holds(path, page.path)
    :whole_site => true
  }
}

// The number of pages that a reader would count for this line.
spec fn Entry.page_count(self, site: [Page]) -> Int {
  match self {
    :page(_) => 1
    :folder(_, page_count) => page_count
    :whole_site => site.size
  }
}

// True if the line may be shown in this block.
spec fn Entry.fits(self, block: [read Page], site: [Page]) -> Bool {
  match self {
    :page(shown) => any page in block { page == shown }
    :folder(path, page_count) => page_count >= 3
      and page_count == block.count(page => holds(path, page.path))
      and page_count == site.count(page => holds(path, page.path))
    :whole_site => block.size >= 3 and block.size == site.size
  }
}

// No line tells a client of a page that isn't in its block.
pub proof fn overstates_nothing(entry: Entry, block: [read Page], site: [Page]) {
  require block.all_distinct(page => page.path), every page in block { site.has(page) }
  require entry.fits(block, site)
  claim every page in site {
    if entry.stands_for(page) {
      any other in block { other == page }
    }
  }

  pigeonhole(block, page => Page { ..page }, site)
  if entry is :folder(path, _) {
    pigeonhole(
      block.filter(page => holds(path, page.path)),
      page => Page { ..page },
      site.filter(page => holds(path, page.path)),
    )
  }
}

// A site's folders, and the pages that they hold.
pub type Outline {
  listed: [Page],
  tree: Tree,
  holders: Map<[u8], List<FolderId>>,  // by the page's path, from the outside in
  page_counts: Map<FolderId, Int>,
}
  claim every page in @listed { @holders.has(page.path) }
  claim every path, ids in @holders { @tree.are_holders(ids, path) }
  claim every id, folder in @tree.paths {
    (@page_counts.get(id) else 0) == @listed.count(page => holds(folder, page.path))
  }

fn count_by_folder(listed: [read Page], holders: Map<[u8], List<FolderId>>) -> Map<FolderId, Int> {
  proved require every _, ids in holders {
    every a in 0..ids.size {
      every b in 0..a { ids[a] != ids[b] }
    }
  }

  claim every page in listed { holders.has(page.path) }
  claim every id: FolderId {
    (result.get(id) else 0) == listed.count(page => is_holder(holders, id, page))
  }

  var counts = Map<FolderId, Int>()
  for done, page in listed {
    invariant every id: FolderId {
      (counts.get(id) else 0) == listed[..done].count(earlier => is_holder(holders, id, earlier))
    }

    spec before = counts
    for at, folder in holders[page.path] {
      invariant every id: FolderId {
        (counts.get(id) else 0) == (before.get(id) else 0) + Int(holders[page.path][..at].has(id))
      }

      counts.increment(folder)
    }
  }

  counts
}

pub fn Outline.new(listed: [Page]) -> Outline {
  claim result.listed == listed

  var tree = Tree(), holders = Map<[u8], List<FolderId>>()
  for done, page in listed {
    invariant every earlier in listed[..done] { holders.has(earlier.path) }
    invariant every path, ids in holders { tree.are_holders(ids, path) }

    holders[page.path] = tree.add_folders_of(page.path)
  }

  page_counts = count_by_folder(listed.map(page => page), holders)
  prove every id in 0..tree.paths.size {
    every page in listed {
      is_holder(holders, id, page) == holds(tree.paths[id], page.path)
    }
  } by {
    tree.holders_are_exact(holders[page.path], page.path, id)
  }

  Outline { listed, tree, holders, page_counts }
}

// Returns the folder whose line stands for this page of a block, if there is one.
fn Outline.folder_to_show(self, page: Page, in_block: Map<FolderId, Int>) -> FolderId? {
  claim (result is none) == @is_alone(page, in_block)
  claim if result is some(folder) { @is_best(folder, page, in_block) }

  ids = @holders[page.path]
  prove every id in 0..@tree.paths.size { ids.has(id) == holds(@tree.paths[id], page.path) } by {
    @tree.holders_are_exact(ids, page.path, id)
  }

  // "Everything under" would be false of a folder that has a page outside the block.
  ids
    .filter(folder => in_block[folder] >= min_pages and in_block[folder] == @page_counts[folder])
    .max_by(folder => (in_block[folder], @tree.paths[folder].size))
}

pub fn shorten(block: [read Page], site: Outline) -> List<Entry> {
  // The lines add up to the block's heading, and leave no page out.
  claim result.sum(entry => entry.page_count(site.listed)) == block.size
  claim every page in block {
    any entry in result { entry.stands_for(page) }
  }

  claim every entry in result { entry.fits(block, site.listed) }

  if block.size == site.listed.size and block.size >= min_pages { return [:whole_site] }

  in_block = count_by_folder(block, site.holders)
  prove every id in 0..site.tree.paths.size {
    every page in block {
      is_holder(site.holders, id, page) == holds(site.tree.paths[id], page.path)
    }
  } by {
    site.tree.holders_are_exact(site.holders[page.path], page.path, id)
  }

  prove every id in 0..site.tree.paths.size {
    (in_block.get(id) else 0) == block.count(page => holds(site.tree.paths[id], page.path))
  }

  var entries = List<Entry>(), shown = Set<FolderId>()
  for done, page in block {
    invariant every id in shown { site.is_chosen(id, block, in_block) }
    invariant every id in shown {
      any entry in entries { entry is :folder(path, _) and path == site.tree.paths[id] }
    }

    invariant every earlier in block[..done] {
      if site.is_alone(earlier, in_block) {
        any entry in entries { entry.stands_for(earlier) }
      } else {
        site.is_under(shown, earlier)
      }
    }

    invariant entries.sum(entry => entry.page_count(site.listed))
      == block[..done].count(other => site.is_alone(other, in_block))
        + block.count(other => site.is_under(shown, other))

    spec shown_before = shown
    match site.folder_to_show(page, in_block) {
      some(folder) => if shown.add(folder) {
        proof site.line_adds_its_pages(block, in_block, shown_before, shown, folder)
        entries.push(:folder(site.tree.paths[folder], in_block[folder]))
      }
      none => entries.push(:page(page))
    }
  }

  proof count_of_union(
    block,
    page => site.is_alone(page, in_block),
    page => site.is_under(shown, page),
    _ => true,
  )
  entries
}
