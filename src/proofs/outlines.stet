// The lemmas behind the claims in outlines.stet.
part of outlines

proof fn count_of_subset<T: Exact>(items: [T], is_inner: fn(T) -> Bool, is_outer: fn(T) -> Bool) {
  require every item in items {
    if is_inner(item) { is_outer(item) }
  }

  claim items.count(is_inner) <= items.count(is_outer)
  claim if items.count(is_inner) == items.count(is_outer) {
    every item in items { is_inner(item) == is_outer(item) }
  }

  if items.size > 0 { count_of_subset(items[..items.size - 1], is_inner, is_outer) }
}

spec fn is_holder(holders: Map<[u8], List<FolderId>>, id: FolderId, page: Page) -> Bool {
  holders.get(page.path) is some(ids) and ids.has(id)
}

spec fn Outline.can_show(self, folder: FolderId, in_block: Map<FolderId, Int>) -> Bool {
  (in_block.get(folder) else 0) >= 3 and in_block.get(folder) == @page_counts.get(folder)
}

// True if the folder is the best of those that could be shown for this page.
spec fn Outline.is_best(self, folder: FolderId, page: Page, in_block: Map<FolderId, Int>) -> Bool {
  is_holder(@holders, folder, page)
    and @can_show(folder, in_block)
    and every other in @holders[page.path] {
      if @can_show(other, in_block) {
        in_block[other] < in_block[folder]
          or (in_block[other] == in_block[folder]
            and @tree.paths[other].size <= @tree.paths[folder].size)
      }
    }
}

spec fn Outline.has_counted(self, block: [read Page], in_block: Map<FolderId, Int>) -> Bool {
  (every page in block { @holders.has(page.path) }) and every id in 0..@tree.paths.size {
    (in_block.get(id) else 0) == block.count(page => holds(@tree.paths[id], page.path))
  }
}

// If one folder is inside another, they can't each be the best for some page.
proof fn Outline.best_are_not_nested(
  self,
  block: [read Page],
  in_block: Map<FolderId, Int>,
  outer: FolderId,
  outer_page: Page,
  inner: FolderId,
  inner_page: Page,
  path: [u8],
) {
  require @has_counted(block, in_block), any page in block { page == outer_page }
  require @is_best(outer, outer_page, in_block), @is_best(inner, inner_page, in_block)
  require outer < @tree.paths.size, inner < @tree.paths.size
  require holds(@tree.paths[outer], path), holds(@tree.paths[inner], path)
  claim if @tree.paths[outer].size <= @tree.paths[inner].size { outer == inner }

  outer_path = @tree.paths[outer]
  inner_path = @tree.paths[inner]
  if outer_path.size <= inner_path.size {
    count_of_subset(
      block,
      page => holds(inner_path, page.path),
      page => holds(outer_path, page.path),
    )
    @tree.holders_are_exact(@holders[inner_page.path], inner_page.path, outer)
    @tree.holders_are_exact(@holders[outer_page.path], outer_page.path, inner)
    prove holds(outer_path, inner_page.path)
    prove in_block[outer] == block.count(page => holds(outer_path, page.path))
    prove in_block[inner] == block.count(page => holds(inner_path, page.path))

    // The inner one can only have won by a tie, and then it's on offer for the outer one's page
    // too.
    prove in_block[outer] == in_block[inner]
  }
}

// True if no folder's line could stand for this page.
spec fn Outline.is_alone(self, page: Page, in_block: Map<FolderId, Int>) -> Bool {
  every id, folder in @tree.paths { not (holds(folder, page.path) and @can_show(id, in_block)) }
}

spec fn Outline.is_under(self, shown: Set<FolderId>, page: Page) -> Bool {
  any id, folder in @tree.paths { shown.has(id) and holds(folder, page.path) }
}

spec fn Outline.is_chosen(
  self,
  folder: FolderId,
  block: [read Page],
  in_block: Map<FolderId, Int>,
) -> Bool {
  folder < @tree.paths.size and any page in block { @is_best(folder, page, in_block) }
}

// Two folders that are shown have no page in common.
proof fn Outline.chosen_are_apart(
  self,
  block: [read Page],
  in_block: Map<FolderId, Int>,
  a: FolderId,
  b: FolderId,
  path: [u8],
) {
  require @has_counted(block, in_block)
  claim if @is_chosen(a, block, in_block)
      and @is_chosen(b, block, in_block)
      and holds(@tree.paths[a], path)
      and holds(@tree.paths[b], path) {
    a == b
  }

  if @is_chosen(a, block, in_block)
      and @is_chosen(b, block, in_block)
      and holds(@tree.paths[a], path)
      and holds(@tree.paths[b], path) {
    a_page = block.first_where(page => @is_best(a, page, in_block)) else return
    b_page = block.first_where(page => @is_best(b, page, in_block)) else return
    @best_are_not_nested(block, in_block, a, a_page, b, b_page, path)
    @best_are_not_nested(block, in_block, b, b_page, a, a_page, path)
  }
}

proof fn count_of_union<T: Exact>(
  items: [T],
  is_a: fn(T) -> Bool,
  is_b: fn(T) -> Bool,
  is_either: fn(T) -> Bool,
) {
  require every item in items { Int(is_either(item)) == Int(is_a(item)) + Int(is_b(item)) }
  claim items.count(is_either) == items.count(is_a) + items.count(is_b)

  if items.size > 0 {
    count_of_union(items[..items.size - 1], is_a, is_b, is_either)
  }
}

// A folder's line counts none of the pages that the earlier ones did.
proof fn Outline.line_adds_its_pages(
  self,
  block: [read Page],
  in_block: Map<FolderId, Int>,
  earlier: Set<FolderId>,
  shown: Set<FolderId>,
  folder: FolderId,
) {
  require @has_counted(block, in_block), not earlier.has(folder)
  require every id: FolderId { shown.has(id) == (earlier.has(id) or id == folder) }
  require every id in shown { @is_chosen(id, block, in_block) }
  claim block.count(page => @is_under(shown, page))
    == block.count(page => @is_under(earlier, page)) + (in_block.get(folder) else 0)

  prove shown.has(folder)

  path = @tree.paths[folder]
  prove every page in block {
    every id in 0..@tree.paths.size {
      not (earlier.has(id) and holds(@tree.paths[id], page.path) and holds(path, page.path))
    }
  } by {
    @chosen_are_apart(block, in_block, id, folder, page.path)
  }

  count_of_union(
    block,
    page => @is_under(earlier, page),
    page => holds(path, page.path),
    page => @is_under(shown, page),
  )
}
