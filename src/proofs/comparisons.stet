// The lemmas behind the claims in comparisons.stet.
part of comparisons

proof fn count_of_filter(listed: [Page], is_kept: fn(Page) -> Bool, is_counted: fn(Page) -> Bool) {
  claim listed.filter(is_kept).count(is_counted)
    == listed.count(page => is_kept(page) and is_counted(page))

  if listed.size > 0 {
    count_of_filter(listed[..listed.size - 1], is_kept, is_counted)
  }
}

proof fn Effect.changes_add_up(self, listed: [Page], found: [Change], unexpected: [Change]) {
  require every change in found { change.page_index < listed.size }
  require found.map(change => listed[change.page_index]) == listed.filter(page => @flips(page))
  require unexpected == found.filter(change => not @meets(listed[change.page_index]))
  claim unexpected.size == listed.count(page => @flips(page) and not @meets(page))
  claim found.size - unexpected.size == listed.count(page => @flips(page) and @meets(page))

  changed_pages = found.map(change => listed[change.page_index])
  count_of_filter(listed, page => @flips(page), page => @meets(page))
  count_of_filter(listed, page => @flips(page), page => not @meets(page))
  prove unexpected.size == changed_pages.count(page => not @meets(page))
  prove found.size - unexpected.size == changed_pages.count(page => @meets(page))
}
