// The lemmas behind the claims in comparisons.stet.
part of comparisons

proof fn Effect.changes_add_up(self, listed: [Page], found: [Change], unexpected: [Change]) {
  require every change in found { change.page_index < listed.size }
  require found.map(change => listed[change.page_index]) == listed.filter(page => @flips(page))
  require unexpected == found.filter(change => not @meets(listed[change.page_index]))
  claim unexpected.size == listed.count(page => @flips(page) and not @meets(page))
  claim found.size - unexpected.size == listed.count(page => @flips(page) and @meets(page))

  changed_pages = found.map(change => listed[change.page_index])
  prove unexpected.size == changed_pages.count(page => not @meets(page))
}
