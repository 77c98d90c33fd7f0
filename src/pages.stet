// A site's page list, which has a path or a whole URL on each line.

import url
import ./escapes
import ./lines

pub data Page {
  listed: Text,    // as the list has it
  path: List<u8>,  // the normalized path and query, which rules are matched against
}

pub type Problem = not_a_page(line_number: Int) | no_pages

pub Problem is Shown {
  fn text(self) -> LogLine {
    match self {
      :not_a_page(line_number) => "line {line_number}: expected one /path or http(s) URL, in UTF-8"
      :no_pages => "it lists no pages"
    }
  }
}

// A host may come with a user's name and password, and a port.
fn is_host(text: Str) -> Bool {
  host = text.cut_last('@').1 else text
  host.size > 0
    and host.bytes.all(
      byte => byte >= 128 or byte.is_letter() or byte.is_digit() or "-._%:[]".bytes.has(byte)
    )
}

// What follows a URL's host. `url.parse` would refuse the spaces, accents and stray % of real
// lists.
fn after_host(address: Str) -> Str? {
  (scheme, some(rest)) = address.cut_text("://") else return none
  host_size = rest.find_in(ascii_set("/?")) else rest.size
  if not is_host(rest[..host_size]) or scheme.lower_ascii() is not "http" | "https" { return none }
  rest[host_size..]
}

// Works out what a crawler would ask the server for. What follows a # needn't be UTF-8.
pub fn Page.parse(listed: [u8]) -> Page? {
  address = try listed.cut('#').0.trim_end().utf8()
  if address.bytes.any(byte => byte < ' ') { return none }
  (path, query) =
    (if address.starts_with("/") { address } else { try after_host(address) }).cut('?')

  var request = if path.is_empty() { "/" } else { url.remove_dot_segments(path) }
  if query is some(text) { request.add("?{text}") }
  Page { listed: listed.utf8_lossy(), path: escapes.normalize(request) }
}

// True if the line's page is among those kept, or it has none that a rule could apply to.
spec fn accounts_for(kept: [Page], line: lines.Line) -> Bool {
  if line.content().is_empty() { return true }
  page = Page.parse(line.bytes) else return false
  page.path == "/robots.txt" or any other in kept { other.path == page.path }
}

// Keeps only the first spelling of a page that's listed twice.
pub fn parse_list(file: [u8]) -> List<Page> {
  // No page is dropped, since its changes would go unreported.
  claim if succeeds {
    result.size > 0 and every line in lines.split(file) { accounts_for(result, line) }
  }

  var pages = List<Page>(), seen = Set<List<u8>>()
  for done, line in lines.split(file) {
    invariant every path in seen {
      any page in pages { page.path == path }
    }

    invariant every earlier in lines.split(file)[..done] { accounts_for(pages, earlier) }

    if line.content().is_empty() { continue }
    page = Page.parse(line.bytes) else fail Problem.not_a_page(line.number)

    // No rule applies to /robots.txt itself.
    if page.path == "/robots.txt" or seen.has(page.path) { continue }
    seen.add(page.path)
    pages.push(page)
  }

  if pages.is_empty() { fail Problem.no_pages }
  pages
}
