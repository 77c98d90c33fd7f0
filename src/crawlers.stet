// Crawlers' names, as User-agent lines give them.

// Names are the same in any case, so compare crawlers by `key`, and only show `name`.
pub type Crawler { pub readonly name: Text, pub readonly key: Text }

// This also stands for every crawler that a file doesn't name.
pub const general = Crawler { name: "*", key: "*" }

// RFC 9309 has no digits or dots in a name, but MJ12bot and archive.org_bot do.
const name_bytes = ascii_set_where(c => c is 'a'..='z' | 'A'..='Z' | '0'..='9' | '-' | '_' | '.')

// Reads the name at the start of the text, so `Googlebot/2.1` is Googlebot.
pub fn Crawler.parse(text: [u8]) -> Crawler? {
  if text.words().first() == "*" { return general }
  name = text[..text.skip(0, name_bytes)].trim_chars(".").utf8_lossy()
  if name.is_empty() or text.starts_with(".") { return none }
  Crawler { key: name.lower_ascii(), name }
}

pub Crawler is Shown {
  fn text(self) -> Text { @name }
}

// On the command line, the whole text has to be a name, so that `a,b` isn't quietly taken for `a`.
pub Crawler is FromText {
  misfit = "must be one crawler's name, such as Googlebot, or *"

  fn read(text: Str) -> Crawler? {
    crawler = try Crawler.parse(text)
    if crawler.name == text { crawler } else { none }
  }
}

pub fn Crawler.is_general(self) -> Bool { @key == general.key }

pub spec fn has_no_repeats(all: [Crawler]) -> Bool {
  every later in 0..all.size {
    every earlier in 0..later { all[earlier].key != all[later].key }
  }
}

// Keeps the first spelling of each name.
pub fn without_repeats(all: [Crawler]) -> List<Crawler> {
  claim every crawler in all {
    any kept in result { kept.key == crawler.key }
  }

  claim every kept in result { all.has(kept) }
  claim has_no_repeats(result)

  var by_key = Map<Text, Crawler>()
  for crawler in all {
    invariant every key, kept in by_key { kept.key == key and all.has(kept) }

    if not by_key.has(crawler.key) { by_key[crawler.key] = crawler }
  }

  by_key.values()
}
