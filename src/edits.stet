// A site's edit, and the crawlers to compare it for.

import ./crawlers { Crawler }
import ./expectations { Expectation, for_key }
import ./robots { Robots }
import ./sites { Site, SiteFile }

// One side of the edit.
pub data Version { file: SiteFile, robots: Robots }

pub data Edit { before: Version, after: Version, expectations: List<Expectation> }

pub fn Edit.new(site: Site) -> Edit {
  claim result.before.robots == Robots.parse(site.old_lines)
  claim result.after.robots == Robots.parse(site.proposed_lines)
  claim result.expectations == site.expectations

  Edit {
    before: Version { file: :old_robots, robots: Robots.parse(site.old_lines) },
    after: Version { file: :proposed_robots, robots: Robots.parse(site.proposed_lines) },
    expectations: site.expectations,
  }
}

pub spec fn Edit.names(self, crawler: Crawler) -> Bool {
  @before.robots.names(crawler)
    or @after.robots.names(crawler)
    or expectations.is_named(@expectations, crawler.key)
}

// True if the crawlers with these keys get the same rules as each other, in both versions, and the
// same expectations.
pub spec fn Edit.treats_alike(self, key: Str, other_key: Str) -> Bool {
  @before.robots.rules_for_key(key) == @before.robots.rules_for_key(other_key)
    and @after.robots.rules_for_key(key) == @after.robots.rules_for_key(other_key)
    and for_key(@expectations, key) == for_key(@expectations, other_key)
}

// Every crawler that either version or an expectation names, and then all the others as one.
pub fn Edit.crawlers(self) -> List<Crawler> {
  // Every crawler there could be is listed, or else nothing names it and `*` is treated like it.
  claim every crawler: Crawler {
    any other in result {
      other.key == (if @names(crawler) { crawler.key } else { "*" })
        and @treats_alike(other.key, crawler.key)
    }
  }

  // No change is reported twice, or under a name that the files don't have.
  claim crawlers.has_no_repeats(result)
  claim every crawler in result { crawler.key == "*" or @names(crawler) }

  written = @before.robots.named_crawlers()
    + @after.robots.named_crawlers()
    + expectations.named_crawlers(@expectations)
  named = written.filter(crawler => not crawler.is_general())
  listed = crawlers.without_repeats(named).sorted_by(crawler => crawler.key) + [crawlers.general]
  prove every crawler: Crawler {
    if crawler.key != "*" and @names(crawler) {
      any other in named { other.key == crawler.key }
    }
  }

  prove every crawler: Crawler {
    if not @names(crawler) { @treats_alike("*", crawler.key) }
  } by {
    expectations.unnamed_crawler_is_general(@expectations, crawler.key)
  }

  prove every crawler in named {
    any other in listed { other.key == crawler.key }
  }

  listed
}
