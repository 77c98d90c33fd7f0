// The lemma behind the claims in audits.stet.
part of audits

// A crawler that isn't compared has the same results as one that is, and that's treated like it.
proof fn compared_crawlers_are_enough(
  proposal: Edit,
  chosen: [Crawler],
  compared: [Crawler],
  listed: [Page],
) {
  require every crawler in compared { is_chosen(crawler, chosen) }
  require every crawler: Crawler {
    if is_chosen(crawler, chosen) {
      any other in compared { proposal.treats_alike(other.key, crawler.key) }
    }
  }

  claim (any crawler in compared { effect_of(proposal, crawler.key).flips_any(listed) })
    == any crawler: Crawler {
      is_chosen(crawler, chosen) and effect_of(proposal, crawler.key).flips_any(listed)
    }

  claim (any crawler in compared { effect_of(proposal, crawler.key).departs(listed) })
    == any crawler: Crawler {
      is_chosen(crawler, chosen) and effect_of(proposal, crawler.key).departs(listed)
    }
}
