# robots-audit

Shows which pages a proposed robots.txt edit would open or close to each crawler, across many sites, and which line is responsible. It also warns of misspelled fields, groups that were joined by accident, and a site that's left wholly closed to search engines.

## Running it
Give each site a folder with three files:

| File | Holds |
|-|-|
| old.txt | the robots.txt that's live now. Leave it empty if the site has none |
| proposed.txt | the one that would replace it, or a copy of old.txt if there's no edit |
| pages.txt | a `/path` or an http(s) URL on each line. Blank lines and `#` comments are skipped |

Build the program with `stet build`, which writes tmp/main. Then name sites, or folders of sites:

    tmp/main examples
    tmp/main examples/bakery --crawler Googlebot --crawler Bingbot

Without `--crawler`, it compares every crawler that either file names, and `*` for all the others. The first command prints:

    examples/bakery (4 pages)
      Googlebot (now named, so it follows only the groups that name it)
        OPENS 1 page because old.txt:2 no longer applies
          was: old.txt:2  Disallow: /admin/  (under User-agent: *, line 1)
          now: no rule matches
            /admin/orders
        CLOSES 1 page because proposed.txt:5 now applies
          was: no rule matches
          now: proposed.txt:5  Disallow: /café/*.pdf$  (under User-agent: Googlebot, line 4)
            /caf%C3%A9/menu.pdf

    examples/florist (2 pages)
      GPTBot (now named, so it follows only the groups that name it)
        CLOSES 1 page because proposed.txt:5 now applies
          was: no rule matches
          now: proposed.txt:5  Disallow: /  (under User-agent: GPTBot, line 4)
            https://florist.example/
      * (every crawler that neither file names)
        CLOSES 1 page because proposed.txt:5 now applies
          was: no rule matches
          now: proposed.txt:5  Disallow: /  (under User-agent: *, line 1)
            https://florist.example/
      warning: proposed.txt:2  Disalow: /admin/
        misspelled field, so the line is ignored. Did you mean Disallow?
      warning: proposed.txt:4  User-agent: GPTBot
        joined groups: no Allow or Disallow since line 1, so both crawlers share one group
      warning: proposed.txt:5  Disallow: /
        every listed page is closed to *

    2 sites audited: 4 verdicts changed (3 closed, 1 opened), 3 warnings in proposed files.

| Exit code | Means |
|-|-|
| 0 | No verdict changes, and no proposed file has a warning |
| 1 | There's a change or such a warning to review |
| 2 | The audit is incomplete: a site couldn't be read, the report couldn't be written, or the command line is wrong |

It only reads the folders that you name, and fetches nothing. It reads robots.txt as RFC 9309 describes, and some real crawlers are more forgiving: NOTES.md has the details. Eighty sites, each with 10,000 pages, 1,000 rules and a small edit, take about a second.

## What's proved, and what's tested
These are proved for all rules and pages, once the files have been read:
- A rule matches a page exactly when its wildcards can be filled in to give the start of the page's path, or all of it if the rule ends in `$`.
- No matching rule is longer than the one that decides, and allow wins a tie.
- A crawler that's named gets the rules of every group that names it, and no others. Any other crawler gets those of every `*` group.
- For each crawler that's compared, every page whose verdict changes is found, and no other.
- The rule that's blamed decides that page in one version, and the crawler doesn't have it in the other.

These are only tested: reading lines, groups and page lists; escapes and measuring a rule's length; that a page is open if no rule matches; choosing the crawlers to compare; the warnings; printing the report; and handling files that can't be read. One test compares whole reports with a separate, slow model, on generated files.
