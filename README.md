# robots-audit

This command lets you check a robots.txt edit before it goes live, on one site or on many. It shows which pages the edit would open or close to each crawler, and which line is responsible. It also warns of mistakes, such as a leftover line that hides a whole site from search engines. It only reads the folders and files that you name, and fetches nothing.

## Running it
Build the program, and audit the two sites in examples/:

    stet build
    tmp/main examples

The audit prints this report, and exits with 1 because there's something to review. A *verdict* is whether one page is open or closed to one crawler, so the summary may count a page several times.

    examples/bakery (4 pages)
      Googlebot (now named, so it follows only the groups that name it)
        OPENS 1 page because old.txt:2 no longer applies
          was: old.txt:2  Disallow: /admin/  (under User-agent: *, line 1)
          now: no rule matches
            /admin/orders
        CLOSES 1 page because proposed.txt:5 now applies
          was: no rule matches
          now: proposed.txt:5  Disallow: /café/*.pdf$  (under User-agent: Googlebot, line 4)
            /caf%C3%A9/menu.pdf

    examples/florist (2 pages)
      GPTBot (now named, so it follows only the groups that name it)
        CLOSES 1 page because proposed.txt:5 now applies
          was: no rule matches
          now: proposed.txt:5  Disallow: /  (under User-agent: GPTBot, line 4)
            https://florist.example/
      * (every crawler that neither file names)
        CLOSES 1 page because proposed.txt:5 now applies
          was: no rule matches
          now: proposed.txt:5  Disallow: /  (under User-agent: *, line 1)
            https://florist.example/
      warning: proposed.txt:2  Disalow: /admin/
        misspelled field, so the line is ignored. Did you mean Disallow?
      warning: proposed.txt:4  User-agent: GPTBot
        joined groups: no Allow or Disallow since line 1, so both crawlers share one group
      warning: proposed.txt:5  Disallow: /
        every listed page is closed to *

    2 sites audited: 4 verdicts changed (3 closed, 1 opened), 3 warnings in proposed files.

To audit your own sites, give each a folder with three files:

| File | Holds |
|-|-|
| old.txt | the robots.txt that's live now. Leave it empty if the site has none |
| proposed.txt | the one that would replace it, or a copy of old.txt if there's no edit |
| pages.txt | a `/path` or an http(s) URL on each line. Blank lines and `#` comments are skipped |

Then name those folders, or a folder that holds them. The audit compares every crawler that either file names, and `*` for all the others. To compare only some, choose them with `--crawler`:

    tmp/main examples/bakery --crawler Googlebot --crawler Bingbot

The report warns of misspelled fields, groups that were joined by accident, a file over 500 KiB, and a site that's left wholly closed to search engines. It also warns of a rule whose path has a `.` or `..` folder, a blank, or a `%` that begins no escape.

| Exit code | Means |
|-|-|
| 0 | No verdict changes, and no proposed file has a warning |
| 1 | There's a change or such a warning to review |
| 2 | The audit is incomplete: a site couldn't be read, the report couldn't be written, or the command line is wrong |

If a pipe's reader stops early, as `| head` does, the audit ends quietly with 141.

## Checking an edit against expectations
Write what you expect in a file, and pass it with `--expect`, which can be repeated:

    tmp/main clients --expect standing.txt --expect rollout.txt

Blank lines and `#` comments are skipped. Every other line has `open` or `closed`, crawlers' names joined by commas, and a path that's written and matched like a rule's. Here `*` means every crawler, even one with its own group:

    closed GPTBot,CCBot /
    open Googlebot /shop/
    closed * /*.pdf$

A comment starts only at the start of a line, or after a space or tab. A line whose first `#` is anywhere else is bad, so write `%23` in a path. In a robots file or a page list, any `#` starts a comment.

With `--expect`, a site's own expect.txt is read too, for that site alone. To use only those, pass an empty file. Without `--expect`, no expect.txt is read, and the report says nothing of expectations.

For each page and crawler, the last line that covers both is its expectation, whatever its length. The files are taken in the order given, and then the site's own. The crawlers that they name are compared too, unless `--crawler` chooses others.

- A change to the expected verdict is counted, as in `3 verdicts changed as expected`, but isn't listed.
- A page whose proposed verdict contradicts its expectation is listed as `UNMET`, whether or not it changed.
- So is a line of a site's own expect.txt that matches no listed page. **A `--expect` file's lines are exempt,** since it serves many sites, so a mistyped path there goes unnoticed.
- There's no warning that every listed page is closed to a crawler if all are expected closed to it, as with `closed * /` on a staging site.

The summary gains a line, in which an unmet page counts once for each crawler:

    Expected changes: 6. Other changes: 1. Unmet expectations: 2.

Exit code 1 then means an unexpected change, an unmet expectation or a proposed file's warning. A line of any other form is bad, as is a path that would get a warning in a rule. If a `--expect` file is bad or can't be read, there's no report, and the code is 2. If a site's own is, that site is unreadable.

## Showing a folder as one line
`--brief` shortens the list of pages in each OPENS, CLOSES and UNMET block, and changes nothing else. It works with `--crawler` and `--expect`.

    CLOSES 510 pages because proposed.txt:6 now applies
      was: no rule matches
      now: proposed.txt:6  Disallow: /blog  (under User-agent: *, line 1)
        everything under /blog/ (509 pages)
        /blog.html

- A folder is any start of a page's path that ends in `/`, other than `/` alone. So `/blog/` holds `/blog/`, `/blog/?page=2` and `/blog/2026/may`, but not `/blog`. A `/` in a query ends no folder, and nor does `%2F`.
- A folder gets a line only if it holds three or more listed pages, **and all of them are in the block.** If one stays open, say, or changes as expected, then `/blog/` gets none, though a folder inside it still may.
- If a folder and one inside it could both get a line, the one with more pages does, or the inner one in a tie. The line goes where its first page would have gone, and the remaining pages are listed as usual.
- Folders are compared and shown as pages are judged, with no host, dots resolved and escapes normalized. So `/café/` is shown as `/caf%C3%A9/`.
- A block that has all of a site's pages, three or more, gets just the line `every listed page`.

"Everything" means all that's in pages.txt, and says nothing of a page that isn't listed.

## Sites inside sites
A folder directly inside a site is a site too if it has any of the three files, and so on down, even if the outer site can't be read. It's reported straight after the outer one. A site's other folders are skipped, and so are hidden ones, so backups can go in `.backup`. A site with a file missing, a folder that can't be listed and a link that can't be followed are reported as unreadable.

## Speed
Eighty sites, each with 10,000 pages and 1,000 rules, take a second or two if the edited rules match few pages. If they match every page, as `Allow: /` does, it's about 10 seconds. Crawlers that have the same rules in the same order share that work, even from separate groups. Each different list of rules takes its own time, and a few bytes of memory for each page.

Shutting 25 crawlers out of those eighty sites changes 20 million verdicts, and checking them takes about 5 seconds. An expect.txt with a line for each page takes about 15, and more if crawlers' expectations differ, since they only share the work for the same list of paths.

## Limits
The audit reads robots.txt as RFC 9309 describes, and NOTES.md has the details. A real crawler may judge a page differently, because here:
- A misspelled field, such as `Disalow`, is reported but isn't obeyed. Google obeys a few.
- Googlebot-Image doesn't fall back on Googlebot. Like any crawler that isn't named, it follows the `*` groups.
- A `*` may end inside an escape, so `Disallow: /*20` closes `/my page`, which is `/my%20page`.
- Every listed page is judged by the site's own file, whatever its host. A path that's on two hosts is shown once.

A User-agent line that's run into a comment, as in `# END BLOCKUser-agent: Sogou web spider`, is reported as joining groups. After a blank, such a line can't always be told from prose, so `# END BLOCK User-agent: Sogou web spider` gets no warning.

The audit has these limits too:
- A site that's two folders inside another is skipped, as acme/subdomains/shop is if acme/subdomains has none of the three files. A site that's named twice, as in `clients clients/acme`, counts twice.
- A CSV row or a damaged URL in pages.txt may be taken for some other page.
- A rule in another syntax, such as `/*.(pdf|doc)$`, or with an invisible character or a Latin-1 letter, may miss its pages with no warning.
- An expectation can go unchecked if its crawler is mistyped or left out by `--crawler`, if its path is mistyped in a `--expect` file, or if it's in the expect.txt of a folder of sites, which isn't read.
- Groups with only comments between them aren't reported as joined, and prose that mentions `User-agent:` can get a false warning.
- A page is printed as it's listed, with any comment or password.
- A link that leads out of its folder is unreadable and gives exit code 2, unless it's named on the command line. That goes for a site's three files too.

## What's proved, and what's only tested
A proof covers every input, for a run that finishes. A test covers only the inputs that it tries. To check both, run:

    stet prove --thorough
    stet test --thorough --scripts

Everything below depends on some jobs that are only tested. Those are reading the command line, splitting a file into lines, reading the words on a line, printing the report and adding up the summary's counts. On generated files, a test compares every line that's printed about a change or an expectation with a separate, slow model.

### Verdicts
Starting from a file's lines, it's proved that:
- Each Allow or Disallow with a path belongs to the User-agent lines of its own group, and no others.
- A crawler that's named gets the rules of every group that names it, and no others. Any other crawler gets those of every `*` group.
- A page is closed exactly when one of those is a matching Disallow that's longer than every matching Allow.

### Wildcards and escapes
Paths are normalized, which gives each character one spelling. Starting from a rule's path as it's written, it's proved that:
- A rule matches exactly when its wildcards can be filled in to give the start of the page's normalized path, or all of it if the rule ends in `$`. Its length is that of its normalized spelling.
- Writing a character plainly or escaped, in a rule or a page's path, changes neither the match nor the length. That includes writing `%25` for a `%` that begins no escape. The exceptions are reserved characters, and a rule's `*` and final `$`.
- Paths with different characters stay different when they're normalized.

It's only tested that a listed page has its host dropped, its `.` and `..` resolved and its path normalized before it's judged.

### Changes
It's proved that:
- Without `--crawler`, each crawler that either file or an expectation names is compared once. So is `*`, which stands for all the others, since they get the same rules and expectations.
- For each crawler that's compared, every page whose verdict changes is found and counted, and no other.
- The rule that's blamed decides that page in one version, and the crawler doesn't have it in the other.
- If a lost rule is blamed, putting it back would undo the change. If a new one is, it would make the change by itself, or else taking out the new rules would undo it.
- Although crawlers share work, each page is decided by the rule and the expectation that the crawler's own lines would give if they were matched afresh.

It's only tested that a respelled rule counts as the same one, and that sharing work saves time.

### Expectations
It's proved that:
- Every line of every `--expect` file reaches each site that's audited, followed by those of its own expect.txt if it has one. Without `--expect`, a site has no expectations.
- A page's expected verdict is that of the last of those lines that covers it and the crawler.
- For each crawler that's compared, a change is counted as expected exactly when it gives the page its expected verdict. The other changes are passed on to be printed, with the verdicts and the blame that they'd have with no expectations.
- For each such crawler, a page is counted as unmet exactly when its proposed verdict contradicts its expectation.

It's only tested that the `--expect` files and their lines stay in order, that those lines needn't match a page, that a bad line is refused, that a `#` never cuts a path short, and that the right lines are shown beside an unmet page.

### Shortened lists
For each block that `--brief` shortens, provided that its pages are the site's and have no repeats, it's proved that:
- Its lines' counts add up to its number of pages, and some line stands for each of those.
- No line stands for a listed page that's outside the block.
- A folder's count is the number of listed pages that it holds, and is at least three.

What's proved of the counts and the exit code holds with or without `--brief`. It's only tested that each block is given the right pages, that a folder or a whole site gets its line whenever it should, and that nothing else in the report changes. So are the lines' order, and which of two nested folders is shown.

### Warnings
It's proved that:
- A crawler's rules count as hiding the site exactly when they close every listed page, and no Disallow among them matches more pages than the one that's named.
- A robots file gets the size warning exactly when it has more than 512,000 bytes.

It's only tested that the check for a hidden site is made for the right crawlers, and leads to a warning unless the site is expected closed. It's also only tested that the size warning comes once and on the right line, that the right lines get the other warnings, and that a rule said to match no page can't match any.

### Finding sites, and exit codes
Once the command line has been accepted, it's proved that:
- If a `--expect` file is refused, no site is audited. Otherwise every named folder is searched, and every site that's found is tried, whatever became of the others. In a folder of sites, only plain files and hidden names are left out.
- Each folder directly inside a site is found if it has one of the three files, unless it's hidden or is a link to the site itself. The same goes for the sites found that way, and so on down. A folder that can't be listed counts as unreadable.
- A site is only audited if its own three files were read, and no listed page is dropped but a repeat or /robots.txt.
- The code is 2 exactly when a `--expect` file was refused, a folder or a site was found unreadable, or writing the report was seen to fail. A closed pipe ends the run before that's decided.
- Otherwise, without `--expect`, it's 0 exactly when no proposed file has a warning, and no listed page changes its verdict for any crawler at all, or with `--crawler`, for any that was chosen.
- With `--expect`, it's 0 exactly when no proposed file has a warning, each line of a site's own file matches a listed page, and for those same crawlers, every listed page gets its expected verdict, or keeps its old one if it has no expectation.

It's only tested that sites come in order, that those behind a link are found, that no link makes the search endless, and that making a folder a site hides no other. It's also only tested that sound files are accepted, that UTF-16 is refused, and that a failure to write the report is noticed.

### Checks while it runs
Some indexes and sums are checked as the program runs, and so is finding the User-agent line to print beside a rule. If a check failed, the audit would stop with code 101. That none does is only tested, on garbled files among others.
