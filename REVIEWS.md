# Reviews

## 2027-01-08, at d1f4d1e
I found two bugs: a slow audit, and a sound page list that's refused. I found no wrong verdict or count, and no panic.

### Bugs, worst first
**1. Shutting 25 crawlers out of eighty sites takes minutes if each site's 1,000 rules are in the `*` group.**

    for n in $(seq 80); do
      mkdir -p sites/$n
      awk 'BEGIN { print "User-agent: *"; for (n = 0; n < 1000; n++)
        print (n % 2 ? "Disallow: /section-" n "/private" : "Disallow: /*?filter" n "=") }' > sites/$n/old.txt
      { cat sites/$n/old.txt; printf 'User-agent: ai%s\n' $(seq 25); echo 'Disallow: /'; } > sites/$n/proposed.txt
      awk 'BEGIN { for (n = 0; n < 10000; n++) print "/section-" n % 100 "/product-" n }' > sites/$n/pages.txt
    done
    echo "closed $(seq 25 | sed s/^/ai/ | paste -sd, -) /" > policy.txt
    tmp/main sites --expect policy.txt

- Right: README.md gives "about 15 seconds" for these numbers of sites, pages, rules and crawlers. Seconds would do, since the 25 crawlers have the same rules as each other in both versions, and with `-c ai1 -c '*'` the run takes 5 s.
- Seen: 96 s and 102 s in two runs, with the right counts. If every rule is of the `/*?filter` kind, it takes 177 s. With only 100 rules in the `*` group, as in test/size.sh, it takes 9 s.

**2. A Latin-1 byte in the comment after a page stops the site's audit.** This is minor, since there's an error.

    mkdir acme; : > acme/old.txt
    printf 'User-agent: *\nDisallow: /a\n' > acme/proposed.txt
    printf '/\n/a # caf\351\n' > acme/pages.txt
    tmp/main acme

- Right: `CLOSES 1 page` and exit code 1. README.md says that comments are skipped, and NOTES.md that they're ignored. The same comment is accepted on a line of its own, or after a line of expect.txt.
- Seen: `acme/pages.txt: line 2: expected one /path or http(s) URL, in UTF-8`, no audit, and exit code 2.

### For the owner to decide
Each of these follows the written rules, but gives `no verdict changes`, no warning and exit code 0. Should any get a warning, or be refused?

1. **A site that's two folders inside another is skipped.** clients/acme is a site, and the edit in clients/acme/subdomains/shop is `Disallow: /`. Auditing `clients` never mentions the shop, since subdomains has none of the three files.
2. **Extra text on a page's line becomes part of the page.** A new `Disallow: /*.pdf$` closes none of `https://a.example/a.pdf,200,OK` (a row of a CSV export), `/b.pdf 200`, and `/c.pdf` followed by a no-break space. Likewise `//acme.example/admin/x` is taken for a path, so `Disallow: /admin` misses it.
3. **An expectation can go unchecked.** With /a closed to Googlebot in both versions, these all pass: `open * /a` in clients/expect.txt, which isn't read; `open Googlebot /A` in a `--expect` file; and `open Googelbot /a` in the site's own file, if only Googlebot's group closes the page.
4. **A rule can look as if it matches a page, and not match.** Examples are `Disallow: /cart` followed by a zero-width space (U+200B) or a narrow no-break space (U+202F); `Disallow: /café` saved as Latin-1, for the page `/café`; and `Disallow: /*?f[`, for `/shop?f%5B0%5D=red`.
5. **Groups with only comments between them aren't reported as joined.** Both files have the lines `User-agent: Applebot`, `#`, `# Bad bots`, `User-agent: Bad` and `Disallow: /`, which shut Applebot out.

Smaller things:
- NOTES.md's open question has a cost. If one page under /blog/ stays open, `--brief` lists the other 509 one by one.
- A commented-out name inside a list (`User-agent: *`, `#User-agent: GPTBot`, `Disallow: /a`) gets no warning. That seems right, but NOTES.md reads as if it would get one.
- A link that leads out of its folder gets `access is denied`, after advice on package.stet and `Path.any_links` that a user can't act on.
- A site that's named twice, as in `clients clients/acme`, counts twice in the summary.

The four limits in README.md behave as it says. The owner has settled them already.

### What I tried
- 6,000 random sites against a separate Python model, with and without `--brief`, `--expect` and `--crawler`. They had wildcards, escapes, dots, repeated pages and groups, byte-order marks and all three line endings. The blocks, deciding lines, folder lines, expectation counts and exit codes all agreed. The model didn't check which of a change's two lines is blamed.
- Misspelled fields, odd names, HTML saved as old.txt, two files run together, files cut short, a file replaced during the audit, and 512,000 and 512,001 bytes.
- Nested sites, odd folder names, links of many kinds, named pipes, `--expect` from a pipe and from the program's own report, and a closed or full output.
- 100,000 pages with 18,000 rules (4 s), 25,000 crawlers (3 s), 37,000 expectations (8 s), and very long rules and pages (under 1 s).

### What's called proved
README.md said that a site is found inside another "at any depth", which case 1 above shows is too much. I also made these six slips together in a scratch copy, and all 135 claims were still proved. None is in the program, and README.md now names each job as only tested.
- Some listed pages aren't normalized.
- The lines of a `--expect` file are reordered.
- Those lines lose their exemption from having to match a page.
- The warning of a hidden site is never given.
- The total of expected changes is just the last site's.
- A report that couldn't be written goes unnoticed.

## 2027-01-08, second review, at fd0681a
I looked where the review above didn't, and found two more slow audits and two missing warnings. I found no wrong verdict, count or blame, and no panic. The code hasn't changed since that review, so its two bugs still stand.

### Bugs, worst first
**1. A one-line edit to eighty sites takes minutes if 20 crawlers share a group with `*`.** This is like bug 1 above, but it needs no `--expect`, and no verdict changes.

    for n in $(seq 80); do
      mkdir -p sites/$n
      { echo 'User-agent: *'; printf 'User-agent: bot%s\n' $(seq 20)
        awk 'BEGIN { for (n = 0; n < 1000; n++)
          print (n % 2 ? "Disallow: /section-" n "/private" : "Disallow: /*?filter" n "=") }'
      } > sites/$n/old.txt
      { cat sites/$n/old.txt; echo 'Allow: /'; } > sites/$n/proposed.txt
      awk 'BEGIN { for (n = 0; n < 10000; n++) print "/section-" n % 100 "/product-" n }' > sites/$n/pages.txt
    done
    tmp/main sites

- Right: README.md gives "about a second" for eighty sites with 10,000 pages, 1,000 rules and a small edit. Seconds would do, since all 21 crawlers have the same rules.
- Seen: 212 s, with the right answer. Even with `-c bot1` it takes 11 s.

**2. An expect.txt with a line for each page takes minutes, even with no edit.**

    for n in $(seq 80); do
      mkdir -p sites/$n
      { echo 'User-agent: *'; printf 'User-agent: bot%s\n' $(seq 20); echo 'Disallow: /admin/'; } > sites/$n/old.txt
      cp sites/$n/old.txt sites/$n/proposed.txt
      awk 'BEGIN { for (n = 0; n < 10000; n++) print "/section-" n % 100 "/product-" n }' > sites/$n/pages.txt
      sed 's/.*/open * &$/' sites/$n/pages.txt > sites/$n/expect.txt
    done
    : > none.txt
    tmp/main sites --expect none.txt

- Right: seconds would do. There's one rule, each line names one page, and all the crawlers have the same rules and expectations.
- Seen: 241 s, with the right answer. Even with `-c bot1` it takes 21 s.

**3. Joined groups go unreported if a User-agent line is run into a comment, and its name has a blank.** That happens when a group is appended to a file that has no final line ending.

    mkdir acme; printf '/\n/shop/hats\n' > acme/pages.txt
    printf 'User-agent: *\nDisallow: /admin/\n# END YOAST BLOCK' > acme/old.txt
    printf 'User-agent: Sogou web spider\nDisallow: /shop/\n' >> acme/old.txt
    cp acme/old.txt acme/proposed.txt
    tmp/main acme

- Right: a warning of joined groups on line 3, and exit code 1, as there is for `User-agent: Sogou`. NOTES.md promises one where rules follow a User-agent line that's "run into another line". Here they close the shop to every crawler.
- Seen: `no verdict changes`, no warning, and exit code 0. It's the same for `# END YOAST BLOCKUser-agent : GPTBot`, with a blank before the colon, and for `User-agent: Googlebot # allow allUser-agent: Bad` followed by a rule.

**4. A rule with `/./` or `/../` in its path can't match, and gets no warning.** This is minor.

    mkdir acme; : > acme/old.txt
    printf 'User-agent: *\nDisallow: /./admin/\nDisallow: /../private/\n' > acme/proposed.txt
    printf '/\n/admin/x\n/./admin/y\n/../private/z\n' > acme/pages.txt
    tmp/main acme

- Right: two warnings and exit code 1. NOTES.md promises a warning for "a path that can't match", and `Disallow: ./admin/` gets one. No page could match these, since a page's dots are resolved.
- Seen: `no verdict changes`, no warning, and exit code 0. `closed * /./admin/` is also accepted in a `--expect` file, and passes with /admin/x open.

### For the owner to decide
The first four follow the written rules, but give no warning and exit code 0. Should any get a warning, or be refused?

1. **A `#` in an expectation's path can pass a hidden site.** `closed * /#/admin` is read as `closed * /`. So a proposed `Disallow: /#/admin`, which closes the whole site, changes every page "as expected". It also silences the warning about a leftover `Disallow: /`.
2. **A rule in another syntax closes nothing.** Examples are `Disallow: /cart,/admin`, `Disallow: /*.(pdf|doc)$`, `Disallow: /tmp/.*` and `Disallow: /x;`. Likewise `User-agent: Googlebot-*` doesn't reach Googlebot-Image.
3. **A damaged URL is taken for some other page.** `Disallow: /admin` misses `https://https://a.example/admin/2`, and `https://a.examplehttps://a.example/admin`, which is two lists run together. `Disallow: /*&sort=` misses `/shop?c=1&amp;sort=asc`, as a sitemap spells it.
4. **`--crawler` can hide that a site is closed to Googlebot.** Both files have `Disallow: /` for `*` alone, and the expectations are `closed * /` and then `open Googlebot /`. With `-c GPTBot` nothing is reported, though warnings are said not to depend on `--crawler`. The only warning would be for `*`, which is expected closed.
5. **The report shows a page's comment, and any password in its URL.** `https://u:pw@stg.example/a # client has not paid` is printed whole, with `--brief` too. The ticket says that reports go to clients. Should those be left out?

Smaller things:
- A comment among a group's rules that ends in `User-agent:` and one word, such as `# Keep these above the next User-agent: line`, gets a false warning of joined groups.
- `Unallow:` and `Noallow:` get `Did you mean Allow?`, which is the opposite of what they mean.

### What I tried
- 30,000 random edits against a separate Python model of blame and warnings. All agreed, on 39,000 blamed lines, 5,800 warnings of joined groups and 5,500 of hidden sites. The model had no lines that were run together.
- Those sites without `--brief`, on this build and on bea58f0, from before the ticket. The reports were the same byte for byte, with and without `--expect` and `--crawler`.
- 4,000 random trees of sites, hidden folders and links, each before and after a folder became a site. Rules 7 and 8 held, and no site directly inside another was missed.
- Escaped dots, control characters, file names that aren't UTF-8, odd paths on the command line, and 3,000 named sites with only 64 open files allowed.
- A reader and a `--expect` pipe that each stall for two minutes, an output that doesn't block, one that reaches a size limit, and a closed or full stderr.
- Two million pages with `--brief` (3 s, 660 MB), 150,000 warnings (1 s), and eighty sites that each already shut out 600 crawlers (2 s).

As the issue asked, I didn't go through what README.md calls proved.
