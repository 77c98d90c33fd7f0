# Notes

## Rules that must always hold
1. The longest matching rule wins, and allow wins a tie, whatever order the lines are in.
2. A crawler with its own group never inherits the general group's rules.
3. All the groups that name a crawler are combined before any page is judged.
4. A rule matches just the pages that its `*` and `$` describe, whether a character is written plainly or escaped. That includes writing `%25` for a `%` that begins no escape. Two paths with different characters are never taken for one page because of a `%`.
5. Every changed verdict is either listed or counted as expected, never both, and no other verdict is. It's listed with a line that the edit really added or took away for that crawler, and that makes a difference to the page.
6. A site that couldn't be read is never passed off as unchanged, and doesn't stop the others from being audited.
7. Putting a site's three files into a folder never hides a site that was audited before.
8. No link makes the search for sites endless.
9. With `--expect`, exit code 0 means that every expectation of a listed page is met, and every change was expected, for every crawler at all, or every chosen one.
10. A crawler's verdicts and responsible lines never depend on the expectations. Neither they nor its expectations depend on which other crawlers are compared.
11. An expectation never covers more pages because a `#` cut its path short.
12. A block's lines account for exactly as many pages as its heading says. It says `everything under` a folder only if it has every listed page that the folder holds, and `every listed page` only if it has all of the site's.
13. `--brief` alters only the lists of pages, and never a heading, a count, a warning, the summary or the exit code.
14. A rule that's said to match no page can't match any. That warning is for a path that doesn't start with `/` or `*`, and for one whose part before any `?` or `*` has `/./` or `/../`, or ends in `/.` or `/..` just before `?` or a final `$`. An escaped dot counts as a dot.

## Other rules
Where SPEC.md is silent, the program follows RFC 9309.

- A rule's length is its bytes once escapes are normalized, so `%61` counts as 1, a `%` that begins no escape as 3, and `é` as 6. Each `*` and `$` counts as 1.
- A reserved character differs from its escape, so `/a%2Fb` isn't `/a/b`. In a rule, `%2A` and `%24` match an ordinary `*` and `$`.
- Paths are case-sensitive. Fields and crawlers' names aren't.
- A name is the letters, digits, `-`, `_` and inner dots that a User-agent value starts with, so `Googlebot/2.1` is Googlebot.
- Only an Allow or a Disallow, even an empty one, ends a group's list of crawlers. A blank line, Crawl-delay or Sitemap doesn't.
- Groups are reported as joined if a blank line or a field other than User-agent (even one that's commented out), but no working rule, lies between two User-agent lines. They aren't if the later list names every crawler of the earlier one.
- They're also reported as joined if a rule follows a lost User-agent line, with no working one between them. Before any group, the rule is reported instead. A line is lost in one of two ways:
  - It's run into a comment: `User-agent` in any case, any blanks and a colon come straight after the comment's text, with no blank, `"`, `'` or backtick before them. The `#`s that start a comment aren't its text, and a no-break space is no blank here. Each of these is reported, whatever its name and line.
  - It's misspelled, commented out or run into another field. It's reported only if it's the last lost line before the rule. A commented-out line isn't lost if it names every crawler of the list above, or if only comments lie between it and that list. So a commented-out name inside a list of crawlers gets no warning.
- There are also warnings for an unknown field, a missing colon, two fields on one line, a rule before any group, and a name that's missing or only partly read. A version such as `/2.1` or `/v1.4`, or a final `*`, needs none.
- A space, tab or no-break space in a rule's path is part of it, and gets a warning. In a path that isn't UTF-8, the byte A0 is a no-break space, as in Latin-1. A blank in a listed page gets no warning, so `/a 200` is one odd page.
- A line gets only the first of these warnings that applies: two fields, a path's wrong start, a `.` or `..` folder, a blank, a `%` that begins no escape.
- A robots file of more than 512,000 bytes, counting any byte-order mark, gets one warning and is still judged whole. It's on the line that holds byte 512,001, after that line's other mistakes. A line's ending belongs to that line.
- With no blank before it, `Host:` isn't taken for a second field. Nor is `Allow:` or `Sitemap:`, unless a blank, `/`, `*`, `http` or nothing follows it.
- The warning that every listed page is closed comes after the other warnings. It's only for the proposed file, and only for `*`, Googlebot and Bingbot. It names the Disallow that matches the most pages, and the longest in a tie. Whether an expectation drops it doesn't depend on `--crawler`.
- Warnings are shown for both files, whatever `--crawler` says.
- The rule that now decides a page is blamed if adding it alone would change the verdict, or if the edit's removals alone wouldn't. Otherwise the rule that used to decide is.
- A page is judged by its path and query, with `.` and `..` resolved. Its scheme and host are ignored, and so is a fragment or comment, with the blanks before its `#`. What follows the `#` needn't be UTF-8, and a bad byte there is shown as U+FFFD.
- A page that's listed twice is judged once, and /robots.txt is left out, since no rule applies to it.
- A site can't be read if a file is missing or has a zero byte (as UTF-16 does), or if its page list is empty or has a line that isn't a page, such as a URL with a blank, comma or backslash in its host.
- A named folder with none of the three files is a folder of sites. A folder in it that has none of the three is reported as unreadable, and isn't searched, since that would break rule 7.
- A link to a site is audited under the link's path as well, but a site's link to itself is skipped. If several paths lead to one link, the sites behind it are reported under the first.
- A crawler that an expectation names is compared and counted by itself, even if that line matches no page. The report's `*` stands for the rest, so only lines with `*` apply to it. That goes for `--crawler '*'` and the warning about `*` too.
- A change that contradicts its expectation is listed and counted twice: as a change, and as unmet.
- An expectation's path needn't be UTF-8, as a rule's needn't.
- A line of a site's own file matches a page even if later lines override it. One for /robots.txt matches none, since that page is left out.
- An expect.txt that's a folder, or a link that can't be followed, is present, so with `--expect` its site is unreadable.
- Only the first fault in the `--expect` FILEs is reported.
- An empty name counts in a folder's path, so `//` is a folder, and `/a//` is one inside `/a/`.
