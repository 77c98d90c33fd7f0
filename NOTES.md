# Notes

## Open questions
Where SPEC.md is silent, the program follows RFC 9309. These are the choices that the owner may want to change.

- **Should a misspelled field be obeyed?** Google obeys a few, such as `Disalow`, and other crawlers don't. Here the line is reported, and has no effect on a verdict.
- **Should `Googlebot-Image` fall back on the `Googlebot` group?** Some vendors' crawlers do. Here each name stands alone, and a crawler that isn't named follows the general group (`*`).

## Rules that must always hold
1. The longest matching rule wins, and allow wins a tie, whatever order the lines are in.
2. A crawler with its own group never inherits the general group's rules.
3. All the groups that name a crawler are combined before any page is judged.
4. A rule matches just the pages that its `*` and `$` describe, whether a character is written plainly or escaped.
5. Every changed verdict is reported, and no other, with a line that the edit really added or took away for that crawler.
6. A site that couldn't be read is never passed off as unchanged, and doesn't stop the others from being audited.
