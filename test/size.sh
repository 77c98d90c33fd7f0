#!/bin/sh
# Audits eighty sites, each with 10,000 pages and ten groups of 100 rules.
set -eu
. "$(dirname "$0")/helpers.sh"

robots() {
  awk -v last_line="$1" 'BEGIN {
    for (bot = 0; bot < 10; bot++) {
      print "User-agent: " (bot ? "bot" bot : "*")
      for (n = 0; n < 50; n++) print "Disallow: /section-" n "/private\nDisallow: /*?filter" n "="
      print last_line
    }
  }'
}

mkdir site sites
robots '' > site/old.txt
robots 'Disallow: /section-7/' > site/proposed.txt
pages > site/pages.txt
for n in $(seq 80); do cp -R site "sites/$n"; done

start=$(date +%s)
code=0
"$PROGRAM" sites > out || code=$?
echo "eighty sites took $(( $(date +%s) - start )) s"

test "$code" = 1
test "$(grep -c '^ */section-7/product-' out)" = 80000
test "$(tail -n 1 out)" = \
  '80 sites audited: 80,000 verdicts changed (80,000 closed, 0 opened), 0 warnings in proposed files.'

# The same edit, with 25 more crawlers shut out, and an expectation for every page and crawler.
shut_out=$(seq 25 | sed 's/^/ai/')
printf 'open * /\nclosed * /section-7/\nclosed %s /\n' "$(echo "$shut_out" | paste -sd, -)" > policy.txt
for site in sites/*; do
  { agents $shut_out; echo 'Disallow: /'; } >> "$site/proposed.txt"
done
printf 'User-agent: bot3\nDisallow: /section-1/product-1$\n' >> sites/40/proposed.txt

start=$(date +%s)
code=0
"$PROGRAM" sites --expect policy.txt > out || code=$?
echo "with expectations, they took $(( $(date +%s) - start )) s"

test "$code" = 1
test "$(grep '^ */' out)" = '        /section-1/product-1
        /section-1/product-1'
test "$(grep -c '^  251,000 verdicts changed as expected$' out)" = 80
test "$(tail -n 1 out)" = 'Expected changes: 20,080,000. Other changes: 1. Unmet expectations: 1.'
