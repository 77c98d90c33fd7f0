#!/bin/sh
# Audits eighty sites, each with 10,000 pages and ten groups of 100 rules.
set -eu

robots() {
  awk -v last_line="$1" 'BEGIN {
    for (bot = 0; bot < 10; bot++) {
      print "User-agent: " (bot ? "bot" bot : "*")
      for (n = 0; n < 50; n++) print "Disallow: /section-" n "/private\nDisallow: /*?filter" n "="
      print last_line
    }
  }'
}

mkdir site sites
robots '' > site/old.txt
robots 'Disallow: /section-7/' > site/proposed.txt
awk 'BEGIN { for (n = 0; n < 10000; n++) print "/section-" n % 100 "/product-" n }' > site/pages.txt
for n in $(seq 80); do cp -R site "sites/$n"; done

start=$(date +%s)
code=0
"$PROGRAM" sites > out || code=$?
echo "eighty sites took $(( $(date +%s) - start )) s"

test "$code" = 1
test "$(grep -c '^ */section-7/product-' out)" = 80000
test "$(tail -n 1 out)" = \
  '80 sites audited: 80,000 verdicts changed (80,000 closed, 0 opened), 0 warnings in proposed files.'
