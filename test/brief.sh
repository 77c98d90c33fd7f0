#!/bin/sh
# Runs --brief on a site with many pages, and on one with very deep ones.
set -eu
. "$(dirname "$0")/helpers.sh"

# Checks that each of the 25 crawlers gets just this line.
expect_line() {
  code=0
  "$PROGRAM" site --brief > out || code=$?
  test "$code" = 1
  test "$(grep -c '^        ' out)" = 25
  test "$(grep -cx "        $1" out)" = 25
}

mkdir site
: > site/old.txt
{ agents $(seq -f 'ai%g' 25); echo 'Disallow: /blog'; } > site/proposed.txt
awk 'BEGIN { for (n = 0; n < 37000; n++) print "/blog/" n % 100 "/post-" n "/" }' > site/pages.txt
expect_line 'every listed page'

echo / >> site/pages.txt
expect_line 'everything under /blog/ (37,000 pages)'

# These would take minutes if each folder's whole path were hashed.
awk 'BEGIN {
  print "/"
  for (n = 0; n < 3; n++) {
    printf "/blog/%d", n
    for (depth = 0; depth < 100000; depth++) printf "/a"
    print ""
  }
}' > site/pages.txt
expect_line 'everything under /blog/ (3 pages)'
