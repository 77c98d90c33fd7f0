#!/bin/sh
# Tests the built program on real files: its exit codes, links and lost output.
set -eu

audit() {
  wanted=$1
  shift
  code=0
  "$PROGRAM" "$@" > out 2> err || code=$?
  [ "$code" = "$wanted" ] || { echo "$*: exited with $code, not $wanted"; cat out err; exit 1; }
}

mkdir -p sites/a elsewhere
printf '# caf\351\r\nUser-agent: *\r\nDisallow: /admin\r\n' > sites/a/old.txt
cp sites/a/old.txt sites/a/proposed.txt
printf '/\n/admin\n/shop\n' > sites/a/pages.txt
audit 0 sites

echo 'Disallow: /sh' >> sites/a/proposed.txt
audit 1 sites
grep -q 'CLOSES 1 page because proposed.txt:4 now applies' out

# A link is followed within the folder that it's in, or if it's named itself.
cp sites/a/*.txt elsewhere
ln -s a sites/linked
ln -s ../elsewhere sites/outside
ln -s gone sites/broken
audit 1 sites/outside
audit 2 sites
grep -q "^2 sites audited: .* 2 couldn't be read" out
grep -q sites/outside err
grep -q sites/broken err

# A broken link named expect.txt is reported once. Its site is only audited without --expect.
ln -s gone elsewhere/expect.txt
audit 2 elsewhere
grep -q "^1 site audited: .* 1 couldn't be read" out
audit 2 elsewhere --expect /dev/null
grep -q "^0 sites audited: .* 1 couldn't be read" out
rm elsewhere/expect.txt

# These links make 3^20 paths to the innermost site, and loops at each level.
site=nested
for _ in $(seq 20); do
  mkdir -p $site/inner
  cp elsewhere/*.txt $site
  ln -s inner $site/a
  ln -s inner $site/z
  ln -s . $site/itself
  site=$site/inner
done
cp elsewhere/*.txt $site
audit 1 nested
grep -q "^$site (3 pages)" out

# A report that was lost doesn't look like a finished audit.
if [ -c /dev/full ]; then
  code=0
  "$PROGRAM" sites/a > /dev/full 2> err || code=$?
  test "$code" = 2
fi

# Nor does one whose reader left early. This report is too long to fit in a pipe.
seq 100000 | sed 's|^|/shop/|' > sites/a/pages.txt
{ "$PROGRAM" sites/a || echo $? > code; } | head -n 1 > out
test "$(cat code)" = 141
