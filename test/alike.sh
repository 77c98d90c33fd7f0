#!/bin/bash
# Checks that crawlers with the same rules take little longer to compare than one or two of them.
set -eu
. "$(dirname "$0")/helpers.sh"

many_rules() {
  seq 0 999 | awk '{ print "Disallow: " ($1 % 2 ? "/section-" $1 "/private" : "/*?filter" $1 "=") }'
}

# Audits the site four times, and prints the milliseconds of processor time, which other load on
# the machine hardly affects.
time_audit() {
  local TIMEFORMAT=%3U
  { time "$PROGRAM" site site site site "$@" > out; } 2>&1 | tr -d '.,'
  return "${PIPESTATUS[0]}"
}

# Takes a title, the end of the report's last line, and the options that both runs get.
check() {
  local title=$1 summary=$2 few all
  shift 2
  few=$(time_audit "$@" -c bot1 -c '*')
  all=$(time_audit "$@")
  echo "$title: $((10#$all)) ms for all the crawlers, and $((10#$few)) ms for two"
  [[ $(tail -n 1 out) == *"$summary" ]]

  # The aim is twice as long at most. The rest allows for noise.
  (( 10#$all <= 3 * 10#$few ))
}

bots=$(seq -f 'bot%g' 25)
mkdir site
pages > site/pages.txt

{ agents '*' $bots; many_rules; } > site/old.txt
{ cat site/old.txt; echo 'Allow: /'; } > site/proposed.txt
check 'an edit that matches every page' '(0 closed, 0 opened), 0 warnings in proposed files.'

{ agents '*'; many_rules; } > site/old.txt
{ cat site/old.txt; agents $bots; echo 'Disallow: /'; } > site/proposed.txt
echo "closed $(echo $bots | tr ' ' ,) /" > policy.txt
check 'shut out' '1,000,000. Other changes: 0. Unmet expectations: 0.' --expect policy.txt

{ agents '*' $bots; echo 'Disallow: /admin/'; } | tee site/old.txt > site/proposed.txt
pages | sed 's/.*/open * &$/' > site/expect.txt
check 'a line for each page' ' 0. Other changes: 0. Unmet expectations: 0.' --expect /dev/null
rm site/expect.txt

# They may get those rules from groups of their own, on different lines.
for bot in '*' $bots; do agents "$bot"; many_rules | sed -n 1,600p; done > site/old.txt
awk '{ print } /^User-agent/ { print "Allow: /" }' site/old.txt > site/proposed.txt
check 'a group each' '(0 closed, 0 opened), 0 warnings in proposed files.'

# They may share the rules of just one version, and each have an expectation of its own.
{ agents '*'; many_rules; } > site/old.txt
{ cat site/old.txt; for bot in $bots; do agents $bot; echo "Disallow: /$bot"; done; } > site/proposed.txt
{ echo 'open * /'; for bot in $bots; do echo "closed $bot /$bot"; done; } > policy.txt
check 'a rule each' ' 0. Other changes: 0. Unmet expectations: 0.' --expect policy.txt

# Every rule may be replaced, and every change expected by a line of its own.
{ agents '*' $bots; many_rules; } > site/old.txt
{ agents '*' $bots; many_rules | sed 's/$/x/'; echo 'Disallow: /section-'; } > site/proposed.txt
pages | sed 's/.*/closed * &$/' > site/expect.txt
check 'a rewrite' '1,040,000. Other changes: 0. Unmet expectations: 0.' --expect /dev/null
