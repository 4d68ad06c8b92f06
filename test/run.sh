#!/bin/sh
# Takes a site through an evening of deployments, with real links, log rotation and signals.
set -e
. "$(dirname "$0")/helpers.sh"

# The first release is outside the root, and is named by its absolute path.
first=$PWD/first
deploy "$first"
visit /menu 200 60
visit /gallery 500 10
start_watcher

code=0
"$PROGRAM" watch --root www --config sites.json 2> second.err || code=$?
[ "$code" = 1 ] && grep -q 'already being watched' second.err || fail "a second watcher started"

# A release that breaks the menu is rolled back, though the log is rotated meanwhile.
deploy releases/2
eventually has_said 'On probation: releases/2'
visit / 200 50
mv access.log access.log.1
visit /menu 404 3 access.log.1
visit / 200 44
sleep 1.5
visit /menu 404 2 access.log.1
sleep 2.5
is_live releases/2 || fail "a verdict was reached on 99 requests"
visit / 200 1
eventually has_said 'Rolled back: releases/2'
is_live "$first" || fail "the earlier link wasn't restored"
grep -q '^/menu .* 0 of 50 .* 5 of 5 .*CLEARLY WORSE' $records/0001-*-rolled-back.txt

# A deployment in two steps is noticed too, and its probation survives a kill and a truncated log.
rm www/bistro/current
deploy releases/3
eventually has_said 'On probation: releases/3'
sleep 1
kill -9 "$watcher"
wait "$watcher" 2> /dev/null || true
: > access.log
visit /gallery 500 200
visit /menu 200 100
start_watcher
eventually has_said 'Approved: releases/3'
grep -q '^/gallery .*already failing' $records/0002-*-approved.txt

# A link to nowhere is rolled back to the release that was approved.
ln -sfn releases/typo www/bistro/current
eventually has_said 'On probation: releases/typo'
visit /menu 404 100
eventually is_live releases/3
eventually has_said 'Rolled back: releases/typo'

# A release that has become a link to the live link isn't restored.
deploy releases/4
eventually has_said 'On probation: releases/4'
rm -r www/bistro/releases/3
ln -s "$PWD/www/bistro/releases/../current" www/bistro/releases/3
visit /menu 500 100
eventually has_said 'NOT rolled back: releases/4'
[ -f www/bistro/current/index.html ] || fail "the site is down"
stop_watcher

"$PROGRAM" status --root www --config sites.json > status
grep -qx 'bistro/current: releases/4 is live and trusted.' status
[ "$(LC_ALL=C ls -A www/bistro | xargs)" = "current current.probation releases" ] || fail "files were left"
