#!/bin/sh
# Starts on a log of two million lines, and judges a release during a scan of 300,000 paths. Then
# it carries a failing page through a table that's full of others.
set -e
. "$(dirname "$0")/helpers.sh"

# scan PATHS NAME [STATUS]
scan() {
  seq "$1" | sed "s|.*|::1 - - [$(stamp)] \"GET /scan/$2/& HTTP/1.1\" ${3:-404} 0|" >> access.log
}

deploy a
visit /menu 200 1700000
scan 300000 before
start_watcher

deploy b
eventually has_said 'On probation: b'
scan 300000 after
visit /menu 404 100
eventually has_said 'Rolled back: b'
is_live a || fail "the earlier link wasn't restored"

visit /gallery 500 20
scan 300000 crashing 500
sleep 2  # Unread lines from the second of a switch count for neither release.
deploy c
eventually has_said 'On probation: c'
scan 300000 again
visit /menu 200 100
eventually has_said 'Approved: c'
deploy d
eventually has_said 'On probation: d'
visit /gallery 500 5
visit /menu 200 100
eventually has_said 'Approved: d'
grep -q '^/gallery .* 20 of 20 .* 5 of 5 .*already failing' $records/0003-*-approved.txt
grep VmHWM "/proc/$watcher/status"
stop_watcher
[ "$(wc -c < $records/state)" -lt 4000000 ] || fail "the state grew with the scan"
