#!/bin/sh
# Starts on a log of two million lines, and judges a release during a scan of 300,000 paths.
set -e
. "$(dirname "$0")/helpers.sh"

scan() {
  seq "$1" | sed "s|.*|::1 - - [$(stamp)] \"GET /scan/$2/& HTTP/1.1\" 404 0|" >> access.log
}

deploy a
visit /menu 200 1700000
scan 300000 before
start_watcher

deploy b
eventually has_said 'On probation: b'
scan 300000 after
visit /menu 404 100
eventually has_said 'Rolled back: b'
is_live a || fail "the earlier link wasn't restored"
grep VmHWM "/proc/$watcher/status"
stop_watcher
[ "$(wc -c < $records/state)" -lt 4000000 ] || fail "the state grew with the scan"
