#!/bin/sh
# Turns page parameters on for a site with a log of two million lines, in which a scan asks for
# 300,000 pages, and then off again during a probation whose table is full.
set -e
. "$(dirname "$0")/helpers.sh"

# scan PAGES STATUS
scan() {
  seq "$1" | sed "s|.*|::1 - - [$(stamp)] \"GET /index.php?p=scan-& HTTP/1.1\" $2 0|" >> access.log
}

relist() {
  stop_watcher
  echo '{"sites": [{"link": "bistro/current", "log": "access.log",
    "policy": {"page_parameters": '"$1"'}}]}' > sites.json
  saved=$(cksum < $records/state)
  start_watcher
  eventually is_saved_again
}

is_saved_again() { [ "$(cksum < $records/state)" != "$saved" ]; }

deploy a
visit '/index.php?p=gallery' 500 20
visit '/index.php?utm_source=ig&p=menu' 200 1700000
scan 300000 404
start_watcher
relist '["p", "lang"]'

sleep 1  # The log is read again without the second of a switch.
deploy b
eventually has_said 'On probation: b'
visit '/index.php?p=gallery' 500 5
visit '/index.php?p=menu' 404 100
eventually has_said 'Rolled back: b'
grep -q '^/index.php?p=menu .* 0 of 50 .* 100 of 100 .*CLEARLY WORSE' $records/0001-*.txt
grep -q '^/index.php?p=gallery .* 20 of 20 .* 5 of 5 .*already failing' $records/0001-*.txt

deploy c
eventually has_said 'On probation: c'
sleep 1
scan 300000 404
sleep 2
relist '[]'
visit '/index.php?p=menu' 200 100
eventually has_said 'Approved: c'
grep VmHWM "/proc/$watcher/status"
stop_watcher
