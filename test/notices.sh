#!/bin/sh
# Sends notices through real commands, which record, fail, hang or leave a child behind.
set -e
. "$(dirname "$0")/helpers.sh"

cat > tell <<'END'
#!/bin/sh
echo "this is discarded" >&2
case $(cat conduct) in
  broken) exit 1 ;;
  hangs)
    setsid sleep 3600 &
    echo "$$ $!" > "hanging.$PROBATION_KIND"
    exec sleep 3600 ;;
  background)
    exec 3<&0
    (for _ in $(seq 600); do [ -e may-send ] || sleep 0.1; done; touch sent-later) <&3 &
    touch "queued.$PROBATION_KIND"
    exit 0 ;;
esac
cat > "message.$PROBATION_KIND"
echo "$PROBATION_SITE $PROBATION_KIND $1" >> told
END
chmod +x tell
: > told
echo '{"notify": ["./tell", "$HOME;"], "sites": [{"link": "bistro/current", "log": "access.log"}]}' \
  > sites.json

has_told() { [ "$(cut -d ' ' -f 2 told | xargs)" = "$*" ]; }
status() { "$PROGRAM" status --root www --config sites.json; }
has_waiting() { [ "$(status | sed -n 's/^Notices waiting: //p')" = "$1" ]; }
is_gone() { for pid in $(cat "$1"); do ! grep -qs sleep "/proc/$pid/cmdline" || return 1; done; }

try_release() {
  deploy "$1"
  eventually has_said "On probation: $1,"
}

kill_watcher() {
  kill -9 "$watcher"
  wait "$watcher" 2> /dev/null || true
}

deploy v1
visit /menu 200 40
echo broken > conduct
start_watcher

# Notices that fail outlast a kill, and a release's name never reaches a shell.
try_release 'v2; touch oops'
visit /menu 500 3
eventually has_said "Couldn't deliver a notice (warning): it exited with 1"
try_release v3
visit /menu 200 100
eventually has_said 'Approved: v3'
eventually has_waiting 2
kill_watcher
echo works > conduct
start_watcher
eventually has_told canceled approved
eventually has_waiting ''
grep -qxF 'bistro/current approved $HOME;' told || fail "the command wasn't run as written"
cmp message.canceled $records/0001-*-canceled.txt
[ ! -e oops ] || fail "a release's name was run"

# test-notify works beside the watcher.
[ "$("$PROGRAM" test-notify --root www --config sites.json 2>&1)" = "bistro/current: delivered" ]
has_told canceled approved test || fail "there was no test notice"

# A command that hangs holds up no rollback, and is killed with its children after 30 seconds.
echo hangs > conduct
try_release v4
visit /menu 500 3
eventually test -s hanging.warning
visit /menu 200 7
visit / 200 90
eventually has_said 'Rolled back: v4'
sleep 20
if is_gone hanging.warning; then fail "the command was killed early"; fi
eventually test -s hanging.rolled-back
is_gone hanging.warning || fail "a command outlived its time limit"

# Neither a stop nor a kill leaves it running, or loses its notice.
stop_watcher
is_gone hanging.rolled-back || fail "a command outlived the watcher"
rm hanging.rolled-back
start_watcher
eventually test -s hanging.rolled-back
kill_watcher
eventually is_gone hanging.rolled-back
has_waiting 1 || fail "a notice was lost"

# A message that's too long for a pipe is delivered, though it's never read. The command's child
# holds the pipe, and goes on running.
echo works > conduct
start_watcher
eventually has_told canceled approved test rolled-back
try_release v5
echo background > conduct
long=$(printf '%02000d' 0)
for page in $(seq 40); do visit "/$page/$long" 500 1; done
eventually test -e queued.warning
try_release "$(printf './%.0s' $(seq 1900))v6"
eventually test -e queued.canceled
timeout=$(($(date +%s) + 20))
eventually has_waiting ''
[ "$(date +%s)" -lt $timeout ] || fail "the delivery waited for the command's child"
[ "$(cat $records/0004-*-canceled.txt | wc -c)" -gt 65536 ] || fail "the message fitted in a pipe"
if has_said "Couldn't deliver" || has_said discarded; then fail "something was logged"; fi
stop_watcher
touch may-send
eventually test -e sent-later
