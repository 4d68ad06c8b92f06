# Helpers for the scripts that run the built program, $PROGRAM, in an empty folder.
set -eu

mkdir -p www/bistro
: > access.log
echo '{"sites": [{"link": "bistro/current", "log": "access.log"}]}' > sites.json
records=www/bistro/current.probation
watcher=
trap '[ -z "$watcher" ] || kill "$watcher"' EXIT

fail() {
  echo "$1"
  cat watcher.err
  exit 1
}

# Waits up to 30 seconds for a command to succeed.
eventually() {
  for _ in $(seq 600); do
    if "$@"; then return; fi
    sleep 0.05
  done
  fail "this never came true: $*"
}

start_watcher() {
  "$PROGRAM" watch --root www --config sites.json 2> watcher.err &
  watcher=$!
  eventually has_said Watching
  eventually test -f $records/state  # It's first saved once the log has been read.
}

stop_watcher() {
  kill "$watcher"
  wait "$watcher" || fail "the watcher exited with $?"
  watcher=
}

stamp() { LC_ALL=C TZ=XXX-2 date '+%d/%b/%Y:%H:%M:%S %z'; }

# visit PATH STATUS TIMES [LOG]
visit() {
  line="203.0.113.9 - - [$(stamp)] \"GET $1 HTTP/1.1\" $2 512 \"-\" \"Mozilla/5.0 (X11; Linux)\""
  yes "$line" | head -n "$3" >> "${4:-access.log}"
}

deploy() {
  (cd www/bistro && mkdir -p "$1" && touch "$1/index.html")
  ln -sfn "$1" www/bistro/current
}

has_said() { grep -qF -- "$1" watcher.err; }
is_live() { [ "$(readlink www/bistro/current)" = "$1" ]; }
