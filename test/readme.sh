#!/usr/bin/env bash
# Runs the commands in README.md against the built program, and checks how the bad batch ends up.
set -eu
command -v curl > /dev/null || { echo "curl isn't installed" > "$SKIP_FILE"; exit 0; }

# The commands are the lines that are indented by four spaces.
sed -n "s/:8080/:$PORT/; s/^    //p" "$(dirname "$0")/../README.md" > commands
eval "$(sed '/^tmp\/main$/,$d' commands)"
"$PROGRAM" 2> log &
server=$!
trap 'kill $server; wait $server' EXIT
for _ in $(seq 600); do curl -sf "$URL/healthz" > /dev/null && break; sleep 0.05; done

bash -e <(sed '1,/^tmp\/main$/d' commands) > replies
cat replies
if grep '"error"' replies; then exit 1; fi
grep -q '"name":"reindex","submitted":1,' replies
grep -q '"waiting":0,"running":0,"done":1,"parked":3},"pauses":0,"paused":false,"held":false' replies
tail -1 replies | grep -q '"waiting":3,"running":0,"done":1,"parked":0'
