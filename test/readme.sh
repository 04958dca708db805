#!/usr/bin/env bash
# Runs the commands in README.md against the built program, and checks how the bad batch ends up.
set -eu
source "$(dirname "$0")/harness.bash"

start_server
bash -e <(sed '1,/^tmp\/main$/d' commands) > replies
cat replies
if grep '"error"' replies; then exit 1; fi
grep -qxF '{"submitted":1,"counts":{"waiting":0,"running":0,"done":1,"parked":0}}' replies
grep -q '"name":"reindex","submitted":1,' replies
grep -q '"waiting":0,"running":0,"done":1,"parked":3},"pauses":0,"paused":false,"held":false' replies
tail -1 replies | grep -q '"waiting":3,"running":0,"done":1,"parked":0'
