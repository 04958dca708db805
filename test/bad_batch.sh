#!/usr/bin/env bash
# Runs README.md's commands for clearing a bad batch, on a larger batch than it shows.
set -eu
command -v curl > /dev/null || { echo "curl isn't installed" > "$SKIP_FILE"; exit 0; }

# The commands are the lines that are indented by four spaces.
sed -n "s/:8080/:$PORT/; s/^    //p" "$(dirname "$0")/../README.md" > commands
eval "$(grep -e '^export ' -e '^as() ' commands)"
sed -n '/^field() /,$p' commands > batch
sed '/\/claims/q' batch > submit_three
sed '1,/\/claims/d; /\/release/q' batch > clear
sed '1,/\/release/d' batch > revive

# Posts a body a number of times. curl counts in the fragment, which it doesn't send.
repeat() { as "$2" "$3#[1-$1]" --json "$4"; }

expect_in() { as operator "$1" | grep -F "$2" || { echo "no $2 in $(as operator "$1")" >&2; false; }; }

"$PROGRAM" 2> log &
server=$!
trap 'kill $server; wait $server' EXIT
for _ in $(seq 600); do curl -sf "$URL/healthz" > /dev/null && break; sleep 0.05; done
exec > replies

source ./submit_three
repeat 2497 producer /jobs '{"kind":"mail","payload":"broken"}'
repeat 149 worker /claims '{"kinds":["mail"]}'
source ./clear
expect_in /kinds/mail '"waiting":0,"running":0,"done":0,"parked":2500}'

later=$(as producer /jobs --json '{"kind":"mail","payload":"good"}' | field id)
as worker /claims --json '{"kinds":["mail"]}'
as worker "/jobs/$later/attempts/1" -X PUT --json '{"outcome":"permanent_failure"}'
source ./revive
expect_in /kinds/mail '"waiting":2500,"running":0,"done":0,"parked":1}'
expect_in "/jobs/$later" '"state":"parked"'
if grep '"error"' replies >&2; then exit 1; fi
