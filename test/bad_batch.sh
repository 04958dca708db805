#!/usr/bin/env bash
# Runs README.md's commands for clearing a bad batch, on batches of several sizes. Each has to be
# parked whole and revived whole, and no other job may change.
set -eu
source "$(dirname "$0")/harness.bash"

eval "$(grep '^as() ' commands)"
sed -n '/^field() /,$p' commands > batch
sed '/\/claims/q' batch > submit_three
sed -n '1,/\/claims/d; /\/hold/q; p' batch > before_hold
sed -n '/\/hold/,/\/release/p' batch > clear
sed '1,/\/release/d' batch > revive
eval "$(grep '^field() ' batch)"

# Posts a body a number of times. curl counts in the fragment, which it doesn't send.
repeat() { as "$2" "$3#[1-$1]" --json "$4"; }

expect_in() { as operator "$1" | grep -F "$2" || { echo "no $2 in $(as operator "$1")" >&2; false; }; }

claim() { as worker /claims --json '{"kinds":["mail"]}' | field id; }
fail() { as worker "/jobs/$1/attempts/1" -X PUT --json '{"outcome":"permanent_failure"}'; }

# Adds three jobs that aren't in the batch: a parked one, a running one and a waiting one.
add_good_jobs() {
  for priority in 100 100 0; do
    as "$1" /jobs --json '{"kind":"mail","payload":"good","priority":'$priority'}' | field id >> good
  done
  fail "$(claim)"
  claim
}

show_good_jobs() { for id in $(cat good); do as operator "/jobs/$id"; done; }

# Takes the batch's size, and how many of its jobs are running.
check() (
  DATA=data-$1-$2 PRODUCER_TOKENS=$PRODUCER_TOKENS,blog:blog-token-change-me start_server
  exec > replies
  : > good

  add_good_jobs producer
  source ./submit_three
  add_good_jobs blog
  repeat $(($1 - 3)) producer /jobs '{"kind":"mail","payload":"broken"}'
  fail "$(claim)"  # One of the batch is parked already.
  repeat $(($2 - 1)) worker /claims '{"kinds":["mail"]}'
  source ./before_hold
  add_good_jobs producer

  before=$(show_good_jobs)
  source ./clear
  expect_in /kinds/mail '"waiting":3,"running":3,"done":0,"parked":'$(($1 + 3))'}'
  diff <(echo "$before") <(show_good_jobs) >&2

  add_good_jobs producer
  before=$(show_good_jobs)
  source ./revive
  expect_in /kinds/mail '"waiting":'$(($1 + 4))',"running":4,"done":0,"parked":4}'
  diff <(echo "$before") <(show_good_jobs) >&2
  if grep '"error"' replies >&2; then exit 1; fi
)

check 2500 150
check 5 2
check 1000 97    # With the good jobs, the running ones just fill a page.
check 1002 1001  # They take more than the largest page, and more than one call for many jobs.
