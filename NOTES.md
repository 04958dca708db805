# Notes

## Open questions
SPEC.md is silent on these, so each has an answer for now.

- **Does a failed trial use one of the job's attempts?** No. Otherwise a long outage would park the
  jobs that were picked as trials. The price is that a kind whose every job always fails temporarily
  stays paused, and parks none of them, until one job succeeds.
- **Do permanent failures count toward a pause?** Yes, since a broken worker could otherwise park a
  whole backlog. The price is that a run of bad payloads pauses a healthy kind, and then leaves it
  at one trial every 30 seconds until a good job's turn comes.
- **When has a kind recovered?** At its first successful trial. Asking for several in a row would let
  a few hopeless jobs keep a quiet kind paused for good.
- **How long are finished jobs kept?** For good, with their payloads and histories, on disk.

## Rules that must always hold
1. A job that waits out a pause loses none of its attempts.
2. A paused kind has at most one trial job out at a time, and hands out nothing else.
3. Every submitted job is counted as exactly one of waiting, running, done or parked. None is lost.
4. A job is with one worker at a time, and a job that's done never runs again.
5. A job that keeps failing waits longer each time, and is parked when its attempts are used up.
6. Every attempt that has ended is in its job's history, and is never rewritten.
