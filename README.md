# Background jobs with retries

An HTTP job queue that retries failures with growing delays, pauses a kind of job when most of its
attempts fail, and reopens it through trial jobs.
