# Notes

There are no open questions about the spec.

## Rules that must always hold
1. **Limits.** My warehouse is never given more credit in an interval than its limit, and all warehouses together are never given more than the server's.
2. **Release.** My job is released only when every one of its files has arrived whole and matches its checksum, and what I fetch is what was checked. For a file that I booked, that's the size and SHA-256 that its own warehouse described after I submitted the job.
3. **No overtaking.** Once my job has waited past its limit, no smaller job gets ahead of it, or gets credit that it needs, unless that job reached its own limit first. Lowering its limit afterwards doesn't make it first. The exceptions are these:
   - If I raise my job's limit, this only holds from when it reaches the new one.
   - A smaller job may finish first on capacity that wouldn't have helped mine.
   - If my job needs a warehouse that has been removed from `--links`, it gets no credit, and others pass it.
   - If a warehouse's limit is set too high, my job's bytes can wait there behind other jobs'.
4. **Pace.** Of the jobs that aren't overdue, the one with the shortest bottleneck goes first. My job's files at each warehouse together get just enough to finish alongside its bottleneck, and never cost it an interval beyond what that needs. What's spare goes to later jobs. A job that's waiting for a description takes no credit that mine needs for its pace, until it's overdue.
5. **Accounts.** My job's account explains all the time that it waited, and doesn't blame a link or a warehouse for time in which the server was late with its intervals. But a server that's slow to save can show as `awaiting` or `not_ready`, an outage can show as `server_late`, and the wait includes any time by which the clock was set forward, even to put it right.
6. **My job is safe.** What the server has accepted survives a crash, and that includes a new limit that got `OK`. A new limit loses none of my job's uploads, descriptions or account. Nobody else can read, fill or delete my job, or change its limit.
7. **Memory.** With the memory that it had when it accepted them, the server can schedule all of its jobs and start again, and it can save their progress while its disk is sound and has room. The exception is a warehouse that reads its credit and never answers. Its unanswered credits are limited in bytes but not in number, and each one stays in memory.
8. **Silence.** However often it reconnects, a warehouse that never answers gets at most four intervals' worth of its own limit while the server runs, and then one byte for each connection.
9. **Descriptions.** Whatever a warehouse describes, no file exceeds its booking's `max`, and no planner its quota. One `READY` alone never verifies my booked file as empty, or fails my job as `too_large`.

## Other rules

### Order and pace
- Jobs whose bottlenecks take the same number of intervals go by the bytes that they have left, and then by arrival. Jobs that become overdue at the same moment go by arrival. So a planner that gives every job a limit of 0 gets first come, first served, ahead of the others.
- An overdue job keeps its place if its limit is repeated or lowered. If it's raised to one that the job has also passed, the job counts from when it passed that, unless that would move it forward. A job that's put back on time loses its place for good.
- "Just enough" is literal, even on an idle server. Only a job that's being held up gets capacity that nobody else wants.
- A job that can't move on one link, because its warehouse is offline or earlier jobs fill it, gets only what no other job needs for its pace, until it's overdue.
- A job's share at each warehouse is first rounded down to whole bytes. Then the shares are rounded up, in the order of `--links`, for as long as the server's link has room. So a tiny share can finish early, or get nothing in an interval.
- A job never expires. One that needs a warehouse that has been removed from `--links`, even just for a description, isn't failed, and waits as `offline`.

### Credit and answers
- A late interval isn't made up for. The first is one interval after startup, and their numbers start again then. If jobs are waiting and the disk is full at startup, intervals don't begin until there's room.
- Credit isn't taken back when an interval ends or the order of jobs changes, so bytes can arrive later than their interval. Credit for a job that has failed or been deleted has to be answered too, and the answer is ignored.
- Credit ends with its connection, and those bytes are asked for again. A warehouse's new connection closes its old one. Credit that's lost that way can start a trial, even if the server hadn't sent it yet.
- A whole answer counts for its connection once it has been read, even if it can't be saved. The trial ends when that answer is saved, or when the connection ends.

### Files
- An ordinary file that doesn't match its SHA-256 is asked for again from the start, and its report line counts `bad_copies`. The third fails the job. To try a failed job again, delete it and submit it.
- A booked file's third bad copy leaves it undescribed, as the others do, and fails the job as `corrupt` or `missing`. A file that's described as too large stays `0/?`. Either way, it counts as its `max` against the quota until the job is deleted.
- An empty file is verified at submission, or when its description counts if it was booked, even `upto 0`. One with any other SHA-256 than the empty file's is a `bad_request`.

### `WANT` and `READY`
- `WANT` lines go out with an interval, and also to a warehouse on trial. Jobs share one only if they need it in the same interval, so a later job gets another. A file that's described before then gets none, and a `WANT` is never taken back.
- Any line from a warehouse that starts with `READY` and isn't a valid one is a `bad_request`, wanted or not. What came before it still counts.
- A `READY` that's still on its way when a job is submitted describes that job's file too. The job then gets that export if the warehouse still has it, and a bad copy if not, unless README.md's rule for an empty or too large one applies.
- That rule goes by booking, so one `READY` can count for one job and be the first for another. The first needn't follow a `WANT`. More of them before the new `WANT` is sent change nothing, and bring no other. A `WANT` counts as sent when the server begins to write it, with at most 99 others.
- A `READY` is saved 500 jobs at a time. If a crash or the end of its connection cuts that short, the next connection is sent a `WANT` for the rest.

### Accounts
- A cause begins and ends with an interval, and not at the moment of a bad copy or a `READY`.
- Of links that take a job equally long, its account names the warehouse of the earliest file, and the server's link last.
- A job is `awaiting` a warehouse on trial, and not `behind`, if an earlier job has that warehouse's byte, or if a byte in each interval would slow it even if it went first. The trial isn't the cause for a job that needs only its one byte, and gets it.
- Time that the server is down counts toward a job's limit. `server_down` lasts from a run's last saved change until the next run's first interval.
- Setting the machine's clock back doesn't undo any waiting, though up to an interval of it goes uncounted.
- An interval may run over by a tenth. Time beyond that is `server_late` for every waiting job, except one that's still `starting` or in `server_down`.
- A waiting job's times in `STATUS` are as of the last saved change. That's at most an interval ago, unless the server is late.

### Planners and connections
- No reply depends on another planner's job names, file names or contents, but `server_full` shows how many jobs and files they hold. No memory is kept for any one planner, so one can fill the server for the others.
- A repeated `LIMIT` gets `not_waiting` if the job has ended meanwhile, even though the first was saved.
- A planner is disconnected after a minute without a request, unless it's in `WAIT`. Closing its sending side ends a `WAIT`. A warehouse may be silent for a minute in the middle of an answer.
- If a job is deleted or the disk fails during a `FETCH`, the connection may end before `size` bytes have been sent.
