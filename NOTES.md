# Notes

## Open questions
- **Should a warehouse's unanswered credits be limited in number, as well as in bytes?** One that reads its lines and never answers can be owed four intervals' worth of its limit, and each credit stays in memory. If a slow job needs only a few bytes there in each interval, that can be millions of credits after some hours, which rule 17 doesn't allow for. A limit on their number would be a new reason to refuse a warehouse credit, so there's none yet.

## Rules that must always hold
1. My warehouse is never given more credit in an interval than its limit, and all warehouses together are never given more than the server's.
2. My job is released only when every one of its files has arrived whole and matches its checksum, and what I fetch is what was checked.
3. Once my job has waited past its limit, no smaller job gets ahead of it, or gets credit that it needs, unless that job reached its own limit first. Lowering its limit afterwards doesn't make it first. The exceptions are these:
   - If I raise my job's limit, this only holds from when it reaches the new one.
   - A smaller job may finish first on capacity that wouldn't have helped mine.
   - If my job needs a warehouse that has been removed from `--links`, it gets no credit, and others pass it.
   - If a warehouse's limit is set too high, my job's bytes can wait there behind other jobs'.
4. Until then, the job with the shortest bottleneck goes first, its files at each warehouse together get just enough to finish alongside, and what's spare goes to later jobs.
5. My job's account explains all the time that it waited, and doesn't blame a link for the server's own delays.
6. What the server has accepted survives a crash, and nobody else can read, fill or delete my job.
7. However many jobs are waiting, the server can save their progress and start again.
8. However often it reconnects, a warehouse that never answers gets at most four intervals' worth of credit while the server runs, and then one byte for each connection.
9. A file that I booked is released only with the size and SHA-256 that its own warehouse described after I submitted the job.
10. Whatever a warehouse describes, no file exceeds its booking's `max`, and no planner its quota.
11. Until it's overdue, a job that's waiting for a description takes no credit that my job needs for its pace.
12. A new limit that got `OK` survives a crash.
13. Only I can change my job's limit.
14. Changing my job's limit loses none of its uploads, descriptions or account.
15. My job's own files never cost it an interval beyond what its bottleneck needs.
16. One `READY` alone never verifies my booked file as empty, or fails my job as `too_large`.
17. With the memory that it had when it accepted them, the server can schedule all of its jobs, also after a restart.

## Other rules
- The planner gives each file's size and checksum or books it, and sets its job's limit on waiting, which counts from submission, even if it's changed later. A repeated `SUBMIT` is compared with the first limit, and never changes the current one. A planner that gives every job a limit of 0 gets first come, first served, ahead of the others.
- "Just enough" is literal, even on an idle server. Only a job that's being held up gets capacity that nobody else wants.
- Overdue jobs go in the order that they reached their limits, whatever their sizes and whenever they arrived. A job that `LIMIT` makes overdue reaches its limit at that moment, so it goes behind those that already are.
- An overdue job keeps its place if its limit is repeated or lowered. If it's raised to one that the job has also passed, the job counts from when it passed that, unless that would move it forward. A job that's put back on time loses its place for good.
- A repeated `LIMIT` gets `not_waiting` if the job has ended meanwhile, even though the first was saved.
- The stated limits are trusted, and uplinks aren't measured.
- Every planner may read every file that a warehouse serves.
- Waiting files all slow every interval. No part of the server's memory is kept for any one planner, so one can fill it, and the others get `server_full` until it deletes some jobs.
- Jobs whose bottlenecks take the same number of intervals go by the bytes that they have left, and then by arrival. Jobs that become overdue at the same moment go by arrival.
- Of links that take a job equally long, its account names the warehouse of the earliest file, and the server's link last.
- A job's share at each warehouse is first rounded down to whole bytes. Then the shares are rounded up, in the order of `--links`, for as long as the server's link has room. So a tiny share can finish early, or get nothing in an interval.
- A job that can't move on one link, because its warehouse is offline or earlier jobs fill it, gets only what no other job needs for its pace, until it's overdue. So does one with an undescribed file, which is ordered by its other files.
- Intervals are at least their length apart, and a late one isn't made up for. The first is one interval after startup, and their numbers start again then.
- Credit isn't taken back when an interval ends, or when a job becomes overdue or has its limit changed. So bytes can arrive later than their interval.
- Credit ends with its connection, and those bytes are asked for again. A warehouse's new connection closes its old one. Credit that's lost that way follows README.md's trial rule, even if the server hadn't sent it yet.
- A whole answer counts for its connection once it has been read, even if it can't be saved. The trial ends when that answer is saved, or when the connection ends.
- A job is `awaiting` a warehouse on trial, and not `behind`, if an earlier job has that warehouse's byte, or if a byte in each interval would slow it even if it went first. A job that needs only the trial's one byte keeps its usual cause.
- A warehouse still has to answer credit for a job that has failed or been deleted. The answer is ignored.
- An ordinary file that doesn't match its SHA-256 is asked for again from the start, and its report line counts `bad_copies`. The third fails the job. To try a failed job again, delete it and submit it.
- A booked file's copy is bad if it doesn't match its description, or if credit for it is answered `MISSING`. Answers to the rest of its credit are ignored, and the file is undescribed again. That goes for the third too, which fails the job as `corrupt` or `missing`.
- An empty file is verified at submission, or when its description counts if it was booked, even `upto 0`. One with any other SHA-256 than the empty file's is a `bad_request`.
- A booked file counts as its `max` against the quota until it's verified, even in a job that has failed. A file that's described as too large stays `0/?`.
- `WANT` lines go out with an interval, ahead of its credit, and also to a warehouse on trial. Jobs share one only if they need it in the same interval, so a later job gets another. A file that's described before then gets none, and a `WANT` is never taken back.
- Any line from a warehouse that starts with `READY` and isn't a valid one is a `bad_request`, wanted or not. What came before it still counts.
- A `READY` counts from when the server reads it, and carries no number. So one that's still on its way when a job is submitted describes that job's file too. The job then gets that export if the warehouse still has it, and a bad copy if not, unless README.md's rule for an empty or too large one applies.
- That rule goes by booking, so one `READY` can count for one job and be the first for another. The first needn't follow a `WANT`. More of them before the new `WANT` is sent change nothing, and bring no other. A `WANT` counts as sent when the server begins to write it, with at most 99 others.
- A `READY` is saved 500 jobs at a time. If a crash or the end of its connection cuts that short, the next connection is sent a `WANT` for the rest.
- Like other causes, `not_ready` begins and ends with an interval, and not at the moment of a bad copy or a `READY`.
- A job never expires. One that needs a warehouse that has been removed from `--links`, even just for a description, gets no credit, overdue or not, and isn't failed. It waits as `offline`.
- Time that the server is down counts toward a job's limit. Setting the machine's clock back doesn't undo any waiting, though up to an interval of it goes uncounted. Setting it forward counts as waiting.
- `server_down` lasts from a run's last saved change until the next run's first interval. If jobs are waiting and the disk is full at startup, intervals don't begin until there's room.
- An interval may run over by a tenth. Time beyond that is `server_late` for every waiting job, except one that's still `starting` or in `server_down`.
- A waiting job's times in `STATUS` are as of the last saved change. That's at most an interval ago, unless the server is late. An account never names another job, and no reply depends on another planner's job names, file names or contents. Its times do show when others were using the server, and `server_full` shows how many jobs and files they hold.
- A planner is disconnected after a minute without a request, unless it's in `WAIT`. Closing its sending side ends a `WAIT`. A warehouse may be silent for a minute in the middle of an answer.
- If a job is deleted or the disk fails during a `FETCH`, the connection may end before `size` bytes have been sent.
