# Notes

## Open questions
- **Who knows a file's size and checksum?** The spec doesn't say. The planner gives both when it submits the job, since the bottleneck can't be found without sizes. So a warehouse has to publish them to the planner some other way.
- **Who sets a job's limit on waiting?** Its planner does, and it counts from submission. A planner that gives every job a limit of 0 gets first come, first served, ahead of the others.
- **May a smaller job finish before an overdue one?** Yes, but only on capacity that wouldn't have helped the overdue job. The other reading would leave every link idle while one overdue job waits for a warehouse that's offline.
- **Does a job get capacity that nobody else wants?** Not while it's going as fast as its bottleneck allows: "just enough" is taken literally, even for the only job on the server. A job that's being held up does.

## Rules that must always hold
1. My warehouse is never given more credit in an interval than its limit, and all warehouses together are never given more than the server's.
2. My job is released only when every one of its files has arrived whole and matches its checksum, and what I fetch is what was checked.
3. Once my job has waited past its limit, no smaller job gets ahead of it or slows it down.
4. Until then, the job with the shortest bottleneck goes first, its other files get just enough to finish alongside, and what's spare goes to later jobs.
5. My job's account explains all the time that it waited.
6. What the server has accepted survives a crash, and nobody else can read, fill or delete my job.
