# Reviews

## 2027-01-09, at daa90f5
I found three bugs, none of which loses data or concerns `LIMIT`. Everything here was seen on the built server, over real sockets.

### Bugs, worst first

**1. A warehouse with a long list of credit is cut off, even while it's answering.**
- *Input:* intervals are 100 ms, and leeds and the server each have a limit of 1,048,576. Ann submits 100 jobs, each with the same 100 files of 10 bytes at leeds, called `stock-2027-01-09-aisle-000.csv` to `…-099.csv`. Then leeds connects. It reads a line, answers it, and reads the next.
  - (a) It takes 50 ms over each answer, and never pauses.
  - (b) It answers four at once, is silent for 45 s, and then carries on.
- *Right:* the connection stays open, and all 100 jobs are released. NOTES.md says, "A warehouse may be silent for any time between answers", and nothing asks it to read at any speed.
- *Seen:* the server reset the connection, with no `ERR`. In (a) that was after 58 s and about 1,150 answers, with 89 jobs still waiting. In (b) it was during the pause, and no job was released. The log said `Net.write reached its own timeout of 30 s for each 64 KB`. The jobs then wait until the warehouse connects again. With 30 jobs, (b) works.

**2. A job's small files can take its bottleneck's credit, and the account blames the uplink.**
- *Input:* intervals are 10 ms, leeds and york each have 100, and the server has 150. The only job has 99 files of 500 bytes at york, and then one of 100,000 at leeds. Its limit is 0, and both warehouses answer at once.
- *Right:* leeds gets 100 in every interval, and the job takes 1,000. It does if the leeds file is listed first. SPEC.md gives the other files "just enough credit to finish alongside". NOTES.md lets a tiny file finish early, but not at the job's expense.
- *Seen:* for 500 intervals, york got 99 and leeds just 51. york's files finished in interval 500, and the job in 1,245, which is a quarter longer. The account put that time down to `bottleneck uplink leeds`, which README.md explains as "being given credit as fast as that link's limit allows".
- It costs less at larger limits. With the ticket's, files of 16,667, 16,667 and 16,666 bytes at york and then 100,000 at leeds take 11 intervals, where 10 would do. leeds gets 9,999 in each of the first six, and its last 6 bytes in the eleventh.

**3. A repeated `SUBMIT` is refused once one of its warehouses has been removed.**
- *Input:* Ann submits a job with one file at york, and it's released. The server restarts without york in `--links` or `WAREHOUSES`. She repeats the same `SUBMIT`.
- *Right:* `OK`. README.md says that it's safe to repeat, and the job is there: `LIST` shows it and `FETCH` works.
- *Seen:* `ERR unknown_warehouse`. A planner that's retrying would conclude that it has no such job, while the job still counts against its quota.

### Known gaps, for the owner to decide
README.md or NOTES.md names each of these. I tried them, and each could hurt a user.
- **A lowered limit goes behind jobs that are already overdue** (the open question in NOTES.md). Ann's large job was submitted 0.5 s before Bob's small one, whose limit was 500 ms. After his had passed, she sent `LIMIT big 0`, and his still went first. Had she submitted it with 0, hers would have.
- **A limit of 0 costs nothing.** Bob's 300,000 bytes, with a limit of 0, kept Ann's 100 bytes waiting for 3.1 s against her limit of 100 ms. Any planner can do that with every job.
- **A warehouse that answers only its trial byte still slows others.** The server's limit was 10,000. leeds had a smaller job's file, answered each 1-byte credit, and dropped the connection at any larger one. Bob's job at york took 7.3 s, against 3.2 s when leeds answered nothing. It took 19.6 s when leeds hung for 350 ms before each drop. His account said only `behind server`.
- **One damaged file does more than end its `FETCH`.** I overwrote four bytes in the store, and deleted the job that they belonged to. Deleted jobs then stopped giving their space back: after 30 uploads and deletions of 100 MiB, the folder held 3.5 GB with no job in it. The log says that writes will stop too, and to restore from a backup. README.md mentions only the `FETCH`, and doesn't say how to take a backup.
- **A slow server can show as `awaiting W`.** With a limit above what the server can save, 48 s of a 6 GB upload's 52 s were `awaiting leeds`, on loopback. README.md allows that, but rule 5 in NOTES.md says that an account doesn't blame a link for the server's own delays.
- **A limit that's set too high lets a smaller job finish first.** At a warehouse with a twentieth of its stated speed, an overdue job had no bytes after 7 s, while a smaller one that was on time had 30,000 of its 40,000.
- **Any planner can read any file.** Bob booked a file at leeds by its name alone, and fetched it.
- **A job that needs a removed warehouse waits for ever,** as `offline`, and its other files get no credit.

### What else I tried, and found right
- The ticket's cases 1 and 2 at 100 ms, the edges of `LIMIT`'s range, odd words and spacing, and `LIMIT` from another planner and from a warehouse.
- About 1,150 random jobs from two planners, with bookings, second exports, changes of limit, deletions, replaced connections and 56 kills or stops. Credit kept within the limits, limits survived, delays added up, ended jobs never changed, and every fetch matched.
- Data from the builds before bookings and before `LIMIT`: it opens, takes `LIMIT`, resumes and fetches.
- A 6 GB file, and a job in two million pieces: uploading, fetching and freeing the space, in under 100 MB of memory. No byte was asked for twice beside 100,000 waiting files.
- A `WAIT` of 70 s, an answer that trickled in for 83 s, a paused server, a store file cut short (exit 4), and the demo's warehouse for 150 s on 100,000 files.
- I didn't try a full disk, or a change to the machine's clock.

## 2027-01-09, a second review, at c915ebc
I looked where the review above didn't, and found four more bugs. None loses saved data. The code hasn't changed since that review, so its findings stand. Everything here was seen on the built server, over real sockets. For a full or slow disk and a changed clock, I ran it under a tracer that altered its system calls' answers.

### Bugs, worst first

**1. The server accepts more jobs than it can schedule, and then gives nobody any credit, even after a restart.**
- *Input:* `STET_MEMORY=256M`, which stands for a container of that size. Intervals are 100 ms, leeds and york each have 100,000, and the server has 150,000. While leeds is offline, five planners each submit 1,000 jobs of 100 files there, of 1,000 bytes and with names of 20 characters. After each planner, Bob submits one file of 100 bytes at york, with a limit of 0. york answers at once. Then leeds connects.
- *Right:* Bob's jobs are released, and the queue drains. Or else the jobs that don't fit are refused. Rule 7 in NOTES.md says, "However many jobs are waiting, the server can save their progress and start again."
- *Seen:* all 5,000 got `OK`, but by 3,000 no credit was going out. Bob's reports stayed at `waited 0`, with no delay, for the two minutes that I watched. The log said `interval N has no credit: "the work ran out of memory"` in every interval. After a restart it was the same, and his account said `server_down`. I deleted jobs 1,000 at a time, and credit came back when 2,000 were left.
- With 128M, it stops by 2,000 jobs, and with 512M by 6,000. With no limit on a 24 GiB machine, 8,000 work. README.md's only figure for memory is 125 MB, for a large upload.

**2. One job's small files hold up an overdue job for half a minute, at a warehouse that's using under 1% of its limit.**
- *Input:* demo/links.json, with demo/warehouse.sh as leeds and hull. Ann's job has 3,000,000 bytes at hull, and 99 files of 1,000 bytes at leeds. After 25 s, Bob submits 100 bytes at leeds, with a limit of 0.
- *Right:* Ann's job takes 30 s, and Bob's one interval. They do if her 99,000 bytes at leeds are one file: 30.2 s and 73 ms. Rule 3 excuses a limit that's set too high, but this one isn't. Just before, the same leeds sent 5,000,000 bytes in 5.0 s, which is all of its limit.
- *Seen:* in two runs, Bob waited 24 and 31 s, overdue and `awaiting leeds`, and Ann's job took 60 and 68 s. Her pace at leeds is 99 credits of 3 or 4 bytes in every interval, and the demo answers about half that many. Bob's credit waited behind the rest. README.md would send the operator to lower leeds's limit.

**3. A `READY` for an export that's gone can release a job with an empty file, or fail it for good.**
- *Input:* Bob books `stock.csv` at leeds, and leeds starts to describe it. A new export is renamed into place. Then Ann books it, `upto 1048576`, and the old export's `READY` arrives.
  - (a) The old export was empty. I sent that `READY` from a script.
  - (b) The old export was 2 GiB, and the new one is 1,000 bytes. This is with demo/warehouse.sh, which took 6 s to hash the old one. Bob's `max` is 4 GiB.
- *Right:* Ann's job has a bad copy, and then gets the new export. NOTES.md says of just this case, "The job then gets that export if the warehouse still has it, and a bad copy if not."
- *Seen:* in (a), her job was `released` after 1 ms, before any `WANT` for it, and `FETCH` gave 0 bytes. In (b), it was `failed too_large`, though the file was 1,000 bytes for the whole of its life. Bob's job got its bad copy, and was released. So here her reply also depends on which file another planner booked, which NOTES.md rules out.

**4. On a full disk, deleting jobs sometimes frees nothing, and the server goes on refusing all work.**
- *Input:* the disk holds 10,000 MiB. Ann submits jobs of one 50 MiB file, one after another, until the disk is full, which takes 193. She deletes five at random, and two minutes or more later another five. All the while she tries to submit a new job.
- *Right:* the new job is accepted and released. README.md says that `DELETE` "frees its files".
- *Seen:* in two of six runs like this, each `DELETE` got `OK`, but the folder didn't shrink by a MiB. Every `SUBMIT` got `ERR down` for the four or five minutes that I watched, and no file was damaged. I restarted the server in one of those, and it then took the job. In the other four, where she began by deleting five or ten, either at random or the oldest, it took work again within seconds.

### Known gaps, for the owner to decide
README.md or NOTES.md names or allows each of these, except the last.
- **A silent warehouse can hold the server's whole link for far more than four intervals.** Its allowance goes by its own limit, however small the server's is. The server had 10,000, and leeds never answered for Ann's overdue 10 MB. Bob's 10,000 bytes at york waited 0.5 s when leeds's limit was 10,000, 4 s at 100,000, and 101 s at 1 GiB. Her account said `bottleneck server`, with no byte received.
- **A warehouse that reads its credit and doesn't answer slows every job, more and more.** Intervals were 10 ms, and leeds had 1 MiB. One job had 50 MB at hull, whose limit was 1,000, and 99 files of 50,000 bytes at leeds. After five minutes, a million credits were open, and the server had grown from 8 MB to 136 MB. Bob's job at york took 3.2 to 4.8 s once two minutes had passed, against 1.1 s at first.
- **A clock that's wrong for a moment makes every waiting job overdue.** I set it back an hour, and put it right 3 s later. A job that was 6 s old then said `waited 3606057 overdue`. One start with the clock at 1970, corrected afterwards, added 57 years.
- **Credit goes on while the disk is full.** A warehouse that reconnected after each `ERR down` was asked for about 800 MiB in 20 s, and it was thrown away.
- **A slow server can show as `not_ready W` too.** 1,000 jobs each booked 100 bytes at each of 100 warehouses, which all answered at once. The server was busy for the whole 13 s, and the last job's account gave over 4 s to `not_ready`. It wrote 5.6 GB to save those 10 MB, and another planner's `SUBMIT` took up to 3.4 s. As ordinary files at one warehouse, they take 1 s.
- **A removed planner's jobs carry on, and nobody can delete them.** After Bob was taken out of `PLANNERS`, his overdue job was still uploaded in full, ahead of Ann's. Neither page says what should happen.

### What else I tried, and found right
- About 4,500 random submissions, with deletions, while the disk filled, emptied and slowed, the clock jumped, and the server was killed or stopped 291 times. No accepted job was lost, and no deleted one came back. The 1,288 that were left were released, their delays added up, and every fetch matched.
- A kill and a restart on a full disk: `FETCH` and `DELETE` work, and deleting every job frees the space.
- Syncs of 10 to 300 ms. At 300, the extra time is `server_late`.
- The data folder through a link, in use by a second server (exit 3), and replaced while in use (`ERR down`, and no false `OK`).
- 1,000 `WAIT`s at once, a shutdown under them, and eight connections flooding `LIST`, `STATUS` or `LIMIT`. None cost another planner's job more than 4%.
- Strangers, CRLF, pipelined requests with the sending side closed, files called `READY`, `DATA` and `upto`, contents that look like the protocol, and two tokens for one name.
