# Reviews

## 2027-01-09, at daa90f5
I found three bugs, none of which loses data or concerns `LIMIT`. Everything here was seen on the built server, over real sockets.

### Bugs, worst first

**1. A warehouse with a long list of credit is cut off, even while it's answering.**
- *Input:* intervals are 100 ms, and leeds and the server each have a limit of 1,048,576. Ann submits 100 jobs, each with the same 100 files of 10 bytes at leeds, called `stock-2027-01-09-aisle-000.csv` to `…-099.csv`. Then leeds connects. It reads a line, answers it, and reads the next.
  - (a) It takes 50 ms over each answer, and never pauses.
  - (b) It answers four at once, is silent for 45 s, and then carries on.
- *Right:* the connection stays open, and all 100 jobs are released. NOTES.md says, "A warehouse may be silent for any time between answers", and nothing asks it to read at any speed.
- *Seen:* the server reset the connection, with no `ERR`. In (a) that was after 58 s and about 1,150 answers, with 89 jobs still waiting. In (b) it was during the pause, and no job was released. The log said `Net.write reached its own timeout of 30 s for each 64 KB`. The jobs then wait until the warehouse connects again. With 30 jobs, (b) works.

**2. A job's small files can take its bottleneck's credit, and the account blames the uplink.**
- *Input:* intervals are 10 ms, leeds and york each have 100, and the server has 150. The only job has 99 files of 500 bytes at york, and then one of 100,000 at leeds. Its limit is 0, and both warehouses answer at once.
- *Right:* leeds gets 100 in every interval, and the job takes 1,000. It does if the leeds file is listed first. SPEC.md gives the other files "just enough credit to finish alongside". NOTES.md lets a tiny file finish early, but not at the job's expense.
- *Seen:* for 500 intervals, york got 99 and leeds just 51. york's files finished in interval 500, and the job in 1,245, which is a quarter longer. The account put that time down to `bottleneck uplink leeds`, which README.md explains as "being given credit as fast as that link's limit allows".
- It costs less at larger limits. With the ticket's, files of 16,667, 16,667 and 16,666 bytes at york and then 100,000 at leeds take 11 intervals, where 10 would do. leeds gets 9,999 in each of the first six, and its last 6 bytes in the eleventh.

**3. A repeated `SUBMIT` is refused once one of its warehouses has been removed.**
- *Input:* Ann submits a job with one file at york, and it's released. The server restarts without york in `--links` or `WAREHOUSES`. She repeats the same `SUBMIT`.
- *Right:* `OK`. README.md says that it's safe to repeat, and the job is there: `LIST` shows it and `FETCH` works.
- *Seen:* `ERR unknown_warehouse`. A planner that's retrying would conclude that it has no such job, while the job still counts against its quota.

### Known gaps, for the owner to decide
README.md or NOTES.md names each of these. I tried them, and each could hurt a user.
- **A lowered limit goes behind jobs that are already overdue** (the open question in NOTES.md). Ann's large job was submitted 0.5 s before Bob's small one, whose limit was 500 ms. After his had passed, she sent `LIMIT big 0`, and his still went first. Had she submitted it with 0, hers would have.
- **A limit of 0 costs nothing.** Bob's 300,000 bytes, with a limit of 0, kept Ann's 100 bytes waiting for 3.1 s against her limit of 100 ms. Any planner can do that with every job.
- **A warehouse that answers only its trial byte still slows others.** The server's limit was 10,000. leeds had a smaller job's file, answered each 1-byte credit, and dropped the connection at any larger one. Bob's job at york took 7.3 s, against 3.2 s when leeds answered nothing. It took 19.6 s when leeds hung for 350 ms before each drop. His account said only `behind server`.
- **One damaged file does more than end its `FETCH`.** I overwrote four bytes in the store, and deleted the job that they belonged to. Deleted jobs then stopped giving their space back: after 30 uploads and deletions of 100 MiB, the folder held 3.5 GB with no job in it. The log says that writes will stop too, and to restore from a backup. README.md mentions only the `FETCH`, and doesn't say how to take a backup.
- **A slow server can show as `awaiting W`.** With a limit above what the server can save, 48 s of a 6 GB upload's 52 s were `awaiting leeds`, on loopback. README.md allows that, but rule 5 in NOTES.md says that an account doesn't blame a link for the server's own delays.
- **A limit that's set too high lets a smaller job finish first.** At a warehouse with a twentieth of its stated speed, an overdue job had no bytes after 7 s, while a smaller one that was on time had 30,000 of its 40,000.
- **Any planner can read any file.** Bob booked a file at leeds by its name alone, and fetched it.
- **A job that needs a removed warehouse waits for ever,** as `offline`, and its other files get no credit.

### What else I tried, and found right
- The ticket's cases 1 and 2 at 100 ms, the edges of `LIMIT`'s range, odd words and spacing, and `LIMIT` from another planner and from a warehouse.
- About 1,150 random jobs from two planners, with bookings, second exports, changes of limit, deletions, replaced connections and 56 kills or stops. Credit kept within the limits, limits survived, delays added up, ended jobs never changed, and every fetch matched.
- Data from the builds before bookings and before `LIMIT`: it opens, takes `LIMIT`, resumes and fetches.
- A 6 GB file, and a job in two million pieces: uploading, fetching and freeing the space, in under 100 MB of memory. No byte was asked for twice beside 100,000 waiting files.
- A `WAIT` of 70 s, an answer that trickled in for 83 s, a paused server, a store file cut short (exit 4), and the demo's warehouse for 150 s on 100,000 files.
- I didn't try a full disk, or a change to the machine's clock.
