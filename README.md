# Transfers that finish together

An order planning job can't begin until stock files from several warehouses have all arrived. Each warehouse has a limited uplink, and many jobs compete for it and for the server's own link. This TCP server collects those files, and shares the links so that each job's files finish together.

A *planner* submits a *job*, which is a list of files. It gives each file's size and SHA-256 itself, or it *books* the file by name, for its warehouse to describe once the file has been exported. The server divides time into short *intervals*. In each one it gives *warehouses* some *credit*, which is a request for certain bytes of a file, and they upload just those.

In each interval the server finds each job's bottleneck, which is the uplink (or the server's own link) that would take it longest. The shortest goes first. A job's files at each other warehouse together get just enough credit to finish alongside, and what's spare goes to later jobs. Files at one warehouse take their credit in the order listed, so earlier ones finish early, and a missing one is only found in its turn. A planner gives each job a limit on waiting. A job that has waited past it is *overdue*, and goes ahead of all that haven't. Once every file matches its SHA-256, the job is *released* with an account of what delayed it, and the planner can fetch its files.

## Your first job
Run `stet build` in the project's folder, which writes the server to tmp/main. Then run these steps there, all in one bash shell.

Start the server, with a planner called ann and a warehouse called leeds. Each signs in with a token.

```bash
work=$(mktemp -d)
ann=$(openssl rand -hex 16)
leeds=$(openssl rand -hex 16)
echo '{"interval_ms": 100, "server_limit": 150000,
  "warehouses": [{"name": "leeds", "limit": 100000}]}' > "$work/links.json"

DATA=$work/data PLANNERS=ann:$ann WAREHOUSES=leeds:$leeds \
  tmp/main --listen 127.0.0.1:9000 --links "$work/links.json" > "$work/log" 2>&1 &
server=$!
until grep -s '^listening' "$work/log"; do
  kill -0 $server || { cat "$work/log"; break; }
  sleep 0.1
done
```

Start the warehouse, which serves the files in a folder. This one has a file of 588,895 bytes.

```bash
mkdir "$work/leeds"
seq 100000 > "$work/leeds/stock.csv"
TOKEN=$leeds demo/warehouse.sh 127.0.0.1 9000 "$work/leeds" &
```

Connect as ann, and submit a job called monday. It's overdue after 60,000 ms, and has one file. The replies are `OK planner ann` and `OK`.

```bash
exec 3<> /dev/tcp/127.0.0.1/9000
echo "HELLO $ann" >&3
read -r reply <&3; echo "$reply"

echo "SUBMIT monday 60000 1" >&3
echo "leeds stock.csv 588895 $(sha256sum < "$work/leeds/stock.csv" | cut -c -64)" >&3
read -r reply <&3; echo "$reply"
```

Wait for the job. The reply is `OK` and a number of lines, and then that many lines of its report.

```bash
echo "WAIT monday" >&3
read -r ok count <&3
for _ in $(seq "$count"); do read -r line <&3; echo "$line"; done
```

The report looks like this. Its times are in milliseconds, and yours will differ.

    status released
    waited 601 on_time
    file leeds stock.csv 588895/588895 verified 601
    delay 507 bottleneck uplink leeds
    delay 94 starting

Fetch the file. The reply is `OK` and its size, and then its bytes.

```bash
echo "FETCH monday leeds stock.csv" >&3
read -r ok size <&3
head -c "$size" <&3 > "$work/fetched.csv"
cmp "$work/fetched.csv" "$work/leeds/stock.csv" && echo "the fetched file is identical"
```

Stop the server. The warehouse ends with it.

```bash
exec 3>&-
kill $server
wait $server
rm -r "$work"
```

### Jobs that compete

    demo/run.sh tmp/main

That starts a server and three warehouses, submits two jobs that compete for one uplink and one that books a file, and prints their reports. The largest job's looks like this, with times in milliseconds:

    status released
    waited 2978 on_time
    file leeds week.csv 2000000/2000000 verified 2977
    file york week.csv 500000/500000 verified 2976
    file hull week.csv 50000/50000 verified 2978
    delay 1925 bottleneck uplink leeds
    delay 1010 behind uplink leeds
    delay 43 starting

## Running a server
The command is `tmp/main --listen HOST:PORT --links FILE [--quota BYTES]`, and its other settings are environment variables.

- `PLANNERS` and `WAREHOUSES` give each client's name and token, as in `leeds:TOKEN,york:TOKEN`. `WAREHOUSES` has to name the same warehouses as `--links`. There's no TLS, so use a private network or a tunnel.
- **Every planner may read every file that a warehouse serves,** even without knowing its checksum. So have a warehouse serve only files that all planners may see.
- `--links` is a file like [demo/links.json](demo/links.json). It has the interval (10 ms to a minute), and the server's and each warehouse's limit in **bytes per interval** (up to 1 GiB).
- Those limits are trusted, and uplinks aren't measured. A limit that's set too high can delay even an overdue job, whose bytes then wait behind others'. The sign of it is much `awaiting W` in jobs' accounts.
- `DATA` is the folder for jobs and files, `data` by default. After a crash, uploads resume from what was saved. If the disk damages a file, its `FETCH` ends early, and the log says what to restore.
- `--quota` is the most bytes that one planner's jobs may hold, 100 GiB by default. A planner can have 1,000 jobs, each of up to 100 files of up to 1 TiB. A job counts until it's deleted. A booked file counts as its `max` until it's verified, and then as its size.
- **The server holds one job or file for each 12 KiB of its memory limit.** That's `STET_MEMORY`, as in `STET_MEMORY=256M`, or else the container's or the machine's memory. A job of 100 files counts as 101, so 256M holds 216 of them, and 4G holds 3,460. All planners' jobs count until they're deleted, even once they're released or have failed. A new job that doesn't fit gets `ERR server_full`, unless it's refused for another reason, and nothing is saved.
- Saved data that doesn't fit still opens, with a warning in the log. But far too much of it may get no credit until some is deleted, and its rows have to fit in memory, at up to 1 KB for each file.
- Uploads in progress need memory too, however few jobs there are. So set the limit to at least 128M, and at least 5 MB times the number of warehouses. With less, a fast upload can end with `ERR down`, and resumes when its warehouse reconnects.
- Data from before bookings or `LIMIT` is upgraded as it's read. Going back to such a build takes a backup.

On a four-core test machine, it saved 4 GB at about 100 MB/s, in 125 MB of memory.

Each interval goes through every waiting file. On that machine, one planner's full 100,000 add 30 to 40 ms to each interval, for everyone's jobs, and that shows as `server_late`. With 100 warehouses uploading them, an interval takes about 80 ms of one core in all. Undescribed files cost over half as much again as other waiting ones.

### Exit codes
SIGTERM or SIGINT stops the server cleanly.

| Code | Meaning |
|-|-|
| 0 | The server stopped cleanly. |
| 1 | It couldn't listen, as when its port is taken, or it failed in a way that has no other code. |
| 2 | An option or a setting is missing or wrong, or this build can't keep the saved data. |
| 3 | Another server is using `DATA`, or the last backup is newer than the data there. |
| 4 | The saved data is damaged. |
| 101 | A bug stopped the server. |
| 102 | It ran out of memory. |
| 143 | It was stopped in the middle of a write. |

## Known limits
- A repeated `SUBMIT` gets `unknown_warehouse` once one of its warehouses has been removed, though the job is still there.
- A silent warehouse's allowance goes by its own limit, so don't set that above the server's.
- A warehouse that reads its credit and never answers can pile up millions of tiny credits over some hours, and they all stay in memory.
- A clock that's set back an hour and put right adds that hour to every waiting job.
- One damaged store file can stop deleted jobs from freeing their space.
- On a full disk, credit goes on, and deleting jobs may take a restart to help.
- A slow server can show as `awaiting` or `not_ready`. Bookings that are spread over many warehouses are slow to save.
- A removed planner's jobs carry on, so delete them first.
- If the disk can't be written at startup, a crash just after the first `SUBMIT` can make the outage show as `server_late`.

## The protocol
Requests are lines of words. A client starts with `HELLO token`, and gets `OK planner NAME` or `OK warehouse NAME`. A name has up to 128 letters, digits, `.`, `_` and `-`, and doesn't start with `.` or `-`.

A refusal is `ERR` and a word from [src/refusal.stet](src/refusal.stet). `ERR down` means that the disk failed or is full, and the request may or may not have been saved. The server closes the connection after `down`, `bad_request`, `bad_token`, `try_later` and `no_credit`.

### A planner

| Request | Reply |
|-|-|
| `SUBMIT job wait_limit_ms n`, then n lines of `warehouse file size sha256`, or `warehouse file upto max` to book a file | `OK`, once it's saved. It's safe to repeat, whatever has been described since, as long as its warehouses are still in `--links` |
| `STATUS job` | `OK n`, then the n lines of its report |
| `WAIT job` | The same, once the job is released or has failed |
| `FETCH job warehouse file` | `OK size`, then the bytes, if the job is released |
| `LIST` | `OK n`, then a line for each job with its name and status |
| `LIMIT job wait_limit_ms` | `OK`, once the job's new limit is saved, or `ERR not_waiting` if it has been released or has failed. It's safe to repeat |
| `DELETE job` | `OK`. This cancels the job. Its files' space is freed soon afterwards, unless the disk is damaged or full |

`wait_limit_ms` counts from submission, and can be from 0 to 72057594037927936, which is 2^56. A booking's `max` can be from 0 to 1 TiB.

`LIMIT` can raise or lower a limit, and the job keeps its uploads, descriptions, account and credit. The new limit counts from submission too, so a job that has waited that long is overdue at once, and any other is on time. The report shows that straight away, and scheduling follows from the next interval. A job that's made overdue goes behind those that already are. A repeated `SUBMIT` still has to give the first limit, and never changes the current one.

A booked file's progress is `0/?` while it's undescribed, and after that its line ends with `sha256` and its checksum. Until all of a job's files are described, it's ordered by its others, and they get only what no other job needs for its pace, unless it's overdue.

A job's status is `waiting`, `released`, or `failed FAULT WAREHOUSE FILE`. The fault is `missing`, `corrupt`, or `too_large` if a file was described as over its `max`, even after it was asked for again. The report's `delay` lines divide up its wait, longest first:

| Cause | Meaning |
|-|-|
| `bottleneck uplink W`, `bottleneck server` | It was being given credit as fast as that link's limit allows |
| `behind uplink W`, `behind server` | Jobs ahead of it were using that link |
| `offline W` | That warehouse wasn't connected |
| `awaiting W` | That warehouse had credit whose bytes weren't saved yet. It, the network or the server's disk is slower than the limits say, or it's on trial |
| `not_ready W` | That warehouse was connected, and had yet to describe the job's earliest undescribed file, or the server had yet to save that |
| `starting` | It hadn't had its first interval |
| `server_down` | The server wasn't running |
| `server_late` | The server was behind with its intervals. It was overloaded or paused, its disk was slow or full, or its clock was set forward, which counts as waiting |

### A warehouse
The server sends `CREDIT interval file offset size`, for at most 512 KiB. The warehouse answers every credit, in order, with one of these. [demo/warehouse.sh](demo/warehouse.sh) is a whole client.

- `DATA file offset size`, and after the newline exactly those bytes
- `MISSING file offset size`, which fails the job, unless the file was booked

A warehouse may read as slowly as it likes, and pause for any time between answers. That holds up no other warehouse's lines.

A warehouse can have four intervals' worth of its limit unanswered. But if a connection that was given credit ends, or is replaced, without having answered any of it, its warehouse is *on trial*, and can have just one byte unanswered. That byte is scheduled by the usual rules, and what the warehouse can't use goes to other jobs. A job that the trial holds up shows `awaiting W`, or `offline W` between connections. A whole answer of either kind ends the trial, and so does a restart of the server.

A connection that answered something, or never had credit, starts no trial. So a warehouse that answers a little on each connection can still waste credit.

### Describing a booked file
The server sends `WANT file` by the next interval, and again on each new connection while the file is undescribed. Jobs may share one. When the warehouse has the file, however much later, it sends `READY file size sha256`, and it has to keep answering credit meanwhile.

**Give an export its name only once it's complete.** Write it under another name, and then rename it. The server can't tell half an export from a whole one, and would release it.

- A `READY` can come before or between any answers, and gets no reply. It isn't an answer, so it neither prevents a trial nor ends one. A size or checksum that `SUBMIT` would refuse is a `bad_request`.
- It describes the file in every waiting job where that's undescribed when the server reads the line. It isn't remembered for later jobs, so answer every `WANT`, even for a file that you've described before.
- The server can't tell a `READY`'s age. So the first that's empty, or over a booking's `max`, leaves that file undescribed, counts no bad copy, and brings a new `WANT` by the next interval. Either kind counts only once that `WANT` has been sent. A bad copy or a new connection starts this afresh.
- **An old `READY` can still slip through,** if it's the second of those and the server reads it after sending the new `WANT`. That can happen if a warehouse describes a replaced export for two earlier `WANT` lines and the second is slow to arrive, or answers the new one from a description that it has kept. The job is then released with an empty file, or fails as `too_large`. So describe the file afresh for each `WANT`, and start again if it's replaced meanwhile.
- If the file is exported again, its copy may not match, or its credit may be answered `MISSING`. That's a bad copy: it's thrown away, answers to the rest of its credit are ignored, and there's a new `WANT`. The third fails the job.
- Each switch between `READY` lines and answers costs a wait for the server's disk. So if you have thousands, send them together.

## What's proved
SPEC.md makes three promises, and the heart of each is proved for every input.

1. **Credit never exceeds a limit.** It's proved that the credit issued in one interval is within each warehouse's limit and the server's. It's only tested that intervals are as far apart as they should be.
2. **A job is released only when every file is verified.** It's proved that a job is released exactly when all of its files match their sizes and checksums, and that the bytes read for a `FETCH` are the ones that were checked. It's only tested that they survive a crash.
3. **An overdue job isn't overtaken by smaller ones.** It's proved that a job behind an overdue one only gets credit at a warehouse where the overdue one has enough. That leaves out a job whose warehouse has been removed. It's only tested that the server finds which bytes already have credit, and that its clock keeps up with the machine's.

For these and for all of the rules below, some work is *only tested*: reading requests and answers and passing them to the proved code, wording and sending replies, and surviving crashes, power failures and disk faults. The proofs also take the store's word for what its tables do.

The rest of this section gives each rule in full. A *round* is one interval's work, which finds what the waiting jobs need, has that scheduled, and issues the credit.

**Limits** ([round.stet](src/round.stet), [warehouse.stet](src/warehouse.stet))
- A round's credit is within each warehouse's limit, and all of it together is within the server's. Nothing else issues credit.
- A credit asks for at most 512 KiB of a waiting job's file, from the warehouse that has it.
- The task that writes to a warehouse sends just the `CREDIT` lines for what was issued, once, and one round's at a time, after any `WANT` lines. But a warehouse that stops reading can find several rounds' lines waiting when it carries on.
- It's *only tested* that rounds are a whole interval apart, that the limits are the ones in `--links`, and that a connection is the warehouse that signed in.

**Warehouses that never answer** ([credits.stet](src/credits.stet), [round.stet](src/round.stet))
- Until the server notes an answer from it, a warehouse has an allowance, which starts at four intervals' worth of its limit. All of its credit comes out of that. A new connection adds at most one byte, and nothing else adds any while the server runs.
- A trial only starts when a connection ends with credit, and with no answer noted. A connected warehouse that isn't on trial, and is keeping up, has room for all of its limit.
- It's *only tested* that just the whole answers are noted, that one ends the trial, that a warehouse on trial does get its byte, and that a job which the trial holds up shows `awaiting`.

**No overtaking** ([overtaking.stet](src/overtaking.stet))
- Overdue jobs form a queue, in the order that they reached their limits, and all other jobs are behind them. `LIMIT` can change a job's place, as described below.
- A job behind an overdue one only gets credit at a warehouse where the overdue one has enough. That's credit for all of its bytes there, or, if its account says `bottleneck`, enough to finish as soon as it could alone.
- That leaves out a job that needs a warehouse which has been removed from `--links`. And it's about credit: at a warehouse that's slower than its limit, the job's bytes can still wait behind others'.
- The saved clock for waits never goes back.
- It's *only tested* that the server finds which bytes already have credit, and that the clock keeps up with the machine's.

**Order and pacing** ([schedule.stet](src/schedule.stet), [needs.stet](src/needs.stet), [batches.stet](src/batches.stet))
- Overdue jobs go first. Of the rest, none goes before one that could finish alone in fewer intervals, counting the described bytes that have no credit yet.
- A job that isn't held up gets no more at each warehouse than keeps pace with its bottleneck, rounded up to a whole byte. At a warehouse where it gets too little to finish as soon as it could alone, no later job gets a byte.
- Each interval leaves such a job needing one interval less, whatever the order of its files. Nothing holds up a job that goes first, has every file described and is offered all of every limit. So one that's alone, and whose credit is answered at once, takes just the intervals that its bottleneck needs.
- A file only gets credit once the described ones before it in its job, at the same warehouse, have credit for everything.
- A job only goes without credit that would help it if that warehouse's room, or the server's link, is used up.
- The schedule is given just the bytes that each job has no credit for, and each file's credit adds up to what the schedule granted it.
- It's *only tested* that the schedule is offered all of the room that there is, and is given a job's files in the order listed. The same goes for how ties are broken, exactly when a job counts as held up, how such jobs share what's spare, and the offset at which a credit starts.

**Release** ([job.stet](src/job.stet), [transfer.stet](src/transfer.stet), [stored_files.stet](src/state/stored_files.stet), [rules.stet](src/state/rules.stet))
- An accepted job is stored as it was submitted, and is released exactly when all of its files are verified. A file that isn't empty is verified exactly when the bytes taken in for it have the size and SHA-256 of its description, which for an ordinary file is the planner's.
- No change to the store alters a job's planner, name, files or submitted limit, or alters a job that has been released or has failed, other than by deleting it.
- After every change, a file's saved pieces are just the bytes taken in for it. A released file's pieces stay as they are until its job is deleted. This holds from an empty store on, and isn't checked against data that's already there.
- `FETCH` only finds a file of a released job, and reading its pieces gives bytes with its description's size and SHA-256. If the job is deleted meanwhile, a read may come up short, but has no wrong byte.
- No change to the store writes more than 500 jobs, however many are waiting.
- It's *only tested* that a job is only removed by a `DELETE` that names it, and that 500 jobs fit in one change.

**Bookings** ([transfer.stet](src/transfer.stet), [job.stet](src/job.stet), [descriptions.stet](src/state/descriptions.stet), [inquiries.stet](src/inquiries.stet), [schedule.stet](src/schedule.stet))
- A booked file starts undescribed, and only a bad copy takes its description away. It only gets one that was saved for its own warehouse and name, and only if its job was there when the saving began.
- A file's description, and what's fetched, are never over its `max`. What it counts as against the quota covers all of it that can be asked for, and never grows.
- One `READY` alone never verifies a booked file as empty, or fails its job as `too_large`. An earlier one has to have put that same copy in doubt, and the task that writes has to have taken more of the connection's `WANT` lines since.
- An undescribed file gets no credit, and its job is held up. Until that job is overdue, it's granted nothing where a job that's overdue or on pace goes short, and it's never why another job is `behind`.
- It's *only tested* that `WANT` lines are sent, and that a `READY` is saved as soon as it's read, under the warehouse that signed in, in every job that wants it.
- It's *only tested* that the right `READY` lines put a copy in doubt, that the new `WANT` names that file, that the next `READY` then does count, and that a new connection forgets the doubt.
- It's *only tested* that the right answers make a bad copy, that the rest of its credit is ignored, that a planner's quota is added up rightly, and that a job which is held up itself, but still moving, keeps its slower pace.

**Changing a limit** ([job.stet](src/job.stet), `State.change_limit` in [jobs.stet](src/state/jobs.stet), [planner.stet](src/planner.stet))
- Only a job's own planner can change its limit. A waiting job gets just the limit that was asked for, unless that can't be saved. A job that has been released or has failed is refused.
- That changes nothing else in any job, so uploads, descriptions and accounts are kept.
- A waiting job is overdue exactly when it has waited for its latest limit since submission.
- A new limit never takes a job past one that was ahead of it and overdue before that millisecond. So a job that `LIMIT` makes overdue joins the back of the queue.
- An overdue job only moves back if its limit is raised, and no further than if it had been submitted with that limit.
- It's *only tested* that a repeated `SUBMIT` is accepted, and leaves the job in place with its current limit.

**Accounts** ([account.stet](src/account.stet), [schedule.stet](src/schedule.stet))
- A job's delays add up to exactly the time that it has waited, and each cause is shown with the time for which the account had it.
- An account never blames a link or a warehouse for time in which the server is late with its intervals. A server that's on time, but slow to save, still shows as `awaiting W` or `not_ready W`.
- The schedule only says `bottleneck` of the job's slowest link, though that link may not get all of its limit.
- It only says `behind` if earlier jobs were granted credit on that link, and left too little for the job to finish as soon as it could alone.
- It only says `offline` or `awaiting` if that warehouse has less room than its limit, and too little for the job to finish that soon.
- It's *only tested* that the cause goes into the account at the right moment, with the right reading of the clock, and that `offline` is told from `awaiting`. The same goes for `server_down`, for the moment from which the server is late, and for the cause of a job that needs no more credit, has lost a warehouse, has an undescribed file or is held up by a trial.

**Privacy** ([privacy.stet](src/state/privacy.stet), [planner.stet](src/planner.stet))
- At any one time, adding, changing or removing another planner's job makes no difference to a planner's reports, its list, which file it fetches, or whether its `SUBMIT`, `LIMIT` or `DELETE` is refused, apart from `over_quota` and `server_full`.
- A planner's requests look jobs up under its own name, and its `SUBMIT`, `LIMIT` and `DELETE` leave everyone else's jobs as they are.
- Over time, jobs do compete, so a report's progress and times show how busy the links were.
- It's *only tested* that clients have to sign in, that quotas count only a planner's own jobs, that `server_full` counts only jobs and files, and that `STATUS` and `WAIT` report on the job that they looked up.

**Memory** is *only tested*. The 12 KiB comes from measuring the built server, with the longest names and up to 100 warehouses.

That an empty file has the right SHA-256, and that `--links` lists no warehouse twice, are checked at run time.

## How it's tested
- [plain.tests](src/plain.tests) is a slow, plain version of the scheduling rules. Drawn queues have to get its order, grants and causes. [test/pacing.py](test/pacing.py) gives the demo's warehouse 99 of a slow job's small files.
- [main.tests](src/main.tests) runs the whole server beside a model built on that, with drawn jobs, bookings, descriptions, lost copies, changes of limit, deletions, stalls, dropped connections and trials. Every `WANT` and `CREDIT` line and status has to match, and every delay to within a millisecond.
- [trial.tests](src/trial.tests) draws clients that never answer, and checks what they cost another warehouse's job.
- [booking.tests](src/booking.tests) follows booked files through second exports, crashes and power failures. [test/booking.py](test/booking.py) runs the built server on 200,000 of them, and with the demo's warehouse.
- [doubt.tests](src/doubt.tests) draws an old `READY`, the export that replaced it, and the bookings that it meets.
- [limit.tests](src/limit.tests) raises and lowers limits during uploads, crashes and power failures. [test/limit.py](test/limit.py) changes all 1,000 in the widest queue on the built server, and kills it.
- [test/memory.py](test/memory.py) fills the built server under several memory limits, with jobs of drawn shapes, kills it, and expects every accepted job to be released.
- [pause.tests](src/pause.tests) draws a warehouse's pauses, and what it has yet to read. [slow/reader.py](slow/reader.py), which the gate doesn't run, has one read 10,000 credits slowly from the built server.
- [test/readme.sh](test/readme.sh) runs the first job on this page as it's written. [test/process.py](test/process.py) tries a client that closes its sending side, and a second server on the same data or port.
- A planner's replies are compared with and without another planner's jobs, and with different names and contents in them.
- Other scenes add bad copies, crashes (including at each sync of a restart), power failures, disk faults, a damaged file, pauses and changes to the clock. [test/load.py](test/load.py) runs the built server on large files, the widest queues and a warehouse that keeps crashing.
