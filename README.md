# Transfers that finish together

A TCP server that shares upload capacity among *jobs*: groups of files that are useful only when all have arrived. A *planner* submits a job, and *warehouses* upload its files as the server gives them credit.

In each interval the server finds each job's bottleneck, which is the uplink (or the server's own link) that would take it longest. The shortest goes first. A job's other files get just enough credit to finish alongside, and what's spare goes to later jobs. A job that has waited past its limit goes ahead of all that haven't. Once every file matches its SHA-256, the job is released with an account of what delayed it.

## Try it

    stet build
    demo/run.sh tmp/main

That starts a server and three warehouses, submits two jobs that compete for one uplink, and prints their reports. The larger job's looks like this, with times in milliseconds:

    status released
    waited 2978 on_time
    file leeds week.csv 2000000/2000000 verified 2977
    file york week.csv 500000/500000 verified 2976
    file hull week.csv 50000/50000 verified 2978
    delay 1925 bottleneck uplink leeds
    delay 1010 behind uplink leeds
    delay 43 starting

## Run it

    export PLANNERS=ann:$(openssl rand -hex 16)
    export WAREHOUSES=leeds:$(openssl rand -hex 16),york:$(openssl rand -hex 16),hull:$(openssl rand -hex 16)
    tmp/main --listen 127.0.0.1:9000 --links demo/links.json

- `PLANNERS` and `WAREHOUSES` give each client's name and token. There's no TLS, so use a private network or a tunnel.
- `--links` is a file like [demo/links.json](demo/links.json). It has the interval (10 ms to a minute), and the server's and each warehouse's limit in **bytes per interval** (up to 1 GiB).
- `DATA` is the folder for jobs and files, `data` by default. After a crash, uploads resume from what was saved.
- `--quota` is the most bytes that one planner's jobs may hold, 100 GiB by default. A planner can have 1,000 jobs, each of up to 100 files of up to 1 TiB. A job counts until it's deleted.

On a four-core test machine, it saved 4 GB at about 100 MB/s, in 125 MB of memory.

## The protocol
Requests are lines of words. A client starts with `HELLO token`, and gets `OK planner NAME` or `OK warehouse NAME`. A name has up to 128 letters, digits, `.`, `_` and `-`, and doesn't start with `.` or `-`.

A refusal is `ERR` and a word from [src/refusal.stet](src/refusal.stet). `ERR down` means that the disk failed or is full, and the request may or may not have been saved. The server closes the connection after `down`, `bad_request`, `bad_token`, `try_later` and `no_credit`.

### A planner

| Request | Reply |
|-|-|
| `SUBMIT job wait_limit_ms n`, then n lines of `warehouse file size sha256` | `OK`, once it's saved. It's safe to repeat |
| `STATUS job` | `OK n`, then the n lines of its report |
| `WAIT job` | The same, once the job is released or has failed |
| `FETCH job warehouse file` | `OK size`, then the bytes, if the job is released |
| `LIST` | `OK n`, then a line for each job with its name and status |
| `DELETE job` | `OK`. This cancels the job, and frees its files |

A job's status is `waiting`, `released`, `failed missing WAREHOUSE FILE` or `failed corrupt WAREHOUSE FILE`. The report's `delay` lines divide up its wait, longest first:

| Cause | Meaning |
|-|-|
| `bottleneck uplink W`, `bottleneck server` | It was going as fast as that link's limit allows |
| `behind uplink W`, `behind server` | Jobs ahead of it were using that link |
| `offline W` | That warehouse wasn't connected |
| `awaiting W` | That warehouse had credit whose bytes weren't saved yet. It, the network or the server's disk is slower than the limits say |
| `starting` | It hadn't had its first interval |
| `server_down` | The server wasn't running |

### A warehouse
The server sends `CREDIT interval file offset size`, for at most 512 KiB. The warehouse answers every credit, in order, with one of these. [demo/warehouse.sh](demo/warehouse.sh) is a whole client.

- `DATA file offset size`, and after the newline exactly those bytes
- `MISSING file offset size`, which fails the job

## What's proved
- **Limits.** An interval's schedule never grants more than a warehouse has room for, or than the server does, and a warehouse's room is never over its limit.
- **Release.** A job is released exactly when all of its files are verified. A file that isn't empty is verified exactly when the bytes taken in for it have the planner's size and SHA-256.
- **No overtaking.** A waiting job is overdue exactly from its limit on. The schedule puts overdue jobs first, in the order that they became overdue. A later job gets credit at a warehouse only if each overdue job ahead of it has enough there: credit for all of its bytes, or, if nothing is holding it up, enough to finish as soon as it could alone.
- **Pacing.** The other jobs are in order of their bottlenecks, counted in whole intervals. Given a job's load on each link, its bottleneck is the link that takes longest, and a file's pace is the least that keeps up with that.
- **Accounts.** A job's delays add up to exactly the time that it has waited.

The rest is only tested. That includes working out each job's loads and its time alone, passing the jobs and limits to the schedule, that files get their pace and spare capacity is handed out, turning grants into `CREDIT` lines, spacing the intervals, and which cause a delay is put down to. So are sign-in, quotas, that `FETCH` returns the bytes that were verified, and surviving crashes, power failures and disk faults.

That an empty file has the right SHA-256, and that the clock for waits never goes back, are checked at run time.
