import tasks
import server/scenarios { close, set_disk_fault, wait, write_bytes }
import ./clients { entry, sign_in, status, submit, with_links, with_server }
import ./players { exchange, hello, send, sizes, upload }
import ./reports { files }
import ./two_planners { with_planners }

with scenarios

// Starts the server with one job, which is ann's and is called monday.
fn with_job(entries: [Text], scene: fn()) {
  with_server(() => {
    sign_in("ann")
    submit("ann", "monday", entries)
    scene()
  })
}

test "three warehouses' files finish in the same interval" {
  with_job([entry("leeds", "a", 300), entry("york", "b", 30), entry("hull", "c", 50)], () => {
    asked = tasks.map(["leeds", "york", "hull"], name => upload(name, 7s))
    expect sizes(asked[0], "a") == [60, 60, 60, 60, 60]
    expect sizes(asked[1], "b") == [6, 6, 6, 6, 6]
    expect sizes(asked[2], "c") == [10, 10, 10, 10, 10]
    expect status("ann", "monday") == "status released"
  })
}

test "shares are rounded up in the order of --links, and that costs the job no interval" {
  (listed, york, hull) =
    each((["leeds", "york", "hull"], 2_501, 2_499), (["leeds", "hull", "york"], 2_500, 2_500))
  uplinks = listed.map(name => `{"name": "NAME", "limit": 10000}`.replace("NAME", name)).join(",")
  links =
    `{"interval_ms": 1000, "server_limit": 15000, "warehouses": [ALL]}`.replace("ALL", uplinks)
  with_links(links, () => {
    sign_in("ann")
    stock = [entry("york", "a", 25_001), entry("hull", "b", 24_999), entry("leeds", "c", 100_000)]
    submit("ann", "monday", stock)
    asked = tasks.map(["leeds", "york", "hull"], name => upload(name, 12s))
    expect asked.map(credits => Int(credits[0].size)) == [10_000, york, hull]
    for credits in asked {
      expect credits.map(it => it.interval) == List.filled_by(10, i => i + 1)
    }

    expect status("ann", "monday") == "status released"
  })
}

test "a job isn't released while one file is outstanding" {
  with_job([entry("leeds", "a", 50), entry("york", "b", 5)], () => {
    _ = upload("leeds", 3s)
    expect status("ann", "monday") == "status waiting"
    _ = upload("york", 3s)
    expect status("ann", "monday") == "status released"
  })
}

test "a bad copy is asked for again, and three fail the job" {
  with_job([entry("leeds", "a", 4)], () => {
    expect sizes(exchange("leeds", hello("leeds")), "a") == [4]
    for _ in 0..2 {
      expect sizes(exchange("leeds", "DATA a 0 4\nXXXX"), "a") == [4]
    }

    (last_copy, expected) =
      each(("a000", "status released"), ("XXXX", "status failed corrupt leeds a"))
    expect exchange("leeds", "DATA a 0 4\n{last_copy}") == []
    expect status("ann", "monday") == expected
  })
}

test "a bad copy's file is asked for again ahead of the next, which keeps its credit" {
  with_planners(() => {
    stock = [entry("leeds", "a", 10_000), entry("leeds", "b", 30_000)]
    submit("ann", "monday", stock)
    var asked = exchange("leeds", hello("leeds")) + exchange("leeds", "")
    var text = "DATA a 0 10000\n{"X".repeat(10_000)}{asked[1].answer()}"
    for _ in 0..3 {
      asked.extend(exchange("leeds", text))
      text = asked[asked.size - 1].answer()
    }

    expect send("leeds", text) == "" and asked.all(credit => credit.size == 10_000)
    expect asked.map(it => "{it.name} {it.offset}") == ["a 0", "b 0", "a 0", "b 10000", "b 20000"]
    expect status("ann", "monday") == "status released"
    expect files("ann", "monday")
      == ["leeds a 10000/10000 verified T bad_copies 1", "leeds b 30000/30000 verified T"]
  })
}

test "a missing file fails its job, and the warehouse goes on to other jobs" {
  with_job([entry("leeds", "a", 4), entry("leeds", "b", 4)], () => {
    expect exchange("leeds", hello("leeds")).size == 2
    submit("ann", "tuesday", [entry("leeds", "c", 4)])
    expect sizes(exchange("leeds", "MISSING a 0 4\nDATA b 0 4\nb000"), "c") == [4]
    _ = exchange("leeds", "DATA c 0 4\nc000")
    expect status("ann", "monday") == "status failed missing leeds a"
    expect status("ann", "tuesday") == "status released"
  })
}

test "a warehouse can't send what it has no credit for" {
  with_job([entry("leeds", "a", 400), entry("york", "b", 4)], () => {
    _ = exchange("leeds", hello("leeds"))
    line = each("DATA a 0 400", "DATA a 100 100", "DATA b 0 4", "MISSING b 0 4", "STATUS monday")
    reply = write_bytes("leeds", "{line}\n", 200ms)
    expect reply.bytes() == "ERR no_credit\n" and reply.is_closed()
    expect status("ann", "monday") == "status waiting"
  })
}

test "a warehouse that stalls stops taking the server's link" {
  with_job([entry("leeds", "a", 1_000)], () => {
    submit("ann", "tuesday", [entry("york", "b", 2_000)])
    _ = write_bytes("leeds", hello("leeds"), 10ms)
    expect sizes(upload("york", 6s), "b")[..6] == [50, 50, 50, 50, 100, 100]
  })
}

test "a connection that drops partway through an answer resumes from the last whole one" {
  with_job([entry("leeds", "a", 250)], () => {
    first = exchange("leeds", hello("leeds"))
    second = exchange("leeds", first[0].answer())
    _ = write_bytes("leeds", second[0].answer()[..40], 10ms)
    close("leeds")

    expect upload("leeds", 4s).map(credit => Int(credit.offset)) == [100, 200]
    expect status("ann", "monday") == "status released"
  })
}

test "a warehouse's new connection replaces its old one, and gets no extra credit" {
  with_job([entry("leeds", "a", 150)], () => {
    first = exchange("old", hello("leeds"))
    asked = upload("leeds", 4s)
    expect asked[0].offset == 0 and asked[0].interval == first[0].interval + 1
    expect write_bytes("old", "", 10ms).is_closed()
    expect status("ann", "monday") == "status released"
  })
}

test "a warehouse stays connected while there's nothing to send" {
  with_server(() => {
    expect exchange("leeds", hello("leeds")) == []
    wait(3m)
    sign_in("ann")
    submit("ann", "monday", [entry("leeds", "a", 4)])
    expect sizes(exchange("leeds", ""), "a") == [4]
  })
}

test "bytes that are waiting for a slow disk aren't asked for again" {
  with_job([entry("leeds", "a", 450)], () => {
    // At 950 ms, an answer is still being saved when the next interval begins.
    set_disk_fault(:slow(each(300ms, 950ms, 1300ms)))
    asked = upload("leeds", 12s)
    set_disk_fault(:ok)
    expect asked.map(credit => Int(credit.offset)) == [0, 100, 200, 300, 400]
    expect status("ann", "monday") == "status released"
  })
}
