// Scenes in which a warehouse stops reading, with more lines to come than its connection can hold.
import server/scenarios { checkpoint, close, send_sigterm, wait, write_bytes, write_bytes_until }
import ./clients { ask, entry, sign_in, status, submission, submit, with_links }
import ./players { exchange, hello, upload }

with scenarios

const links = `
  {"interval_ms": 1000, "server_limit": 1048576, "warehouses": [
    {"name": "leeds", "limit": 1048576}, {"name": "york", "limit": 10000}, {"name": "hull", "limit": 1}
  ]}
  `

// Starts the server with 30 jobs of ann's, whose credit takes 130 KB to write. Leeds then signs in
// on the named connection, and reads nothing more.
fn with_backlog(connection: Str, scene: fn()) {
  with_links(links, () => {
    sign_in("ann")
    names = List.filled_by(100, i => "stock-2027-01-09-aisle-{i.zero_pad(3)}.csv")
    files = names.map(name => entry("leeds", name, 10))
    for job in 0..30 { expect ask("ann", submission("job-{job}", files)) == "OK" }

    expect write_bytes(connection, hello("leeds"), 10ms).bytes() == "OK warehouse leeds\n"
    scene()
  })
}

fn expect_all_released() {
  close("ann")
  sign_in("ann")
  expect ask("ann", "LIST").count(" released") == 30
}

test "a warehouse that pauses keeps its connection, and holds up no other" {
  with_backlog("leeds", () => {
    wait(2s)
    sign_in("bo")
    submit("bo", "other", [entry("york", "a", 100)])
    expect upload("york", 1s).size == 1 and status("bo", "other") == "status released"

    wait(45s)
    credits = exchange("leeds", "")
    expect credits.size == 3_000
    expect not write_bytes("leeds", credits.map(it => it.answer()).join(""), 1s).is_closed()
    expect_all_released()
  })
}

test "a new connection replaces one that has paused" {
  with_backlog("old", () => {
    wait(5s)
    _ = upload("leeds", 3s)
    expect_all_released()

    // The old one was closed without having to read its lines first.
    reply = write_bytes("old", "", 1s)
    expect reply.is_closed() and reply.bytes().size <= 64 << 10
  })
}

test "a shutdown isn't held up by a warehouse that has paused" {
  with_backlog("leeds", () => {
    wait(5s)
    since = checkpoint()
    send_sigterm()
    expect since.exit_codes() == [0] and checkpoint().at - since.at < 1_500
  })
}

type JobCount = Int where 1 <= it <= 8
type Minutes = Int where 0 <= it <= 100_000

// Each wave of jobs is asked for with 15 KB of WANT or CREDIT lines for each, while leeds pauses.
test "however long a warehouse pauses, and whatever it has yet to read, it loses no line" (
  waves: [(JobCount, Bool, Minutes); 2],
) {
  set_time_limit(120s)
  with_links(links, () => {
    expect write_bytes("leeds", hello("leeds"), 10ms).bytes() == "OK warehouse leeds\n"
    for wave, (count, is_booked, minutes) in waves {
      sign_in("ann")
      var expected = List<Text>()
      for job in 0..count {
        names = List.filled_by(100, file => (10_000 * wave + 100 * job + file).zero_pad(128))
        entries = names.map(name => {
          if is_booked { "leeds {name} upto 1" } else { entry("leeds", name, 1) }
        })

        submit("ann", "job-{wave}-{job}", entries)
        expected.extend(names)
      }

      close("ann")
      wait(2s)
      wait(1m * minutes, jumps: 3)

      // What wasn't queued while it was behind comes with the next interval.
      reply = write_bytes_until("leeds", "", 1100ms, _ => false)
      lines = reply.bytes().utf8_lossy().lines().map(line => Text(line))
      expect not reply.is_closed() and lines.size == expected.size
      for at, line in lines { expect line.contains(expected[at]) }
    }
  })
}
