import random
import ./manifest { FileSize }
import ./plain { PlainJob, Reason }

const links = Capacity { server: 150, uplinks: [100, 100, 10] }

// Each file is a warehouse and a size.
fn demand(job: JobNumber, files: [(Size, FileSize)]) -> Demand {
  flows =
    List.filled_by(files.size, i => Flow { file: i, warehouse: files[i].0, bytes: files[i].1 })
  Demand { job, flows }
}

// Lists the jobs in the order served, each with its files' grants.
fn grants(demands: [Demand], available: Capacity = links) -> Text {
  turns = plan(links, available, demands)
  turns.map(turn => "{turn.job}: {turn.flows.map(flow => flow.granted)}").join(", ")
}

test "the other files get just enough to finish with the slowest" {
  expect grants([demand(1, [(0, 500), (1, 30), (2, 100)])]) == "1: [50, 3, 10]"
}

test "the server's link is split in proportion when it's the bottleneck" {
  expect grants([demand(1, [(0, 900), (1, 600)])]) == "1: [90, 60]"
}

test "jobs go in order of bottleneck, and not of size or arrival" {
  expect grants([demand(1, [(2, 90)]), demand(2, [(0, 400), (2, 40)])]) == "2: [100, 10], 1: [0]"
}

test "equal bottlenecks go by size, and then by arrival" {
  demands = [demand(3, [(0, 60)]), demand(1, [(0, 90)]), demand(2, [(0, 60)])]
  expect grants(demands) == "2: [60], 3: [40], 1: [0]"
}

test "what one job doesn't need goes to the next" {
  expect grants([demand(1, [(0, 200), (2, 100)]), demand(2, [(0, 4_000)])])
    == "1: [20, 10], 2: [80]"
}

test "a blocked job only gets what no later job needs for its own pace" {
  demands = [demand(1, [(2, 20)]), demand(2, [(2, 30), (0, 300)]), demand(3, [(1, 1_000)])]
  expect grants(demands) == "1: [10], 2: [0, 40], 3: [100]"
  expect plan(links, links, demands).map(turn => turn.constraint)
    == [:bottleneck(:uplink(2)), :behind(:uplink(2)), :bottleneck(:uplink(1))]
}

test "a job with an offline warehouse doesn't hold up the others" {
  available = Capacity { server: 150, uplinks: [100, 100, 0] }
  demands = [demand(1, [(0, 100), (2, 10)]), demand(2, [(0, 900)])]
  expect grants(demands, available) == "1: [0, 0], 2: [100]"
  expect plan(links, available, demands)[0].constraint == :lacks_room(:uplink(2))
}

fn overdue(since: Int, take late: Demand) -> Demand { Demand { ..late, overdue_since: since } }

test "an overdue job goes before a smaller one, and is still paced" {
  large = overdue(5, demand(2, [(0, 1_000), (1, 100)]))
  expect grants([demand(1, [(0, 5)]), large, demand(3, [(1, 30)])])
    == "2: [100, 10], 1: [0], 3: [30]"
}

test "overdue jobs keep the order in which they became overdue, or else arrived, whatever their sizes" {
  demands = [
    overdue(9, demand(1, [(0, 5)])),
    overdue(7, demand(3, [(0, 50)])),
    overdue(7, demand(2, [(0, 500)])),
  ]
  expect grants(demands) == "2: [100], 3: [0], 1: [0]"
}

test "an overdue job that's held up gets all that it can use, ahead of a smaller one" {
  available = Capacity { server: 150, uplinks: [100, 100, 0] }
  demands = [overdue(0, demand(1, [(0, 900), (2, 10)])), demand(2, [(0, 5), (1, 5)])]
  expect grants(demands, available) == "1: [100, 0], 2: [0, 5]"
}

fn undescribed(take booked: Demand) -> Demand { Demand { ..booked, is_described: false } }

test "jobs that lack a description share what's spare by their other files, until they're overdue" {
  (large, small) = (undescribed(demand(1, [(0, 300)])), undescribed(demand(2, [(0, 60)])))
  paced = demand(3, [(0, 200), (2, 100)])
  expect grants([large, small, paced]) == "2: [60], 1: [20], 3: [20, 10]"
  expect grants([overdue(0, large), small, paced]) == "1: [100], 2: [0], 3: [0, 10]"
}

const wide_links = Capacity { server: 15_000, uplinks: [10_000, 10_000, 5_000] }

type Warehouse = Int where 0 <= it <= 2
type Small = Int where 1 <= it <= 40_000
data Sample { first: (Warehouse, Small), others: List<(Warehouse, Small)> }

fn Sample.demand(self, job: JobNumber) -> Demand {
  demand(job, ([@first] + @others).map(((warehouse, bytes)) => (Size(warehouse), FileSize(bytes))))
}

fn rest_of(flow: Flow) -> Flow? {
  if flow.granted == flow.bytes { return none }
  Flow { ..flow, bytes: flow.bytes - flow.granted, granted: 0 }
}

// Plans a job that's alone until it's finished. Returns what each of its files got in each
// interval.
fn history(limits: Capacity, files: [(Size, FileSize)]) -> List<List<Int>> {
  var flows = demand(1, files).flows, intervals = List<List<Int>>()
  while not flows.is_empty() {
    turn = plan(limits, limits, [Demand { job: 1, flows }])[0]
    var granted = List.filled(files.size, 0)
    for flow in turn.flows { granted[flow.file] = flow.granted }

    expect granted.sum() > 0
    intervals.push(granted)
    flows = turn.flows.filter_map(rest_of)
  }

  intervals
}

test "a warehouse's many small files take their share in one credit or two" {
  limits = Capacity { server: 150_000, uplinks: [100_000, 10_000] }
  intervals = history(limits, [(Size(1), FileSize(3_000_000))] + List.filled(99, (0, 1_000)))
  expect intervals.size == 300
  for granted in intervals {
    expect granted[1..].sum() == 330 and granted[1..].count(bytes => bytes > 0) <= 2
  }
}

const even_links = Capacity { server: 15_000, uplinks: [10_000, 10_000, 10_000] }

test "a warehouse's files take their share in the order listed" {
  intervals = history(even_links, [(1, 16_667), (1, 16_667), (1, 16_666), (0, 100_000)])
  expect intervals.map(granted => granted[3]) == List.filled(10, 10_000)
  expect intervals.map(granted => granted[0]) == [5_000, 5_000, 5_000, 1_667, 0, 0, 0, 0, 0, 0]
  expect intervals.map(granted => granted[1]) == [0, 0, 0, 3_333, 5_000, 5_000, 3_334, 0, 0, 0]
  expect intervals.map(granted => granted[2]) == [0, 0, 0, 0, 0, 0, 1_666, 5_000, 5_000, 5_000]
}

test "the bottleneck gets all of its limit, wherever it's listed among small files" {
  small = List<(Size, FileSize)>.filled(99, (1, 500))
  (files, large) = each((small + [(0, 100_000)], 99), ([(Size(0), FileSize(100_000))] + small, 0))
  intervals = history(Capacity { server: 150, uplinks: [100, 100] }, files)
  expect intervals.map(granted => granted[large]) == List.filled(1_000, 100)
}

test "rounding two warehouses' shares costs a job no interval, in any order of files or links" {
  var files: List<(Size, FileSize)> = [(0, 25_001), (1, 24_999), (2, 100_000)]
  files.swap(0, each(0..3))
  files.swap(1, each(1..3))
  turn = each(0..3)
  expect history(even_links, files.map(((at, bytes)) => (Size((at + turn) % 3), bytes))).size == 10
}

test "splitting a warehouse's bytes into files changes no share, and adds one credit for each" (
  sample: Sample,
) {
  files = sample.demand(1).flows.map(flow => (flow.warehouse, flow.bytes))
  var totals = Map<Size, FileSize>()
  for (warehouse, bytes) in files { totals.get_or_insert(warehouse, 0) += bytes }

  split = history(wide_links, files)
  joined = history(wide_links, totals.map((warehouse, bytes) => (warehouse, bytes)))
  for at, warehouse in totals.keys() {
    own = List.filled_by(files.size, file => file).filter(file => files[file].0 == warehouse)
    expect split.map(granted => own.sum(file => granted[file]))
      == joined.map(granted => granted[at])
    expect split.sum(granted => own.count(file => granted[file] > 0)) < split.size + own.size
  }
}

// The number of intervals that the slowest link needs.
fn least_time(limits: Capacity, files: [(Size, FileSize)]) -> Int {
  var time = files.sum(file => file.1).ceil_div(limits.server)
  for warehouse, limit in limits.uplinks {
    time = max(time, files.filter(file => file.0 == warehouse).sum(file => file.1).ceil_div(limit))
  }

  time
}

test "a job that's alone takes just as long as its bottleneck" (sample: Sample) {
  files = sample.demand(1).flows.map(flow => (flow.warehouse, flow.bytes))
  expect history(wide_links, files).size == least_time(wide_links, files)
}

test "so does one with many warehouses on narrow links, where every byte of rounding counts" (
  seed: u64,
) {
  var rng = random.new(seed)
  for _ in 0..10 {
    uplinks = List.filled_by(1 + rng.below(12), _ => Size(1 + rng.below(12)))
    limits = Capacity { server: 1 + rng.below(uplinks.sum()), uplinks }
    files = List.filled_by(1 + rng.below(20), _ => {
      (Size(rng.below(uplinks.size)), FileSize(1 + rng.below(1 + rng.below(60))))
    })

    expect history(limits, files).size == least_time(limits, files)
  }
}

test "an overdue job gets the same credit whatever jobs come after it" (
  late: List<Sample>,
  others: List<(Sample, Bool)>,
  room: (Small, Small),
) {
  available = Capacity { ..wide_links, uplinks: [min(room.0, 10_000), 10_000, room.1 % 5_000] }
  first = List.filled_by(late.size, i => overdue(i % 2, late[i].demand(i)))
  later = List.filled_by(others.size, i => {
    (sample, is_overdue) = others[i]
    if is_overdue { overdue(2, sample.demand(-1 - i)) } else { sample.demand(-1 - i) }
  })

  together = plan(wide_links, available, later + first)
  expect together[..first.size] == plan(wide_links, available, first)
}

test "jobs that lack a description and aren't overdue change no other job's cause or pace" (
  booked: List<Sample>,
  others: List<(Sample, Bool)>,
) {
  waiting = List.filled_by(booked.size, i => undescribed(booked[i].demand(-1 - i)))
  rest = List.filled_by(others.size, i => {
    (sample, is_overdue) = others[i]
    if is_overdue { overdue(2, sample.demand(i)) } else { sample.demand(i) }
  })

  together = plan(wide_links, wide_links, waiting + rest).filter(turn => turn.job >= 0)
  for at, turn in plan(wide_links, wide_links, rest) {
    expect together[at].job == turn.job and together[at].constraint == turn.constraint
    if turn.overdue_since is not none or not turn.is_held_up() { expect together[at] == turn }
  }
}

// ## Against the plain version

// The numbers are small, so that links fill up, jobs tie and paces are rounded.
type Rate = Int where 1 <= it <= 24
type Tiny = Int where 1 <= it <= 40

data DrawnJob {
  first: (Warehouse, Tiny),
  others: List<(Warehouse, Tiny)>,
  overdue_since: Warehouse?,
  is_described: Bool,
} where others.size <= 3

// An uplink with no `room` has all of its limit.
data DrawnUplink { limit: Rate, room: Rate? }

fn as_plain(turn: Turn) -> PlainJob {
  (reason, link) = match turn.constraint {
    :bottleneck(link) => (Reason.bottleneck, link)
    :behind(link) => (Reason.behind, link)
    :lacks_room(link) => (Reason.lacks_room, link)
    :undescribed => (Reason.undescribed, Link.server)
  }

  PlainJob {
    number: turn.job,
    overdue_since: turn.overdue_since,
    is_described: turn.is_described,
    files: turn.flows.map(flow => plain.File {
      warehouse: flow.warehouse,
      left: flow.bytes,
      granted: flow.granted,
    }),
    delay: (reason, if link is :uplink(warehouse) { Int(warehouse) } else { plain.server }),
  }
}

// `limits` and `room` have the three uplinks, and then the server's link.
fn expect_plain_schedule(limits: [Int], room: [Int], jobs: [PlainJob]) {
  demands = jobs.map(job => Demand {
    ..demand(job.number, job.files.map(file => (Size(file.warehouse), FileSize(file.left)))),
    overdue_since: job.overdue_since,
    is_described: job.is_described,
  })

  turns = plan(capacity_of(limits), capacity_of(room), demands)
  expect turns.map(as_plain) == plain.share(limits, room, jobs)
}

fn capacity_of(rates: [Int]) -> Capacity {
  Capacity { server: rates[plain.server], uplinks: rates[..plain.server].map(rate => Size(rate)) }
}

test "the order, the grants and the causes are the plain version's" (
  drawn: List<DrawnJob>,
  uplinks: [DrawnUplink; 3],
  server_limit: Tiny,
) {
  jobs = List.filled_by(drawn.size, i => PlainJob {
    number: drawn.size - i,
    overdue_since: drawn[i].overdue_since,
    is_described: drawn[i].is_described,
    files: ([drawn[i].first] + drawn[i].others).map(((warehouse, left)) => plain.File {
      warehouse,
      left,
    }),
  })

  limits = uplinks.map(it => Int(it.limit)) + [server_limit]
  room = uplinks.map(it => it.room.map(room => room % it.limit) else it.limit) + [server_limit]
  expect_plain_schedule(limits, room, jobs)
}

// Drawn numbers favor the ends of their ranges, and these are spread evenly.
test "many evenly drawn queues are scheduled as the plain version does" (seed: u64) {
  var rng = random.new(seed)
  for _ in 0..60 {
    limits = List.filled_by(4, link => 1 + rng.below(if link == plain.server { 50 } else { 24 }))
    room = List.filled_by(4, link => {
      if link != plain.server and rng.below(4) == 0 {
        rng.below(limits[link])
      } else {
        limits[link]
      }
    })

    jobs = List.filled_by(1 + rng.below(6), number => PlainJob {
      number,
      overdue_since: if rng.below(4) == 0 { rng.below(2) } else { none },
      is_described: rng.below(5) > 0,
      files: List.filled_by(1 + rng.below(4), _ => plain.File {
        warehouse: rng.below(3),
        left: 1 + rng.below(40),
      }),
    })

    expect_plain_schedule(limits, room, jobs)
  }
}
