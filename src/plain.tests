// A slow, plain version of the rules for sharing an interval, as README.md and NOTES.md give them.
// It hands out a byte at a time, and must never call the code that it's compared with.

// Links are numbered: each warehouse's uplink, and then the server's own.
pub const server = 3

pub data File { warehouse: Int, left: Int, granted: Int = 0 }
pub type Reason = bottleneck | behind | lacks_room | undescribed

pub data PlainJob {
  number: Int,
  overdue_since: Int?,
  files: List<File>,  // leaving out any that are undescribed
  is_described: Bool = true,
  delay: (Reason, Int) = (:bottleneck, 0),  // and the link
}

// `limits` and `room` have a number of bytes for each link. Returns the jobs in the order served.
pub fn share(limits: [Int], room: [Int], jobs: [PlainJob]) -> List<PlainJob> {
  var queue = copy jobs, free = copy room
  queue.sort_with((a, b) => goes_before(a, b, limits))
  for edit job in queue {
    job.delay = if not job.is_described {
      (:undescribed, server)
    } else if job.intervals(free) == job.intervals(limits) {
      (:bottleneck, job.slowest(limits))
    } else if job.intervals(free) == job.intervals(room) {
      (:lacks_room, job.slowest(room))
    } else {
      (:behind, job.slowest(free))
    }

    // Each warehouse sends the same fraction of its load as the slowest link can.
    link = job.slowest(free)
    if job.is_described { job.pace(edit free, copy free[link], job.load(link)) }
    if job.overdue_since is not none and job.is_held_up() { job.take_spare(edit free) }
  }

  for edit job in queue {
    if job.is_held_up() { job.take_spare(edit free) }
  }

  queue
}

fn goes_before(a: PlainJob, b: PlainJob, limits: [Int]) -> Bool {
  match (a.overdue_since, b.overdue_since) {
    (some(since), some(other)) => (since, a.number) < (other, b.number)
    (some(_), none) => true
    (none, some(_)) => false
    (none, none) => (a.intervals(limits), a.load(server), a.number)
      < (b.intervals(limits), b.load(server), b.number)
  }
}

fn PlainJob.is_held_up(self) -> Bool { @delay.0 is not :bottleneck }

// Gives each warehouse the whole bytes in `part / whole` of its load. Then each that's owed part of
// a byte gets one, while there's room.
fn PlainJob.pace(edit self, edit free: List<Int>, part: Int, whole: Int) {
  for warehouse in 0..server {
    while (@granted(warehouse) + 1) * whole <= @load(warehouse) * part {
      if not @give_byte(edit free, warehouse) { break }
    }
  }

  for warehouse in 0..server {
    if @granted(warehouse) * whole < @load(warehouse) * part {
      _ = @give_byte(edit free, warehouse)
    }
  }
}

fn PlainJob.take_spare(edit self, edit free: List<Int>) {
  for at in 0..@files.size {
    while @files[at].granted < @files[at].left {
      if not @give_byte(edit free, @files[at].warehouse) { break }
    }
  }
}

// The byte goes to the warehouse's first file that needs one. Returns false if there's none, or no
// room.
fn PlainJob.give_byte(edit self, edit free: List<Int>, warehouse: Int) -> Bool {
  if free[warehouse] == 0 or free[server] == 0 { return false }
  edit file =
    @files.first_where(it => it.warehouse == warehouse and it.granted < it.left) else return false
  file.granted += 1
  free[warehouse] -= 1
  free[server] -= 1
  true
}

fn PlainJob.granted(self, warehouse: Int) -> Int {
  @files.filter(file => file.warehouse == warehouse).sum(file => file.granted)
}

pub fn PlainJob.load(self, link: Int) -> Int {
  @files.filter(file => link == server or file.warehouse == link).sum(file => file.left)
}

// The links that the job uses, in the order that they're blamed in a tie.
fn PlainJob.links(self) -> List<Int> { @files.map(file => file.warehouse) + [server] }

fn PlainJob.slowest(self, rates: [Int]) -> Int {
  links = @links()
  links.first_where(a => links.all(b => @load(a) * rates[b] >= @load(b) * rates[a]))
    else panic("one of the links is slowest")
}

const forever_intervals = 1_000_000

// How many intervals the job takes at these rates.
pub fn PlainJob.intervals(self, rates: [Int]) -> Int {
  links = @links()
  if links.any(link => rates[link] == 0) { return forever_intervals }
  var intervals = 1
  while links.any(link => @load(link) > intervals * rates[link]) { intervals += 1 }
  intervals
}
