// What the links can carry in one interval, and which of them holds a group of files up the
// longest.
import ./manifest { FileSize }

// A warehouse is known here by its number.
pub type Link = server | uplink(Size)

// In bytes.
pub data Capacity { server: Size, uplinks: List<Size> }

// The part of a file that has no credit yet, and how much of that it's granted in this interval.
pub data Flow { file: Size, warehouse: Size, bytes: FileSize, granted: FileSize = 0 }
  where bytes >= 1 and granted <= bytes

// All that a job has to send over one link.
pub data Load { link: Link, bytes: Int } where bytes >= 1

// A link that has `bytes` to carry, at `capacity` bytes in each interval.
pub data Bottleneck { link: Link, bytes: Int, capacity: Size } where bytes >= 1

// The number of intervals that it takes to send anything over a link with no capacity.
pub const unending: Int = Int.max_value()

pub fn Capacity.on(self, link: Link) -> Size {
  match link {
    :server => @server
    :uplink(warehouse) => @uplinks[warehouse]
  }
}

// Moves as much of `wanted` to the flow as there's room for. Its bytes cross both its warehouse's
// link and the server's.
pub fn Capacity.grant(edit self, edit flow: Flow, wanted: FileSize) {
  bytes = min(wanted, min(@server, @uplinks[flow.warehouse]))
  flow.granted += bytes
  @server -= bytes
  @uplinks[flow.warehouse] -= bytes
}

// The server's link comes last.
pub fn loads_of(flows: [Flow]) -> List<Load> {
  require not flows.is_empty()

  var totals = Map<Size, Int>()
  for flow in flows { totals.get_or_insert(flow.warehouse, 0) += flow.bytes }

  var loads = totals.map((warehouse, bytes) => Load { link: :uplink(warehouse), bytes })
  loads.push(Load { link: :server, bytes: flows.sum(flow => flow.bytes) })
  loads
}

// Of links that take equally long, this returns the first.
pub fn Capacity.bottleneck(self, loads: [Load]) -> Bottleneck {
  require not loads.is_empty()

  var slowest = @carrying(loads[0])
  for load in loads {
    other = @carrying(load)
    if other.is_slower_than(slowest) { slowest = other }
  }

  slowest
}

fn Capacity.carrying(self, load: Load) -> Bottleneck {
  Bottleneck { link: load.link, bytes: load.bytes, capacity: @on(load.link) }
}

fn Bottleneck.is_slower_than(self, other: Bottleneck) -> Bool {
  i128(@bytes) * other.capacity > i128(other.bytes) * @capacity
}

pub fn Bottleneck.intervals(self) -> Int {
  if @capacity == 0 { unending } else { @bytes.ceil_div(@capacity) }
}

// How much of a file has to be sent in this interval, for it to finish when the bottleneck does.
pub fn Bottleneck.pace(self, file_bytes: FileSize) -> FileSize {
  if @capacity >= @bytes { return file_bytes }
  FileSize((i128(file_bytes) * @capacity + @bytes - 1) / @bytes)
}
