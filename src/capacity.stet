// What the links can carry in one interval, and which of them holds a group of files up the
// longest.
import ./manifest { FileSize }

// A warehouse is known here by its number.
pub type Link = server | uplink(Size)

// In bytes.
pub data Capacity { server: Size, uplinks: List<Size> }

// The part of a file that has no credit yet, and how much of that it's granted in this interval.
pub data Flow { file: Size, warehouse: Size, bytes: FileSize, granted: FileSize = 0 }
  where bytes >= 1 and granted <= bytes

// All that a job has to send over one link.
pub data Load { link: Link, bytes: Int } where bytes >= 1

// A link that has `bytes` to carry, at `capacity` bytes in each interval.
pub data Bottleneck { link: Link, bytes: Int, capacity: Size } where bytes >= 1

pub type Rounding = down | up

// The number of intervals that it takes to send anything over a link with no capacity.
pub const unending: Int = Int.max_value()

pub fn Capacity.on(self, link: Link) -> Size {
  match link {
    :server => @server
    :uplink(warehouse) => @uplinks[warehouse]
  }
}

// The server's link comes last.
pub fn loads_of(flows: [Flow]) -> List<Load> {
  require not flows.is_empty()
  claim are_loads_of(result, flows)

  var totals = Map<Size, Int>()
  for at, flow in flows {
    invariant every warehouse: Size {
      (totals.get(warehouse) else 0) == bytes_from(flows[..at], warehouse)
    }

    totals.get_or_insert(flow.warehouse, 0) += flow.bytes
  }

  var loads = totals.map((warehouse, bytes) => Load { link: :uplink(warehouse), bytes })
  loads.push(Load { link: :server, bytes: flows.sum(flow => flow.bytes) })
  loads
}

// Of links that take equally long, this returns the first.
pub fn Capacity.bottleneck(self, loads: [Load]) -> Bottleneck {
  require not loads.is_empty()

  // **Bottleneck.** It's one of the links, and no other takes longer.
  claim any load in loads { result.link == load.link and result.bytes == load.bytes }
  claim result.capacity == @rate(result.link)
  claim every load in loads {
    load.bytes * result.capacity <= result.bytes * @rate(load.link)
  }

  var slowest = @carrying(loads[0])
  for load in loads {
    other = @carrying(load)
    if other.is_slower_than(slowest) { slowest = other }
  }

  slowest
}

fn Capacity.carrying(self, load: Load) -> Bottleneck {
  Bottleneck { link: load.link, bytes: load.bytes, capacity: @on(load.link) }
}

fn Bottleneck.is_slower_than(self, other: Bottleneck) -> Bool {
  i128(@bytes) * other.capacity > i128(other.bytes) * @capacity
}

pub fn Bottleneck.intervals(self) -> Int {
  claim if @capacity == 0 {
    result == unending
  } else {
    (result - 1) * @capacity < @bytes <= result * @capacity
  }

  if @capacity == 0 { unending } else { @bytes.ceil_div(@capacity) }
}

// How much of a warehouse's load has to be sent in this interval, for it to finish when the
// bottleneck does.
fn Bottleneck.pace(self, load: Int, rounding: Rounding) -> Int {
  require load >= 1
  claim 0 <= result <= load
  claim @allows(result, load, rounding)
  claim result == load or not @allows(result + 1, load, rounding)

  if @capacity >= @bytes { return load }
  Int((i128(load) * @capacity + if rounding is :up { @bytes - 1 } else { 0 }) / @bytes)
}

// Grants each warehouse enough to keep pace with `slowest`, to within a byte.
pub fn Capacity.grant_pace(edit self, edit flows: List<Flow>, loads: [Load], slowest: Bottleneck) {
  proved require are_loads_of(loads, flows) and @has_bottleneck(flows, slowest)
  proved require every flow in flows { flow.granted == 0 }
  claim @has_granted(old self, flows, old flows)

  // **Pace.** A byte less wouldn't keep up with the bottleneck, and it's enough if there's room.
  claim slowest.allows_all(flows, :up)
  claim every warehouse: Int {
    slowest.capacity == 0
      or @is_used_up(warehouse)
      or granted_to(flows, warehouse) * slowest.intervals() >= bytes_from(flows, warehouse)
  }

  // Even if there isn't, what's left takes an interval less.
  claim slowest.capacity == 0 or (old self).carries_rest(flows, slowest.intervals() - 1)

  // If one file can't move, credit for the others wouldn't bring the job's release any nearer.
  if slowest.capacity == 0 { return }

  // The shares all fit when they're rounded down. Rounded up they may not, and one warehouse's
  // extra byte mustn't come out of another's share.
  uplinks = uplink_loads(loads, proof_only(flows))
  prove every link: Link { granted_over(flows, link) == 0 }
  @grant_shares(edit flows, uplinks, slowest, :down)

  // No share was cut short.
  prove (old self).has_bottleneck(flows, slowest) and are_uplink_loads_of(uplinks, flows)
  prove every warehouse: Size { slowest.is_met(flows, warehouse, :down) } by {
    shares_fit(old self, self, flows, slowest, warehouse)
  }

  spec rounded_down = flows
  @grant_shares(edit flows, uplinks, slowest, :up)
  prove every warehouse: Size {
    granted_to(flows, warehouse) >= granted_to(rounded_down, warehouse)
      and bytes_over(flows, :uplink(warehouse)) == bytes_over(rounded_down, :uplink(warehouse))
  }

  proof shares_gain_an_interval(old self, self, flows, slowest)
}

fn Capacity.grant_shares(
  edit self,
  edit flows: List<Flow>,
  uplinks: [(Size, Int)],
  slowest: Bottleneck,
  rounding: Rounding,
) {
  proved require are_uplink_loads_of(uplinks, flows) and slowest.allows_all(flows, rounding)
  claim @has_granted(old self, flows, old flows) and slowest.allows_all(flows, rounding)
  claim every warehouse: Size {
    slowest.is_met(flows, warehouse, rounding) or @is_used_up(warehouse)
  }

  for at, (warehouse, bytes) in uplinks {
    invariant @has_granted(old self, flows, old flows) and slowest.allows_all(flows, rounding)
    invariant every i in 0..at {
      slowest.is_met(flows, uplinks[i].0, rounding) or @is_used_up(uplinks[i].0)
    }

    @grant_share(edit flows, warehouse, slowest.pace(bytes, rounding))
  }
}

// These go by the warehouses' numbers, so that the order of a job's files can't change a share.
fn uplink_loads(loads: [Load], flows: ProofOnly<[Flow]>) -> List<(Size, Int)> {
  proved require are_loads_of(loads, flows)
  claim every pair in result { pair.1 == bytes_from(flows, pair.0) }
  claim every warehouse: Size {
    bytes_from(flows, warehouse) == 0 or any pair in result { pair.0 == warehouse }
  } by {
    prove bytes_over(flows, :uplink(warehouse)) == bytes_from(flows, warehouse)
  }

  loads
    .filter_map(load => if load.link is :uplink(warehouse) {
      (warehouse, load.bytes)
    } else {
      none
    })
    .sorted()
}

// Raises what one warehouse's flows have together to `share`, as far as there's room.
fn Capacity.grant_share(edit self, edit flows: List<Flow>, warehouse: Size, share: Int) {
  claim @has_granted(old self, flows, old flows)
  claim every other: Int {
    other == warehouse or granted_to(flows, other) == granted_to(old flows, other)
  }

  claim granted_to(flows, warehouse) <= max(share, granted_to(old flows, warehouse))
  claim granted_to(flows, warehouse) >= min(share, bytes_from(flows, warehouse))
    or @is_used_up(warehouse)

  var wanted = share - flows.sum(flow => if flow.warehouse == warehouse { flow.granted } else { 0 })
  for at in 0..flows.size {
    invariant @has_granted(old self, flows, old flows)
    invariant wanted == share - granted_to(flows, warehouse)
    invariant wanted <= 0 or @is_used_up(warehouse) or every i in 0..at {
      flows[i].warehouse != warehouse or flows[i].granted == flows[i].bytes
    }

    if flows[at].warehouse == warehouse { wanted -= @grant(edit flows[at], wanted) }
  }
}

// Grants each flow all of its bytes, as far as there's room.
pub fn Capacity.grant_all(edit self, edit flows: List<Flow>) {
  claim @has_granted(old self, flows, old flows)
  claim every flow in flows { flow.granted == flow.bytes or @is_used_up(flow.warehouse) }

  for at in 0..flows.size {
    invariant @has_granted(old self, flows, old flows)
    invariant every i in 0..at {
      flows[i].granted == flows[i].bytes or @is_used_up(flows[i].warehouse)
    }

    _ = @grant(edit flows[at], flows[at].bytes)
  }
}

// Grants a flow up to `most` more bytes, and returns how many. They cross both its warehouse's link
// and the server's.
fn Capacity.grant(edit self, edit flow: Flow, most: Int) -> Int {
  bytes = min(min(most, flow.bytes - flow.granted), min(@server, @uplinks[flow.warehouse]))
  if bytes <= 0 { return 0 }
  @server -= bytes
  @uplinks[flow.warehouse] -= bytes
  flow.granted += bytes
  bytes
}

// ## The claims' terms

pub spec fn bytes_from(flows: [Flow], warehouse: Int) -> Int {
  flows.sum(flow => if flow.warehouse == warehouse { flow.bytes } else { 0 })
}

// All that the files have to send over a link.
pub spec fn bytes_over(flows: [Flow], link: Link) -> Int {
  match link {
    :server => flows.sum(flow => flow.bytes)
    :uplink(warehouse) => bytes_from(flows, warehouse)
  }
}

pub spec fn Capacity.rate(self, link: Link) -> Int {
  match link {
    :server => @server
    :uplink(warehouse) => @uplinks.get(warehouse) else 0
  }
}

// Whether this has the same links as `limits`, and no more of any.
pub spec fn Capacity.is_within(self, limits: Capacity) -> Bool {
  @uplinks.size == limits.uplinks.size and every link: Link { @rate(link) <= limits.rate(link) }
}

// Whether every link could carry its share of the files in that many intervals.
pub spec fn Capacity.carries(self, flows: [Flow], intervals: Int) -> Bool {
  every link: Link { bytes_over(flows, link) <= intervals * @rate(link) }
}

// The same, for what the files haven't been granted.
pub spec fn Capacity.carries_rest(self, flows: [Flow], intervals: Int) -> Bool {
  every link: Link {
    bytes_over(flows, link) - granted_over(flows, link) <= intervals * @rate(link)
  }
}

// Whether `slowest` describes one of the files' links, and no other takes longer.
pub spec fn Capacity.has_bottleneck(self, flows: [Flow], slowest: Bottleneck) -> Bool {
  slowest.bytes == bytes_over(flows, slowest.link)
    and slowest.capacity == @rate(slowest.link)
    and every link: Link {
      bytes_over(flows, link) * slowest.capacity <= slowest.bytes * @rate(link)
    }
}

// Whether `share` is no more of `load` than keeps pace with the bottleneck, once that's rounded.
spec fn Bottleneck.allows(self, share: Int, load: Int, rounding: Rounding) -> Bool {
  match rounding {
    :down => share * @bytes <= load * @capacity
    :up => (share - 1) * @bytes < load * @capacity
  }
}

pub spec fn Bottleneck.allows_all(self, flows: [Flow], rounding: Rounding) -> Bool {
  every warehouse: Int {
    @allows(granted_to(flows, warehouse), bytes_from(flows, warehouse), rounding)
  }
}

// Whether the warehouse has been granted all that the bottleneck allows.
spec fn Bottleneck.is_met(self, flows: [Flow], warehouse: Int, rounding: Rounding) -> Bool {
  granted_to(flows, warehouse) >= bytes_from(flows, warehouse)
    or not @allows(granted_to(flows, warehouse) + 1, bytes_from(flows, warehouse), rounding)
}

spec fn are_uplink_loads_of(uplinks: [(Size, Int)], flows: [Flow]) -> Bool {
  (every pair in uplinks { pair.1 == bytes_from(flows, pair.0) }) and every warehouse: Size {
    bytes_from(flows, warehouse) == 0 or any pair in uplinks { pair.0 == warehouse }
  }
}

// Whether each load is right, and no link that the files use is left out.
pub spec fn are_loads_of(loads: [Load], flows: [Flow]) -> Bool {
  (every load in loads { load.bytes == bytes_over(flows, load.link) }) and every link: Link {
    bytes_over(flows, link) == 0 or any load in loads { load.link == link }
  }
}

pub spec fn granted_to(flows: [Flow], warehouse: Int) -> Int {
  flows.sum(flow => if flow.warehouse == warehouse { flow.granted } else { 0 })
}

pub spec fn total_granted(flows: [Flow]) -> Int { flows.sum(flow => flow.granted) }

pub spec fn granted_over(flows: [Flow], link: Link) -> Int {
  match link {
    :server => total_granted(flows)
    :uplink(warehouse) => granted_to(flows, warehouse)
  }
}

// Whether the warehouse can be granted nothing more.
pub spec fn Capacity.is_used_up(self, warehouse: Int) -> Bool {
  @server == 0 or @uplinks.get(warehouse) == 0
}

// Whether this is what's left of `was_free`, after it has raised the grants of `was` to `flows`.
pub spec fn Capacity.has_granted(self, was_free: Capacity, flows: [Flow], was: [Flow]) -> Bool {
  is_drawn_from(was, flows, was_free, self)
    and (every link: Link {
      granted_over(flows, link) + @rate(link) == granted_over(was, link) + was_free.rate(link)
    })
    and @is_within(was_free)
    and flows.size == was.size
    and (every link: Link { bytes_over(flows, link) == bytes_over(was, link) })
    and (every i in 0..flows.size { flows[i].is_raised_from(was[i]) })
    and (not are_filled_in_order(was) or are_filled_in_order(flows))
}

// Whether the flows gained just what the capacity lost.
pub spec fn is_drawn_from(was: [Flow], flows: [Flow], was_free: Capacity, free: Capacity) -> Bool {
  free.uplinks.size == was_free.uplinks.size
    and total_granted(flows) + free.server == total_granted(was) + was_free.server
    and (every warehouse in 0..free.uplinks.size {
      granted_to(flows, warehouse) + free.uplinks[warehouse]
        == granted_to(was, warehouse) + was_free.uplinks[warehouse]
    })
    and every warehouse: Int {
      if was_free.is_used_up(warehouse) {
        free.is_used_up(warehouse) and granted_to(flows, warehouse) == granted_to(was, warehouse)
      }
    }
}

pub spec fn are_filled_in_order(flows: [Flow]) -> Bool {
  every later in 0..flows.size {
    every first in 0..later {
      if flows[first].warehouse == flows[later].warehouse and flows[later].granted > 0 {
        flows[first].granted == flows[first].bytes
      }
    }
  }
}

pub spec fn are_same_files(flows: [Flow], others: [Flow]) -> Bool {
  flows.size == others.size and every i in 0..flows.size {
    flows[i].file == others[i].file
      and flows[i].warehouse == others[i].warehouse
      and flows[i].bytes == others[i].bytes
  }
}

pub spec fn Flow.is_raised_from(self, was: Flow) -> Bool {
  @file == was.file
    and @warehouse == was.warehouse
    and @bytes == was.bytes
    and @granted >= was.granted
}

// The bottleneck's time is the least in which all of the links could carry the files.
pub proof fn bottleneck_sets_the_time(
  rates: Capacity,
  flows: [Flow],
  slowest: Bottleneck,
  intervals: Int,
) {
  require rates.has_bottleneck(flows, slowest), 0 <= intervals < unending
  claim rates.carries(flows, intervals) == (slowest.intervals() <= intervals)

  if slowest.intervals() <= intervals {
    prove slowest.capacity > 0 and slowest.bytes <= intervals * slowest.capacity
  }
}

// If files take longer at `rates` than at `faster`, their bottleneck's link is one that has slowed.
pub proof fn slower_link_has_less(
  flows: [Flow],
  rates: Capacity,
  slowest: Bottleneck,
  faster: Capacity,
  faster_slowest: Bottleneck,
) {
  require rates.has_bottleneck(flows, slowest), faster.has_bottleneck(flows, faster_slowest)
  claim if slowest.intervals() > faster_slowest.intervals() {
    rates.rate(slowest.link) < faster.rate(slowest.link)
  }

  time = faster_slowest.intervals()
  if slowest.intervals() > time {
    bottleneck_sets_the_time(faster, flows, faster_slowest, time)
  }
}

// A ratio that holds at each warehouse holds for them all, with any one left out.
proof fn ratios_add_up(flows: [Flow], of_granted: Int, of_bytes: Int, left_out: Int) {
  require every warehouse: Int {
    granted_to(flows, warehouse) * of_granted <= bytes_from(flows, warehouse) * of_bytes
  }

  claim (total_granted(flows) - granted_to(flows, left_out)) * of_granted
    <= (bytes_over(flows, :server) - bytes_from(flows, left_out)) * of_bytes
  decreases flows.count(flow => flow.warehouse != left_out)

  rest = flows.filter(flow => flow.warehouse != left_out)
  prove total_granted(rest) == total_granted(flows) - granted_to(flows, left_out)
  prove bytes_over(rest, :server) == bytes_over(flows, :server) - bytes_from(flows, left_out)
  prove every warehouse: Int {
    granted_to(rest, warehouse)
      == if warehouse == left_out { 0 } else { granted_to(flows, warehouse) }
  }

  if rest.first() is some(flow) { ratios_add_up(rest, of_granted, of_bytes, flow.warehouse) }
}

// Shares that are rounded down can't use up a link while one of them is still short.
proof fn shares_fit(
  rates: Capacity,
  free: Capacity,
  flows: [Flow],
  slowest: Bottleneck,
  warehouse: Size,
) {
  require rates.has_bottleneck(flows, slowest), slowest.allows_all(flows, :down)
  require every link: Link {
    granted_over(flows, link) + free.rate(link) == rates.rate(link)
  }

  claim if free.is_used_up(warehouse) { slowest.is_met(flows, warehouse, :down) }

  ratios_add_up(flows, slowest.bytes, slowest.capacity, warehouse)
  prove bytes_over(flows, :uplink(warehouse)) * slowest.capacity
    <= slowest.bytes * rates.rate(:uplink(warehouse))
}

// An uplink only needs its share rounded down. The server's link needs them all rounded up, or else
// to be used up.
proof fn shares_gain_an_interval(
  rates: Capacity,
  free: Capacity,
  flows: [Flow],
  slowest: Bottleneck,
) {
  require rates.has_bottleneck(flows, slowest), slowest.capacity > 0
  require every link: Link {
    granted_over(flows, link) + free.rate(link) == rates.rate(link)
  }

  require every warehouse: Size {
    slowest.is_met(flows, warehouse, :down)
      and (slowest.is_met(flows, warehouse, :up) or free.is_used_up(warehouse))
  }

  claim rates.carries_rest(flows, slowest.intervals() - 1)
  claim every warehouse: Int {
    free.server == 0
      or granted_to(flows, warehouse) * slowest.intervals() >= bytes_from(flows, warehouse)
  }

  time = slowest.intervals()
  prove every link: Link { bytes_over(flows, link) <= time * rates.rate(link) } by {
    scales(bytes_over(flows, link), rates.rate(link), slowest)
  }

  prove every warehouse: Size {
    (granted_to(flows, warehouse) + 1) * time > bytes_from(flows, warehouse)
  } by {
    scales(bytes_from(flows, warehouse), granted_to(flows, warehouse) + 1, slowest)
  }

  prove every warehouse: Size {
    free.server == 0 or granted_to(flows, warehouse) * time >= bytes_from(flows, warehouse)
  } by {
    scales(bytes_from(flows, warehouse), granted_to(flows, warehouse), slowest)
    prove bytes_over(flows, :uplink(warehouse)) <= time * rates.rate(:uplink(warehouse))
  }

  if free.server > 0 { ratios_add_up(flows, -time, -1, -1) }
  prove every link: Link {
    bytes_over(flows, link) - granted_over(flows, link) <= (time - 1) * rates.rate(link)
  }
}

// What keeps pace with the bottleneck takes no more intervals than it does.
proof fn scales(load: Int, rate: Int, slowest: Bottleneck) {
  require slowest.capacity > 0, rate >= 0
  claim if load * slowest.capacity <= rate * slowest.bytes { load <= rate * slowest.intervals() }
  claim if load * slowest.capacity < rate * slowest.bytes { load < rate * slowest.intervals() }
}
