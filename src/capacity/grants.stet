// Takes capacity from the links, and grants it to one job's files. A job is granted either its pace
// or all that it can use. Either way, it's `top_up_flow` that hands over each byte.
part of capacity

pub type Rounding = down | up

// How much of a warehouse's load has to be sent in this interval, for it to finish when the
// bottleneck does.
fn Bottleneck.pace(self, load: Int, rounding: Rounding) -> Int {
  require load >= 1
  claim 0 <= result <= load
  claim @allows(result, load, rounding)
  claim result == load or not @allows(result + 1, load, rounding)

  if @capacity >= @bytes { return load }
  Int((i128(load) * @capacity + if rounding is :up { @bytes - 1 } else { 0 }) / @bytes)
}

// Grants each warehouse enough to keep pace with `slowest`, to within a byte.
pub fn Capacity.grant_pace(edit self, edit flows: List<Flow>, loads: [Load], slowest: Bottleneck) {
  proved require are_loads_of(loads, flows) and @has_bottleneck(flows, slowest)
  proved require every flow in flows { flow.granted == 0 }
  claim @has_granted(old self, flows, old flows)

  // **Pace.** A byte less wouldn't keep up with the bottleneck, and it's enough if there's room.
  claim slowest.allows_all(flows, :up)
  claim every warehouse: Int {
    slowest.capacity == 0
      or @is_used_up(warehouse)
      or granted_to(flows, warehouse) * slowest.intervals() >= bytes_from(flows, warehouse)
  }

  // Even if there isn't, what's left takes an interval less.
  claim slowest.capacity == 0 or (old self).carries_rest(flows, slowest.intervals() - 1)

  // If one file can't move, credit for the others wouldn't bring the job's release any nearer.
  if slowest.capacity == 0 { return }

  // The shares all fit when they're rounded down. Rounded up they may not, and one warehouse's
  // extra byte mustn't come out of another's share.
  ordered = in_order_of_links(loads)
  prove every link: Link { granted_over(flows, link) == 0 }
  @pace_each_warehouse(edit flows, ordered, slowest, :down)

  // No share was cut short.
  prove (old self).has_bottleneck(flows, slowest) and are_loads_of(ordered, flows)
  prove every warehouse: Size { slowest.is_met(flows, warehouse, :down) } by {
    shares_fit(old self, self, flows, slowest, warehouse)
  }

  spec rounded_down = flows
  @pace_each_warehouse(edit flows, ordered, slowest, :up)
  prove every warehouse: Size {
    granted_to(flows, warehouse) >= granted_to(rounded_down, warehouse)
      and bytes_over(flows, :uplink(warehouse)) == bytes_over(rounded_down, :uplink(warehouse))
  }

  proof shares_gain_an_interval(old self, self, flows, slowest)
}

// Raises each warehouse to its share of the pace, rounded that way, as far as there's room.
fn Capacity.pace_each_warehouse(
  edit self,
  edit flows: List<Flow>,
  loads: [Load],
  slowest: Bottleneck,
  rounding: Rounding,
) {
  proved require are_loads_of(loads, flows) and slowest.allows_all(flows, rounding)
  claim @has_granted(old self, flows, old flows) and slowest.allows_all(flows, rounding)
  claim every warehouse: Size {
    slowest.is_met(flows, warehouse, rounding) or @is_used_up(warehouse)
  }

  for at, load in loads {
    invariant @has_granted(old self, flows, old flows) and slowest.allows_all(flows, rounding)
    invariant every i in 0..at {
      if loads[i].link is :uplink(warehouse) {
        slowest.is_met(flows, warehouse, rounding) or @is_used_up(warehouse)
      }
    }

    if load.link is :uplink(warehouse) {
      @top_up_warehouse(edit flows, warehouse, slowest.pace(load.bytes, rounding))
    }
  }
}

// Shares go by the warehouses' numbers, so that the order of a job's files can't change them.
fn in_order_of_links(loads: [Load]) -> List<Load> {
  loads.sorted_by(load => if load.link is :uplink(warehouse) { warehouse } else { Size.largest() })
}

// Raises what one warehouse's flows have together to `share`, as far as there's room.
fn Capacity.top_up_warehouse(edit self, edit flows: List<Flow>, warehouse: Size, share: Int) {
  claim @has_granted(old self, flows, old flows)
  claim every other: Int {
    other == warehouse or granted_to(flows, other) == granted_to(old flows, other)
  }

  claim granted_to(flows, warehouse) <= max(share, granted_to(old flows, warehouse))
  claim granted_to(flows, warehouse) >= min(share, bytes_from(flows, warehouse))
    or @is_used_up(warehouse)

  var wanted = share - flows.sum(flow => if flow.warehouse == warehouse { flow.granted } else { 0 })
  for at in 0..flows.size {
    invariant wanted == share - granted_to(flows, warehouse)
    invariant wanted <= 0 or @is_used_up(warehouse) or every i in 0..at {
      flows[i].warehouse != warehouse or flows[i].granted == flows[i].bytes
    }

    if flows[at].warehouse == warehouse { wanted -= @top_up_flow(edit flows[at], wanted) }
  }
}

// Grants each flow all of its bytes, as far as there's room.
pub fn Capacity.grant_all(edit self, edit flows: List<Flow>) {
  claim @has_granted(old self, flows, old flows)
  claim every flow in flows { flow.granted == flow.bytes or @is_used_up(flow.warehouse) }

  for at in 0..flows.size {
    invariant @has_granted(old self, flows, old flows)
    invariant every i in 0..at {
      flows[i].granted == flows[i].bytes or @is_used_up(flows[i].warehouse)
    }

    _ = @top_up_flow(edit flows[at], flows[at].bytes)
  }
}

// Grants a flow up to `most` more bytes, and returns how many. They cross both its warehouse's link
// and the server's.
fn Capacity.top_up_flow(edit self, edit flow: Flow, most: Int) -> Int {
  bytes = min(min(most, flow.bytes - flow.granted), min(@server, @uplinks[flow.warehouse]))
  if bytes <= 0 { return 0 }
  @server -= bytes
  @uplinks[flow.warehouse] -= bytes
  flow.granted += bytes
  bytes
}

// ## The claims' terms

// Whether `share` is no more of `load` than keeps pace with the bottleneck, once that's rounded.
spec fn Bottleneck.allows(self, share: Int, load: Int, rounding: Rounding) -> Bool {
  match rounding {
    :down => share * @bytes <= load * @capacity
    :up => (share - 1) * @bytes < load * @capacity
  }
}

pub spec fn Bottleneck.allows_all(self, flows: [Flow], rounding: Rounding) -> Bool {
  every warehouse: Int {
    @allows(granted_to(flows, warehouse), bytes_from(flows, warehouse), rounding)
  }
}

// Whether the warehouse has been granted all that the bottleneck allows.
spec fn Bottleneck.is_met(self, flows: [Flow], warehouse: Int, rounding: Rounding) -> Bool {
  granted_to(flows, warehouse) >= bytes_from(flows, warehouse)
    or not @allows(granted_to(flows, warehouse) + 1, bytes_from(flows, warehouse), rounding)
}

// Whether this is what's left of `was_free`, after it has raised the grants of `was` to `flows`. On
// each link, the flows have gained just what the capacity has lost.
pub spec fn Capacity.has_granted(self, was_free: Capacity, flows: [Flow], was: [Flow]) -> Bool {
  total_granted(flows) + @server == total_granted(was) + was_free.server
    and (every warehouse: Size {
      granted_to(flows, warehouse) + @rate(:uplink(warehouse))
        == granted_to(was, warehouse) + was_free.rate(:uplink(warehouse))
    })
    and (every warehouse: Int {
      if was_free.is_used_up(warehouse) {
        @is_used_up(warehouse) and granted_to(flows, warehouse) == granted_to(was, warehouse)
      }
    })
    and @is_within(was_free)
    and flows.size == was.size
    and (every link: Link { bytes_over(flows, link) == bytes_over(was, link) })
    and (every i in 0..flows.size { flows[i].is_raised_from(was[i]) })
    and (not are_filled_in_order(was) or are_filled_in_order(flows))
}

pub spec fn are_filled_in_order(flows: [Flow]) -> Bool {
  every later in 0..flows.size {
    every first in 0..later {
      if flows[first].warehouse == flows[later].warehouse and flows[later].granted > 0 {
        flows[first].granted == flows[first].bytes
      }
    }
  }
}

pub spec fn Flow.is_raised_from(self, was: Flow) -> Bool {
  @file == was.file
    and @warehouse == was.warehouse
    and @bytes == was.bytes
    and @granted >= was.granted
}
