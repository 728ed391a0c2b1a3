// Finds the link that holds a job's files up the longest.
part of capacity

// All that a job has to send over one link.
pub data Load { link: Link, bytes: Int } where bytes >= 1

// A link that has `bytes` to carry, at `capacity` bytes in each interval.
pub data Bottleneck { link: Link, bytes: Int, capacity: Size } where bytes >= 1

// The number of intervals that it takes to send anything over a link with no capacity.
pub const unending: Int = Int.max_value()

// The server's link comes last.
pub fn loads_of(flows: [Flow]) -> List<Load> {
  require not flows.is_empty()
  claim are_loads_of(result, flows)

  var totals = Map<Size, Int>()
  for at, flow in flows {
    invariant every warehouse: Size {
      (totals.get(warehouse) else 0) == bytes_from(flows[..at], warehouse)
    }

    totals.get_or_insert(flow.warehouse, 0) += flow.bytes
  }

  var loads = totals.map((warehouse, bytes) => Load { link: :uplink(warehouse), bytes })
  loads.push(Load { link: :server, bytes: flows.sum(flow => flow.bytes) })
  loads
}

// Of links that take equally long, this returns the first.
pub fn Capacity.bottleneck(self, loads: [Load]) -> Bottleneck {
  require not loads.is_empty()

  // **Bottleneck.** It's one of the links, and no other takes longer.
  claim any load in loads { result.link == load.link and result.bytes == load.bytes }
  claim result.capacity == @rate(result.link)
  claim every load in loads {
    load.bytes * result.capacity <= result.bytes * @rate(load.link)
  }

  var slowest = @carrying(loads[0])
  for load in loads {
    other = @carrying(load)
    if other.is_slower_than(slowest) { slowest = other }
  }

  slowest
}

fn Capacity.carrying(self, load: Load) -> Bottleneck {
  Bottleneck { link: load.link, bytes: load.bytes, capacity: @on(load.link) }
}

fn Bottleneck.is_slower_than(self, other: Bottleneck) -> Bool {
  i128(@bytes) * other.capacity > i128(other.bytes) * @capacity
}

pub fn Bottleneck.intervals(self) -> Int {
  claim if @capacity == 0 {
    result == unending
  } else {
    (result - 1) * @capacity < @bytes <= result * @capacity
  }

  if @capacity == 0 { unending } else { @bytes.ceil_div(@capacity) }
}

// ## The claims' terms

// Whether each load is right, and no link that the files use is left out.
pub spec fn are_loads_of(loads: [Load], flows: [Flow]) -> Bool {
  (every load in loads { load.bytes == bytes_over(flows, load.link) }) and every link: Link {
    bytes_over(flows, link) == 0 or any load in loads { load.link == link }
  }
}

// Whether `slowest` is one of the files' links, and no other takes longer.
pub spec fn Capacity.has_bottleneck(self, flows: [Flow], slowest: Bottleneck) -> Bool {
  slowest.bytes == bytes_over(flows, slowest.link)
    and slowest.capacity == @rate(slowest.link)
    and every link: Link {
      bytes_over(flows, link) * slowest.capacity <= slowest.bytes * @rate(link)
    }
}
