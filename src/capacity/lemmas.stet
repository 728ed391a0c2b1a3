// Why a bottleneck sets a job's time, and why rounded shares keep its pace. Only proofs use this
// file.
part of capacity

// ## Bottlenecks

// The bottleneck's time is the least in which all of the links could carry the files.
pub proof fn bottleneck_sets_the_time(
  rates: Capacity,
  flows: [Flow],
  slowest: Bottleneck,
  intervals: Int,
) {
  require rates.has_bottleneck(flows, slowest), 0 <= intervals < unending
  claim rates.carries(flows, intervals) == (slowest.intervals() <= intervals)

  if slowest.intervals() <= intervals {
    prove slowest.capacity > 0 and slowest.bytes <= intervals * slowest.capacity
  }
}

// If files take longer at `rates` than at `faster`, their bottleneck's link is one that has slowed.
pub proof fn slower_link_has_less(
  flows: [Flow],
  rates: Capacity,
  slowest: Bottleneck,
  faster: Capacity,
  faster_slowest: Bottleneck,
) {
  require rates.has_bottleneck(flows, slowest), faster.has_bottleneck(flows, faster_slowest)
  claim if slowest.intervals() > faster_slowest.intervals() {
    rates.rate(slowest.link) < faster.rate(slowest.link)
  }

  time = faster_slowest.intervals()
  if slowest.intervals() > time {
    bottleneck_sets_the_time(faster, flows, faster_slowest, time)
  }
}

// ## Shares

// If `granted * of_granted <= bytes * of_bytes` at each warehouse, that holds for their totals too,
// with any one warehouse left out.
proof fn ratios_add_up(flows: [Flow], of_granted: Int, of_bytes: Int, left_out: Int) {
  require every warehouse: Int {
    granted_to(flows, warehouse) * of_granted <= bytes_from(flows, warehouse) * of_bytes
  }

  claim (total_granted(flows) - granted_to(flows, left_out)) * of_granted
    <= (bytes_over(flows, :server) - bytes_from(flows, left_out)) * of_bytes
  decreases flows.count(flow => flow.warehouse != left_out)

  rest = flows.filter(flow => flow.warehouse != left_out)
  prove total_granted(rest) == total_granted(flows) - granted_to(flows, left_out)
  prove bytes_over(rest, :server) == bytes_over(flows, :server) - bytes_from(flows, left_out)
  prove every warehouse: Int {
    granted_to(rest, warehouse)
      == if warehouse == left_out { 0 } else { granted_to(flows, warehouse) }
  }

  if rest.first() is some(flow) { ratios_add_up(rest, of_granted, of_bytes, flow.warehouse) }
}

// If each warehouse's grant would send its bytes in that many intervals, so would all of them
// together.
proof fn enough_at_each_is_enough_in_all(flows: [Flow], intervals: Int) {
  require every warehouse: Int {
    granted_to(flows, warehouse) * intervals >= bytes_from(flows, warehouse)
  }

  claim total_granted(flows) * intervals >= bytes_over(flows, :server)

  // That lemma is about "at most", and negating both sides turns it into "at least". No warehouse
  // has a negative number, so none is left out.
  no_warehouse = -1
  ratios_add_up(flows, of_granted: -intervals, of_bytes: -1, left_out: no_warehouse)
}

// Shares that are rounded down can't use up a link while one of them is still short.
proof fn shares_fit(
  rates: Capacity,
  free: Capacity,
  flows: [Flow],
  slowest: Bottleneck,
  warehouse: Size,
) {
  require rates.has_bottleneck(flows, slowest), slowest.allows_all(flows, :down)
  require every link: Link {
    granted_over(flows, link) + free.rate(link) == rates.rate(link)
  }

  claim if free.is_used_up(warehouse) { slowest.is_met(flows, warehouse, :down) }

  ratios_add_up(flows, slowest.bytes, slowest.capacity, warehouse)
  prove bytes_over(flows, :uplink(warehouse)) * slowest.capacity
    <= slowest.bytes * rates.rate(:uplink(warehouse))
}

// An uplink only needs its share rounded down. The server's link needs them all rounded up, or else
// to be used up.
proof fn shares_gain_an_interval(
  rates: Capacity,
  free: Capacity,
  flows: [Flow],
  slowest: Bottleneck,
) {
  require rates.has_bottleneck(flows, slowest), slowest.capacity > 0
  require every link: Link {
    granted_over(flows, link) + free.rate(link) == rates.rate(link)
  }

  require every warehouse: Size {
    slowest.is_met(flows, warehouse, :down)
      and (slowest.is_met(flows, warehouse, :up) or free.is_used_up(warehouse))
  }

  claim rates.carries_rest(flows, slowest.intervals() - 1)
  claim every warehouse: Int {
    free.server == 0
      or granted_to(flows, warehouse) * slowest.intervals() >= bytes_from(flows, warehouse)
  }

  time = slowest.intervals()
  prove every link: Link { bytes_over(flows, link) <= time * rates.rate(link) } by {
    scales(bytes_over(flows, link), rates.rate(link), slowest)
  }

  prove every warehouse: Size {
    (granted_to(flows, warehouse) + 1) * time > bytes_from(flows, warehouse)
  } by {
    scales(bytes_from(flows, warehouse), granted_to(flows, warehouse) + 1, slowest)
  }

  prove every warehouse: Size {
    free.server == 0 or granted_to(flows, warehouse) * time >= bytes_from(flows, warehouse)
  } by {
    scales(bytes_from(flows, warehouse), granted_to(flows, warehouse), slowest)
    prove bytes_over(flows, :uplink(warehouse)) <= time * rates.rate(:uplink(warehouse))
  }

  if free.server > 0 { enough_at_each_is_enough_in_all(flows, time) }
  prove every link: Link {
    bytes_over(flows, link) - granted_over(flows, link) <= (time - 1) * rates.rate(link)
  }
}

// What keeps pace with the bottleneck takes no more intervals than it does.
proof fn scales(load: Int, rate: Int, slowest: Bottleneck) {
  require slowest.capacity > 0, rate >= 0
  claim if load * slowest.capacity <= rate * slowest.bytes { load <= rate * slowest.intervals() }
  claim if load * slowest.capacity < rate * slowest.bytes { load < rate * slowest.intervals() }
}
