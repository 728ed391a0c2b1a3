// What the links can carry in one interval, and the files that flow over them. The parts find a
// job's bottleneck, and grant it capacity.
part capacity/bottlenecks, capacity/grants, capacity/lemmas

import ./manifest { FileSize }

// A warehouse is known here by its number.
pub type Link = server | uplink(Size)

// In bytes.
pub data Capacity { server: Size, uplinks: List<Size> }

// The part of a file that has no credit yet, and how much of that it's granted in this interval.
pub data Flow { file: Size, warehouse: Size, bytes: FileSize, granted: FileSize = 0 }
  where bytes >= 1 and granted <= bytes

pub fn Capacity.on(self, link: Link) -> Size {
  match link {
    :server => @server
    :uplink(warehouse) => @uplinks[warehouse]
  }
}

// ## The claims' terms

pub spec fn bytes_from(flows: [Flow], warehouse: Int) -> Int {
  flows.sum(flow => if flow.warehouse == warehouse { flow.bytes } else { 0 })
}

// All that the files have to send over a link.
pub spec fn bytes_over(flows: [Flow], link: Link) -> Int {
  match link {
    :server => flows.sum(flow => flow.bytes)
    :uplink(warehouse) => bytes_from(flows, warehouse)
  }
}

pub spec fn Capacity.rate(self, link: Link) -> Int {
  match link {
    :server => @server
    :uplink(warehouse) => @uplinks.get(warehouse) else 0
  }
}

// Whether this has the same links as `limits`, and no more of any.
pub spec fn Capacity.is_within(self, limits: Capacity) -> Bool {
  @uplinks.size == limits.uplinks.size and every link: Link { @rate(link) <= limits.rate(link) }
}

// Whether every link could carry its share of the files in that many intervals.
pub spec fn Capacity.carries(self, flows: [Flow], intervals: Int) -> Bool {
  every link: Link { bytes_over(flows, link) <= intervals * @rate(link) }
}

// The same, for what the files haven't been granted.
pub spec fn Capacity.carries_rest(self, flows: [Flow], intervals: Int) -> Bool {
  every link: Link {
    bytes_over(flows, link) - granted_over(flows, link) <= intervals * @rate(link)
  }
}

pub spec fn granted_to(flows: [Flow], warehouse: Int) -> Int {
  flows.sum(flow => if flow.warehouse == warehouse { flow.granted } else { 0 })
}

pub spec fn total_granted(flows: [Flow]) -> Int { flows.sum(flow => flow.granted) }

pub spec fn granted_over(flows: [Flow], link: Link) -> Int {
  match link {
    :server => total_granted(flows)
    :uplink(warehouse) => granted_to(flows, warehouse)
  }
}

// Whether the warehouse can be granted nothing more.
pub spec fn Capacity.is_used_up(self, warehouse: Int) -> Bool {
  @server == 0 or @uplinks.get(warehouse) == 0
}

pub spec fn are_same_files(flows: [Flow], others: [Flow]) -> Bool {
  flows.size == others.size and every i in 0..flows.size {
    flows[i].file == others[i].file
      and flows[i].warehouse == others[i].warehouse
      and flows[i].bytes == others[i].bytes
  }
}
