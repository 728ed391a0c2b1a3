// Helpers for scenes in which ann and bo have signed in. Leeds and york have 10,000 bytes each,
// which together is more than the server's 15,000.
import server/scenarios { close, power_loss, set_disk_fault, start }
import ./clients { sign_in, with_links }

// A scene takes 100 ms to read a reply, so shorter intervals are left to test/load.py.
const links = `
  {"interval_ms": 1000, "server_limit": 15000, "warehouses": [
    {"name": "leeds", "limit": 10000}, {"name": "york", "limit": 10000}, {"name": "hull", "limit": 1}
  ]}
  `

pub fn with_planners(scene: fn()) {
  with_links(links, () => {
    for planner in ["ann", "bo"] { sign_in(planner) }

    scene()
  })
}

pub fn restart() {
  power_loss()
  set_disk_fault(:ok)
  start([])
  for planner in ["ann", "bo"] {
    close(planner)
    sign_in(planner)
  }
}
