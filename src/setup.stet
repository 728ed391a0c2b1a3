// What the operator decides at startup: the links, who may sign in, and how much a planner and
// the server may hold.
import settings
import server/config
import ./links { Links }
import ./memory

pub data Setup {
  links: Links,
  planners: config.Tokens,
  warehouses: config.Tokens,
  quota: Size,
  max_slots: Size,
}

pub fn load(links_file: Path, quota: Size) -> Setup {
  links = settings.json_file<Links>(links_file)
  planners = config.tokens_from_env("PLANNERS")
  warehouses = config.tokens_from_env("WAREHOUSES")
  if planners.overlaps(warehouses) {
    fail config.invalid("PLANNERS", "one of its tokens is also a warehouse's")
  }

  if warehouses.names() != links.warehouses.map(warehouse => Text(warehouse.name)).sorted() {
    fail config.invalid("WAREHOUSES", "it has to name the same warehouses as --links")
  }

  Setup { links, planners, warehouses, quota, max_slots: memory.max_slots() }
}
