// The operator's settings for the links: what the server and each warehouse may carry.
import json { Json }
import ./names { Name }

// In bytes for each interval.
pub type Limit = Int where 1 <= it <= 1 << 30
type IntervalMs = Int where 10 <= it <= 60_000

pub data Warehouse { name: Name, limit: Limit }

// Elsewhere, a warehouse's number is its position in `warehouses`.
pub data Links is Json { interval_ms: IntervalMs, server_limit: Limit, warehouses: List<Warehouse> }
  where every j in 0..warehouses.size {
    every i in 0..j { warehouses[i].name != warehouses[j].name }
  }, "it lists a warehouse twice"

pub fn Links.interval(self) -> Duration { Duration.from_ms(@interval_ms) }

// Each warehouse's number, by its name.
pub fn Links.numbers(self) -> Map<Text, Size> {
  claim @is_numbered_by(result)

  var numbers = Map<Text, Size>()
  for number, warehouse in @warehouses { numbers[warehouse.name] = number }
  numbers
}

pub spec fn Links.is_numbered_by(self, numbers: Map<Text, Size>) -> Bool {
  (every number, warehouse in @warehouses { numbers.get(warehouse.name) == number })
    and every name, number in numbers {
      number < @warehouses.size and @warehouses[number].name == name
    }
}
