// How much the server can hold and still schedule. It's counted in slots, of which a job takes one,
// and another for each of its files.
import runtime

// A file with the longest names takes under 1 KB in the store. But rounds, changes and credit all
// hold copies of it, and the disk's caches and the connections need their share of the limit.
const bytes_per_slot = 12 << 10

// This goes by the limit and not by what's in use, so it's the same after a restart, and tells a
// planner nothing of anyone's names or contents.
pub fn max_slots() -> Size {
  Size((runtime.read(:memory_limit) else Size.largest()) / bytes_per_slot)
}
