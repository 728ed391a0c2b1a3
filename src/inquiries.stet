// What one connection of a warehouse has been asked to describe.
//
// A READY may be for an export that has since been replaced. That usually shows as a bad copy, but
// one that's empty or too large would end the matter with no byte sent. So the first of those is
// doubted, and another only counts once a new WANT has been sent.
import shared_state { Queue, Table, Visitor }
import ./keys { CopyKey }

// A WANT counts as sent once it's taken, so few are taken for each write.
const max_wants_taken = 100

// A copy of a booked file that has yet to be described.
pub data Want { copy_key: CopyKey, name: Str }

// `want_number` is none while the copy needs a WANT. A connection's are numbered from 1.
data Inquiry { want_number: Int? = none, is_doubted: Bool = false }

pub type Inquiries {
  copies: Table<CopyKey, Inquiry> = Table(),
  unsent_wants: Queue<Text> = Queue(),
  wants_sent: Int = 0,
}
  // Only a READY puts a copy in doubt.
  claim every method except [doubt, visit_tables] {
    every copy_key: CopyKey { (old self).is_doubted(copy_key) or not @is_doubted(copy_key) }
  }

  // Only a WANT that's taken after that lets another count.
  claim every method except [take_wants, visit_tables] {
    every copy_key: CopyKey {
      (old self).is_asked_again(copy_key) or not @is_asked_again(copy_key)
    }
  }

pub fn Inquiries.new() -> Inquiries {
  claim every copy_key: CopyKey { not result.is_doubted(copy_key) }

  Inquiries {}
}

pub fn Inquiries.visit_tables(edit self, edit visitor: Visitor) {
  @copies.visit(edit visitor)
  @unsent_wants.visit(edit visitor)
}

// `wants` has all that the warehouse has yet to describe. This queues the names of those that need
// a WANT.
pub fn Inquiries.ask_for(edit self, wants: [Want]) {
  @forget_unwanted(wants)

  // Names mustn't pile up for a warehouse that has stopped reading.
  if @has_unsent_wants() { return }
  var numbers = Map<Text, Int>()
  for want in wants {
    invariant @wants_sent == old @wants_sent and every _, number in numbers { number > @wants_sent }
    invariant every key: CopyKey { (old self).is_asked_again(key) or not @is_asked_again(key) }

    if @copies.get(want.copy_key)?.want_number is not none { continue }
    number = numbers.get_or_insert(want.name, @wants_sent + numbers.size + 1)
    @copies.get_or_insert(want.copy_key, Inquiry {}).want_number = number
  }

  for name, _ in numbers { @unsent_wants.push_back(name) }
}

// A copy that's no longer wanted never will be again, so its inquiry only wastes memory. Finding
// those takes a pass over the whole table, which isn't worth making in every interval. So this
// waits until they're more than half of it.
fn Inquiries.forget_unwanted(edit self, wants: [Want]) {
  if @copies.size() <= 2 * wants.size { return }
  wanted = Set.of(wants.map(want => want.copy_key))
  @copies.retain((copy_key, _) => wanted.has(copy_key))
}

pub fn Inquiries.has_unsent_wants(self) -> Bool { not @unsent_wants.is_empty() }

// Returns the next few names to send.
pub fn Inquiries.take_wants(edit self) -> List<Text> {
  var names = List<Text>()
  while names.size < max_wants_taken { names.push(@unsent_wants.pop_front() else break) }

  @wants_sent += names.size
  names
}

// Notes a READY that's empty or too large for each of these copies. One that wasn't in doubt yet
// now needs a new WANT.
pub fn Inquiries.doubt(edit self, copy_keys: [CopyKey]) {
  for copy_key in copy_keys {
    if not @is_doubted(copy_key) { @copies.put(copy_key, Inquiry { is_doubted: true }) }
  }
}

// Returns those of the copies for which such a READY counts.
pub fn Inquiries.confirmed_among(self, copy_keys: [CopyKey]) -> Set<CopyKey> {
  // **Confirming.** It counts for just the copies that are in doubt, and have been asked for again.
  claim every copy_key: CopyKey {
    result.has(copy_key) == (copy_keys.has(copy_key) and @is_asked_again(copy_key))
  }

  claim every copy_key: CopyKey { @is_doubted(copy_key) or not result.has(copy_key) }

  Set.of(copy_keys.filter(copy_key => @is_asked_again(copy_key)))
}

fn Inquiries.is_doubted(self, copy_key: CopyKey) -> Bool {
  @copies.get(copy_key)?.is_doubted == true
}

// Whether the copy has been doubted, and a WANT for it has been sent since.
fn Inquiries.is_asked_again(self, copy_key: CopyKey) -> Bool {
  @is_doubted(copy_key)
    and @copies.get(copy_key)?.want_number is some(number)
    and number <= @wants_sent
}
