// One file on its way in. It's hashed as it arrives, and only this module can call it verified.
import sha256 { Sha256 }
import server/store
import ./manifest { Description, Entry, FileSize }

pub type Transfer {
  pub readonly entry: Entry,
  pub readonly received: FileSize = 0,
  pub readonly bad_copies: Size = 0,
  pub readonly verified_at: Size?,
  hash_state: [u8; 106],           // of the bytes received
  described: Description? = none,  // by the warehouse, for the current copy of a booked file
}
  where match description_of(entry, described) {
    some(description) => received <= description.size <= entry.max_size()
      and (verified_at is not none) == (received == description.size)
    none => received == 0 and verified_at is none
  }
  // Only `describe` gives a booked file a description, and only a bad copy takes it away.
  claim every method except [describe] {
    @description() == (old self).description()
      or (@description() is none and @bad_copies > old @bad_copies)
  }

pub Transfer is store.Row
pub Transfer is Equal

fn description_of(entry: Entry, described: Description?) -> Description? {
  if entry.terms is :ordinary(description) { description } else { described }
}

// An empty file is verified at once, since a Description can't give it a wrong digest.
pub fn Transfer.new(entry: Entry, now: Size) -> Transfer {
  claim result.has_taken([]) and result.entry == entry and result.bad_copies == 0
  claim match entry.terms {
    :ordinary(description) => result.description() == description
    :booked(_) => result.description() is none
  }

  Transfer {
    entry,
    verified_at: if description_of(entry, none)?.size == 0 { now } else { none },
    hash_state: Sha256.new().save_state(),
  }
}

pub fn Transfer.is_verified(self) -> Bool { @verified_at is not none }

// This is none while a booked file is waiting for its warehouse to describe it.
pub fn Transfer.description(self) -> Description? { description_of(@entry, @described) }

pub fn Transfer.is_described(self) -> Bool { @description() is not none }

// Whether a description would verify the file or fail its job, with no byte sent to check it by.
pub fn Transfer.is_settled_by(self, description: Description) -> Bool {
  description.size == 0 or description.size > @entry.max_size()
}

// How much of the file can be asked for, which is nothing until it's described.
pub fn Transfer.known_size(self) -> FileSize { @description()?.size else 0 }

// What the file counts as against its planner's quota.
pub fn Transfer.reserved_size(self) -> FileSize {
  // **Quota.** That covers all of the file that can be asked for, and is within what was submitted.
  claim @received <= @known_size() <= result
  claim match @entry.terms {
    :ordinary(description) => result == description.size
    :booked(max_size) => result <= max_size and (@is_verified() or result == max_size)
  }

  if @is_verified() { @received } else { @entry.max_size() }
}

// Whether credit that was issued after that many bad copies is out of date. Each copy of a booked
// file can be a different export, while an ordinary file's bytes suit any copy.
pub fn Transfer.ignores_copy(self, bad_copies: Size) -> Bool {
  @entry.is_booked() and bad_copies != @bad_copies
}

// Whether the bytes have the size and the SHA-256 of the file's description.
pub spec fn Transfer.is_matched_by(self, bytes: [u8]) -> Bool {
  @description() is some(description)
    and bytes.size == description.size
    and sha256.sha256_of(bytes) == description.digest
}

// Whether `bytes` are what has been hashed since the file last started.
pub spec fn Transfer.has_hashed(self, bytes: [u8]) -> Bool {
  bytes.size == @received
    and any hash: Sha256 { hash.has_input(bytes) and hash.is_saved_in(@hash_state) }
}

// The same, and if the file is verified, that they're the file that was described.
pub spec fn Transfer.has_taken(self, bytes: [u8]) -> Bool {
  @has_hashed(bytes) and (not @is_verified() or @is_matched_by(bytes))
}

// Whether this is `was` after it has received `bytes`: either it has them too, or it has started
// over.
pub spec fn Transfer.follows(self, was: Transfer, bytes: [u8]) -> Bool {
  @entry == was.entry
    and if @bad_copies == was.bad_copies {
      every earlier: [u8] {
        if was.has_taken(earlier) { @has_taken(earlier + bytes) }
      }
    } else {
      @bad_copies == was.bad_copies + 1 and @has_taken([])
    }
}

// Whether this is the same copy as `was`, which had no description, and it has no bytes yet.
pub spec fn Transfer.is_newly_described(self, was: Transfer) -> Bool {
  not was.is_described()
    and @entry == was.entry
    and @bad_copies == was.bad_copies
    and @has_taken([])
}

// Like an ordinary file, an empty one is verified at once.
pub fn Transfer.describe(edit self, description: Description, now: Size) {
  require not @is_described(), description.size <= @entry.max_size()
  claim @description() == description and @is_newly_described(old self)

  self = Transfer {
    ..self,
    described: description,
    verified_at: if description.size == 0 { now } else { none },
    hash_state: Sha256.new().save_state(),
  }
}

// Takes the file's next bytes. If they end it and the digest is wrong, the file starts over.
pub fn Transfer.receive(edit self, bytes: [u8], now: Size) {
  require 1 <= bytes.size <= @known_size() - @received
  claim @follows(old self, bytes)

  // **Verification.** A file is verified exactly when its bytes have the size and the SHA-256 that
  // it was described with.
  claim every earlier: [u8] {
    if (old self).has_hashed(earlier) {
      @is_verified() == (old self).is_matched_by(earlier + bytes)
        and @has_hashed(if @received == 0 { [] } else { earlier + bytes })
    }
  }

  description = @description() else panic("an undescribed file has no room for bytes")
  var hash = Sha256.restore_state(@hash_state) else panic("the state came from save_state")
  spec restored = hash
  hash.add(bytes)
  prove every earlier: [u8] {
    if @has_hashed(earlier) {
      hash.has_input(earlier + bytes) and hash.digest_spec() == sha256.sha256_of(earlier + bytes)
    }
  } by {
    carries_on(self, restored, hash, earlier, bytes)
  }

  received = @received + bytes.size
  if received < description.size {
    self = Transfer { ..self, received, hash_state: hash.save_state() }
  } else if hash.digest() == description.digest {
    self = Transfer { ..self, received, hash_state: hash.save_state(), verified_at: now }
  } else {
    @start_over(now)
  }
}

// Throws a bad copy away, and with it a booked file's description.
pub fn Transfer.start_over(edit self, now: Size) {
  claim @entry == old @entry and @bad_copies == old @bad_copies + 1 and @has_taken([])

  self = Transfer { ..Transfer(@entry, now), bad_copies: @bad_copies + 1 }
}

// A hash that was saved, restored and added to has had all of the bytes.
proof fn carries_on(
  transfer: Transfer,
  restored: Sha256,
  added: Sha256,
  earlier: [u8],
  bytes: [u8],
) {
  require transfer.has_hashed(earlier), restored.is_saved_in(transfer.hash_state)
  require added.is_after_add(restored, bytes), bytes.size <= manifest.max_file_size
  claim added.has_input(earlier + bytes)
    and added.digest_spec() == sha256.sha256_of(earlier + bytes)

  prove every was: Sha256 {
    if was.has_input(earlier) and was.is_saved_in(transfer.hash_state) {
      restored.has_input(earlier)
    }
  }
}
