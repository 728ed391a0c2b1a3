// What a planner asks for: a group of files, and how long it's prepared to wait for them.
import sha256
import server/store
import ./names { Name }

pub const max_files = 100
pub const max_file_size = 1 << 40

pub type FileSize = Int where 0 <= it <= max_file_size
pub type Digest = [u8; 32]  // SHA-256

// No contents could match an empty file that has any other digest.
pub fn is_possible(size: FileSize, digest: Digest) -> Bool {
  size > 0 or digest == sha256.sha256([])
}

// What a file's bytes have to match.
pub data Description { size: FileSize, digest: Digest } where is_possible(size, digest)

// A warehouse's description of one of its files.
pub data Ready { name: Name, description: Description }

// A planner either describes a file itself, or books it for its warehouse to describe.
pub type Terms = ordinary(Description) | booked(max_size: FileSize)

pub data Entry { warehouse: Name, name: Name, terms: Terms }

pub Entry is store.Row {
  version = 2

  fn upgrade(take old: EntryV1) -> Entry {
    description = Description { size: old.size, digest: old.digest }
    Entry { warehouse: old.warehouse, name: old.name, terms: :ordinary(description) }
  }
}

// An entry as it was saved before files could be booked.
data EntryV1 { warehouse: Name, name: Name, size: FileSize, digest: Digest }
  where is_possible(size, digest)

pub EntryV1 is store.Row

pub fn Entry.is_booked(self) -> Bool { @terms is :booked(_) }

pub fn Entry.max_size(self) -> FileSize {
  match @terms {
    :ordinary(description) => description.size
    :booked(max_size) => max_size
  }
}

pub data Manifest { wait_limit_ms: Size, entries: List<Entry> } where 1 <= entries.size <= max_files

pub fn Manifest.has_repeated_file(self) -> Bool {
  Set.of(@entries.map(entry => (entry.warehouse, entry.name))).size < @entries.size
}
