// What a planner asks for: a group of files, and how long it's prepared to wait for them.
import sha256
import ./names { Name }

pub const max_files = 100
pub const max_file_size = 1 << 40

pub type FileSize = Int where 0 <= it <= max_file_size
pub type Digest = [u8; 32]  // SHA-256

// No contents could match an empty file that has any other digest.
pub fn is_possible(size: FileSize, digest: Digest) -> Bool {
  size > 0 or digest == sha256.sha256([])
}

pub data Entry { warehouse: Name, name: Name, size: FileSize, digest: Digest }
  where is_possible(size, digest)

pub data Manifest { wait_limit_ms: Size, entries: List<Entry> } where 1 <= entries.size <= max_files

pub fn Manifest.has_repeated_file(self) -> Bool {
  Set.of(@entries.map(entry => (entry.warehouse, entry.name))).size < @entries.size
}
