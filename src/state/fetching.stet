// Reads the files of a job that has been released.
part of state

// Only `released_file` makes one, and `read_file` needs one, so nothing is read before its job's
// release.
pub type ReleasedFile { copy_key: CopyKey, pub readonly size: FileSize }

pub fn State.released_file(self, key: JobKey, warehouse: Name, name: Name) -> ReleasedFile {
  // **Fetching.** It's the named file of the planner's own released job, and its pieces make up
  // bytes with the size and the SHA-256 that it was described with.
  claim if succeeds {
    @jobs.row(result.copy_key.0) is some(job)
      and (job.planner, job.name) == key
      and job.status is :released
      and job.transfers.get(result.copy_key.1) is some(transfer)
      and transfer.entry.warehouse == warehouse
      and transfer.entry.name == name
      and result.size == transfer.known_size()
      and result.size <= transfer.entry.max_size()
      and (not @is_valid() or any bytes: [u8] {
        transfer.is_matched_by(bytes) and make_up(@pieces, result.copy_key, bytes)
      })
  }

  (number, job) = @find(key)
  if job.status is not :released { fail Refusal.not_released }
  file = job.transfers.find_where(it => it.entry.warehouse == warehouse and it.entry.name == name)
    else fail Refusal.unknown_file
  ReleasedFile { copy_key: copy_key_of(number, job, file), size: job.transfers[file].known_size() }
}

// Returns whole pieces from `offset` on, until it has `wanted` bytes or the next piece isn't there.
pub fn State.read_file(self, file: ReleasedFile, offset: Size, wanted: Size) -> List<u8> {
  // It never returns a wrong byte, even while a deleted job is being swept.
  claim every whole: [u8] {
    if come_from(@pieces, file.copy_key, whole) and offset <= whole.size {
      appears_at(whole, result, offset)
    }
  }

  // If no piece is missing, it returns all that's wanted, and ends where the next read can begin.
  claim every whole: [u8] {
    if make_up(@pieces, file.copy_key, whole)
        and is_boundary(@pieces, file.copy_key, whole, offset) {
      is_boundary(@pieces, file.copy_key, whole, offset + result.size)
        and (result.size >= wanted or offset + result.size == whole.size)
    }
  }

  var bytes = List<u8>()
  while bytes.size < wanted {
    piece = @pieces.get(piece_key_of(file.copy_key, offset + bytes.size)) else break
    bytes.extend(piece.bytes)
  }

  bytes
}
