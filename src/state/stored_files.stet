// What's always true of the saved pieces, for proofs. rules.stet claims that every change keeps it.
part of state

// The pieces of each file's current copy are just the bytes that were hashed, no later copy has
// any, and only a copy that's finished with is marked for sweeping.
pub spec fn State.is_valid(self) -> Bool {
  (every number: JobNumber {
    if @jobs.row(number) is some(job) {
      number <= @jobs_submitted and every file: Size {
        if job.transfers.get(file) is some(transfer) {
          has_pieces_of(@pieces, (number, file, transfer.bad_copies), transfer)
        }
      }
    }
  })
    and (every key: PieceKey {
      @pieces.row(key) is none or @has_begun((key.0, key.1, key.2))
    })
    and every key: CopyKey { @discards.row(key) is none or @is_abandoned(key) }
}

pub proof fn new_state_is_valid() { claim State {}.is_valid() }

// Whether each job that had been released or deleted still is, and has no new or altered piece.
// Its files can only lose pieces once it has been deleted.
pub spec fn State.keeps_released_files(self, before: State) -> Bool {
  @jobs_submitted >= before.jobs_submitted
    and (every number: JobNumber {
      if before.is_closed(number) {
        @jobs.row(number) is none or @jobs.row(number) == before.jobs.row(number)
      }
    })
    and every key: PieceKey {
      if before.is_closed(key.0) {
        @pieces.row(key) == before.pieces.row(key)
          or (@pieces.row(key) is none and @is_abandoned((key.0, key.1, key.2)))
      }
    }
}

spec fn State.is_closed(self, number: JobNumber) -> Bool {
  if @jobs.row(number) is some(job) { job.status is :released } else { number <= @jobs_submitted }
}

spec fn has_pieces_of(pieces: Pieces, key: CopyKey, transfer: Transfer) -> Bool {
  any bytes: [u8] { transfer.has_taken(bytes) and make_up(pieces, key, bytes) }
}

// Whether each piece of the copy is the part of `bytes` at its offset.
spec fn come_from(pieces: Pieces, key: CopyKey, bytes: [u8]) -> Bool {
  every offset: Int {
    if pieces.row((key.0, key.1, key.2, offset)) is some(piece) {
      piece.bytes.size > 0 and appears_at(bytes, piece.bytes, offset)
    }
  }
}

// The same, and whether they run from the start to the end with no gap.
spec fn make_up(pieces: Pieces, key: CopyKey, bytes: [u8]) -> Bool {
  come_from(pieces, key, bytes) and is_boundary(pieces, key, bytes, 0) and every offset: Int {
    if pieces.row((key.0, key.1, key.2, offset)) is some(piece) {
      is_boundary(pieces, key, bytes, offset + piece.bytes.size)
    }
  }
}

// Whether a piece begins at the offset, or the bytes end there.
spec fn is_boundary(pieces: Pieces, key: CopyKey, bytes: [u8], offset: Int) -> Bool {
  offset == bytes.size
    or (0 <= offset < bytes.size and pieces.row((key.0, key.1, key.2, offset)) is not none)
}

// Whether the copy was a bad one, or its job has been deleted. It can never be used again.
spec fn State.is_abandoned(self, key: CopyKey) -> Bool {
  match @jobs.row(key.0) {
    some(job) => job.transfers.get(key.1) is some(transfer) and key.2 < transfer.bad_copies
    none => key.0 <= @jobs_submitted
  }
}

spec fn State.has_begun(self, key: CopyKey) -> Bool {
  @is_abandoned(key)
    or (@jobs.row(key.0) is some(job)
      and job.transfers.get(key.1) is some(transfer)
      and key.2 == transfer.bad_copies)
}
