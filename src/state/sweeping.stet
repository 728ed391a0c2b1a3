// Removes the pieces of bad copies and deleted jobs.
part of state

const max_pieces_per_sweep = 32

pub fn State.has_discards(self) -> Bool { @discards.size() > 0 }

// Removes a few discarded pieces.
pub fn State.sweep(edit self) {
  claim if (old self).is_valid() { @is_valid() and @keeps_released_files(old self) }

  var allowance = max_pieces_per_sweep
  for copy_key in @discards.all().limit(max_pieces_per_sweep).keys() {
    invariant identical(@jobs, old @jobs) and @jobs_submitted == old @jobs_submitted
    invariant every key: CopyKey {
      @discards.row(key) is none or (old @discards).row(key) is not none
    }

    invariant every key: PieceKey {
      identical(@pieces.row(key), (old @pieces).row(key))
        or (@pieces.row(key) is none and (old @discards).row((key.0, key.1, key.2)) is not none)
    }

    allowance -= @pieces.remove_range(:under(copy_key), limit: allowance).size
    if allowance == 0 { return }
    @discards.remove(copy_key)
  }
}
