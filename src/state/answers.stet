// Takes in warehouses' answers to their credit.
part of state

pub fn State.take_answers(edit self, answers: [Answer]) {
  proved require answers.size <= max_jobs_per_change
  claim @writes_few_jobs(old self) and @keeps_jobs(old self)
  claim if (old self).is_valid() { @is_valid() and @keeps_released_files(old self) }

  for answer in answers {
    credit = answer.credit
    if @is_out_of_date(credit) { continue }
    match answer.bytes {
      some(bytes) => @receive(credit.job(), credit.file(), credit.offset, bytes)
      none => @report_missing(credit.job(), credit.file())
    }
  }

  prove @writes_only(answers.map(answer => answer.credit.job()), old self)
}

fn State.is_out_of_date(self, credit: Credit) -> Bool {
  (number, file, bad_copies) = credit.copy_key
  @jobs.read(number, job => job.transfers[file].ignores_copy(bad_copies)) == true
}

// Keeps whatever part of `bytes` carries on from what the file already has. An answer may be out of
// date, since its job can end, and a warehouse's new connection can overlap its old one.
fn State.receive(edit self, number: JobNumber, file: Size, offset: FileSize, bytes: [u8]) {
  claim if (old self).is_valid() { @is_valid() and @keeps_released_files(old self) }

  var job = @jobs.get(number) else return
  transfer = job.transfers[file]
  if job.status is not :waiting or not (offset <= transfer.received < offset + bytes.size) {
    return
  }

  copy_key = copy_key_of(number, job, file)
  fresh = bytes[transfer.received - offset..]
  @pieces.put(piece_key_of(copy_key, transfer.received), Piece { bytes: fresh })
  job.receive(file, fresh, @time())
  @put_answered_job(job, copy_key)
}

fn State.report_missing(edit self, number: JobNumber, file: Size) {
  claim if (old self).is_valid() { @is_valid() and @keeps_released_files(old self) }

  var job = @jobs.get(number) else return
  if job.status is not :waiting or job.transfers[file].is_verified() { return }
  copy_key = copy_key_of(number, job, file)
  job.report_missing(file, @time())
  @put_answered_job(job, copy_key)
}

// Saves a job that has taken an answer for that copy. If the answer showed the copy to be bad, its
// pieces are marked for sweeping.
fn State.put_answered_job(edit self, take job: Job, copy_key: CopyKey) {
  (number, file, _) = copy_key
  if copy_key_of(number, job, file) != copy_key { @discards.put(copy_key, Discard {}) }
  @jobs.put(number, job)
}
