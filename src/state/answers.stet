// Takes in warehouses' answers to their credit.
part of state

pub fn State.take_answers(edit self, answers: [Answer]) {
  proved require answers.size <= max_jobs_per_change
  claim @writes_few_jobs(old self) and @keeps_jobs(old self)
  claim if (old self).is_valid() { @is_valid() and @keeps_released_files(old self) }

  for answer in answers {
    credit = answer.credit
    if @is_out_of_date(credit) { continue }
    match answer.bytes {
      some(bytes) => @receive(credit.job, credit.file, credit.offset, bytes)
      none => @report_missing(credit.job, credit.file)
    }
  }

  prove @writes_only(answers.map(answer => answer.credit.job), old self)
}

fn State.is_out_of_date(self, credit: Credit) -> Bool {
  @jobs.read(credit.job, job => job.transfers[credit.file].ignores_copy(credit.bad_copies)) == true
}

// Keeps whatever part of `bytes` carries on from what the file already has. An answer may be out of
// date, since its job can end, and a warehouse's new connection can overlap its old one.
fn State.receive(edit self, number: JobNumber, file: Size, offset: FileSize, bytes: [u8]) {
  claim if (old self).is_valid() { @is_valid() and @keeps_released_files(old self) }

  var job = @jobs.get(number) else return
  transfer = job.transfers[file]
  if job.status is not :waiting or not (offset <= transfer.received < offset + bytes.size) {
    return
  }

  fresh = bytes[transfer.received - offset..]
  @pieces.put((number, file, transfer.bad_copies, transfer.received), Piece { bytes: fresh })
  job.receive(file, fresh, @time())
  if job.transfers[file].bad_copies > transfer.bad_copies {
    @discards.put((number, file, transfer.bad_copies), Discard {})
  }

  @jobs.put(number, job)
}

fn State.report_missing(edit self, number: JobNumber, file: Size) {
  claim if (old self).is_valid() { @is_valid() and @keeps_released_files(old self) }

  var job = @jobs.get(number) else return
  transfer = job.transfers[file]
  if job.status is not :waiting or transfer.is_verified() { return }
  job.report_missing(file, @time())
  if job.transfers[file].bad_copies > transfer.bad_copies {
    @discards.put((number, file, transfer.bad_copies), Discard {})
  }

  @jobs.put(number, job)
}
