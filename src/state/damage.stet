// Keeps track of the jobs whose files can't be read.
part of state

pub fn State.is_damaged(self, id: JobId) -> Bool { @damaged.has(id) }

pub fn State.damaged_jobs(self) -> List<JobId> { @damaged.all().keys() }

// Returns whether that's news. A printer that has the job can't confirm it, so it may go on trying
// only until its time is up.
pub fn State.mark_damaged(edit self, id: JobId, now: Moment) -> Bool {
  claim result == (old @jobs.row(id) is not none and old @damaged.row(id) is none)
  claim if result { @damaged.row(id) is not none }

  // **Rules 3, 5 and 14.** The job is kept, its printer's time isn't cut short, and no other job
  // is touched.
  claim identical(self, State { ..old self, holds: @holds, damaged: @damaged })
  claim @holds.differs_only_at(old @holds, id) and @damaged.differs_only_at(old @damaged, id)
  claim @active_printer(id, now) == (old self).active_printer(id, now)

  if @holds.get(id) is some(hold) and @has_lapsed(id, hold, now) { @holds.remove(id) }
  if not @jobs.has(id) or @is_damaged(id) { return false }
  @damaged.put(id, ())
  true
}

pub fn State.clear_damage(edit self, id: JobId) { @damaged.remove(id) }

// This reads all that printing or deleting the job would.
pub fn State.stored_size(self, id: JobId) -> Int {
  @chunks.all().under(id).map(row => row.read(chunk => chunk.bytes.size)).sum()
}
