// Keeps track of the jobs whose files can't be read.
part of state

pub fn State.is_damaged(self, id: JobId) -> Bool { @damaged.has(id) }

pub fn State.damaged_jobs(self) -> List<JobId> { @damaged.all().keys() }

// Returns whether that's news.
pub fn State.mark_damaged(edit self, id: JobId) -> Bool {
  claim result == (old @jobs.row(id) is not none and old @damaged.row(id) is none)
  claim if result { @damaged.row(id) is not none }

  // **Rules 3 and 14.** The job is kept, and no other job is touched.
  claim identical(self, State { ..old self, damaged: @damaged })
  claim @damaged.differs_only_at(old @damaged, id)

  if not @jobs.has(id) or @is_damaged(id) { return false }
  @damaged.put(id, ())
  true
}

pub fn State.clear_damage(edit self, id: JobId) { @damaged.remove(id) }

// Reads all that printing or deleting the job would, and keeps none of it. The store stops the read
// if any of that is damaged.
pub fn State.check_readable(self, id: JobId) {
  for row in @chunks.all().under(id) { _ = row.read(chunk => chunk.bytes.size) }
}
