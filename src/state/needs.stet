// Says which languages each job needs.
part of state

// What a printer has to speak to print this job, if that's known.
pub fn State.needs(self, id: JobId, job: Job) -> List<Language>? {
  job.needs else @old_needs.get(id)
}

pub fn State.unrecognized(self) -> List<JobId> {
  var ids = List<JobId>()
  for row in @jobs.all() {
    if row.read(job => @needs(row.key(), job) is none) { ids.push(row.key()) }
  }

  ids
}

// Works out what a job from before the spool knew languages needs.
pub fn State.recognize(edit self, id: JobId) {
  claim identical(self, State { ..old self, old_needs: @old_needs })

  job = @jobs.get(id) else return
  @old_needs.put(id, languages.needed_by(job.control.documents, @first_chunks(id, job)))
}

// A file's first chunk is enough to tell its language by.
fn State.first_chunks(self, id: JobId, job: Job) -> Files {
  var starts = Files()
  for name, size in job.file_sizes {
    starts[name] = Frozen.of(@read_file(id, name, min(size, chunk_size)))
  }

  starts
}
