// Accepts jobs, within the limits on the spool and on each sender.
part of state

const max_jobs = 10_000
const max_jobs_per_sender = 1_000
const max_bytes_per_sender = 1 << 30

pub type NoRoom = spool_full | over_quota

pub fn State.accept(edit self, job: Submission, queue: Queue, sender: addr.Addr) -> JobId
    fails NoRoom {
  // The job is saved as it was sent, with its sender, queue and paper, and takes no other job's
  // place.
  claim if succeeds {
    old @jobs.row(result) is none
      and @differs_only_in(old self, result)
      and @jobs.row(result) is some(saved)
      and saved.queue == queue.name
      and saved.paper == queue.paper
      and saved.sender == sender
      and saved.control == job.control
  }

  // **Rules 1 and 3.** Every file that it names is saved with it.
  claim if succeeds {
    every document in job.control.documents {
      job.files.get(document.file) is some(contents) and @has_file(result, document.file, contents)
    }
  }

  // **Rule 9.** It's saved as needing just what its files do.
  claim if succeeds {
    @jobs.row(result)?.needs is some(needs) and every language: Language {
      needs.has(language) == languages.is_needed(language, job.control.documents, job.files)
    }
  }

  // A job is refused only for lack of room, and then nothing changes.
  claim succeeds == (old self).has_room_for(sender, job.files.values().sum(file => file.size))
  claim if fails { identical(self, old self) }

  row = Job {
    queue: queue.name,
    paper: queue.paper,
    sender,
    control: job.control,
    file_sizes: job.file_sizes(),
    needs: languages.needed_by(job.control.documents, job.files),
  }

  @check_room_for(sender, row.size())

  @last_id += 1
  id = @last_id
  @jobs.insert(id, row)
  for name, contents in job.files { @save_file(id, name, contents) }
  id
}

// The limits are written out as README.md gives them, so that a slip in a constant is caught too.
pub spec fn State.has_room_for(self, sender: addr.Addr, size: Int) -> Bool {
  @jobs.count_in(:all) < 10_000
    and count_from(@jobs.entries(), sender) < 1_000
    and bytes_from(@jobs.entries(), sender) + size <= 1 << 30
}

spec fn count_from(rows: [(JobId, Job)], sender: addr.Addr) -> Int {
  rows.count(row => row.1.sender == sender)
}

spec fn bytes_from(rows: [(JobId, Job)], sender: addr.Addr) -> Int {
  rows.sum(row => if row.1.sender == sender { size_of(row.1) } else { 0 })
}

spec fn size_of(job: Job) -> Int { job.file_sizes.values().sum() }

pub fn State.check_room_for(self, sender: addr.Addr, job_size: Int) fails NoRoom {
  claim succeeds == @has_room_for(sender, job_size)

  if @jobs.size() >= max_jobs { fail NoRoom.spool_full }
  var count = 1, size = job_size
  spec rows = @jobs.entries()
  for done, row in @jobs.all() {
    invariant _rest.rows_left().size() == rows.size - done
    invariant every i in 0..rows.size { _rest.rows_left().has(rows[i].0) == (i >= done) }
    invariant count == 1 + count_from(rows[..done], sender)
    invariant size == job_size + bytes_from(rows[..done], sender)

    prove done < rows.size
    prove row.key() == rows[done].0
    prove identical(row.value(), rows[done].1)

    // This runs for every waiting job, so it reads just what it needs and copies no row.
    if row.read(other => other.sender) == sender {
      count += 1
      size += row.read(other => other.size())
    }
  }

  if count > max_jobs_per_sender or size > max_bytes_per_sender { fail NoRoom.over_quota }
}
