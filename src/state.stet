// The stored data, and every way to change it.
import addr
import server/saved_state
import server/store
import ./assembly { Submission }
import ./control { FileName }
import ./jobs { Job, JobId }
import ./queues { Queue }

const max_jobs = 10_000
const max_jobs_per_sender = 1_000
const max_bytes_per_sender = 1 << 30
const chunk_size = 64 << 10

// A job and its files are saved in one change, so that a crash can't part them.
pub const options: saved_state.Options = saved_state.Options {
  max_change_bytes: assembly.max_job_size + (8 << 20),
}

// A data file is kept as a run of chunks, which are numbered from 0.
type ChunkKey = (JobId, FileName, Int)
data Chunk { bytes: List<u8> }

pub type State {
  pub readonly jobs: store.Table<JobId, Job> = store.Table(),
  chunks: store.Table<ChunkKey, Chunk, store.OnDisk> = store.Table(),
  last_id: JobId = 0,
}

pub State is store.Tables

pub const database = saved_state.Database<State>.new()

pub State is saved_state.Stored {
  // This runs after every change, and nothing is saved if a rule is broken.
  fn rules(before: State, after: State, edit tx: saved_state.Tx) {
    jobs_are_fixed =
      after.jobs.all_changes(before.jobs, (_, was, now) => was is none or now is none)
    tx.guard_rule("a job is never edited", jobs_are_fixed)

    files_follow_jobs = after.chunks.all_changes(before.chunks, ((id, _, _), was, now) => {
      (was is not none) == before.jobs.has(id)
        and (now is not none) == after.jobs.has(id)
        and (was is none or now is none)
    })

    tx.guard_rule("a job's files come and go only with the job", files_follow_jobs)
  }
}

// ## Accepting jobs

pub type NoRoom = spool_full | over_quota

pub fn State.accept(edit self, job: Submission, queue: Queue, sender: addr.Addr) -> JobId
    fails NoRoom {
  // The job is saved as it was sent, for its queue's paper, and takes no other job's place.
  claim if succeeds {
    old @jobs.row(result) is none
      and @jobs.differs_only_at(old @jobs, result)
      and @jobs.row(result) is some(saved)
      and saved.paper == queue.paper
      and saved.control == job.control
  }

  file_sizes = Map.of_pairs(job.files.map((name, contents) => (name, Size(contents.size))))
  row = Job { queue: queue.name, paper: queue.paper, sender, control: job.control, file_sizes }
  @check_room_for(row)

  @last_id += 1
  id = @last_id
  @jobs.insert(id, row)
  for name, contents in job.files {
    for position, bytes in contents.chunks(chunk_size) {
      @chunks.insert((id, name, position), Chunk { bytes })
    }
  }

  id
}

fn State.check_room_for(self, job: Job) fails NoRoom {
  if @jobs.size() >= max_jobs { fail NoRoom.spool_full }
  var count = 1, size = job.size()
  for row in @jobs.all() {
    if row.value().sender == job.sender {
      count += 1
      size += row.value().size()
    }
  }

  if count > max_jobs_per_sender or size > max_bytes_per_sender { fail NoRoom.over_quota }
}
