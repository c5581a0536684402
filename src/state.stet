// The stored data. Its parts in state/ have every way to change it.
part state/rules, state/files, state/accepting, state/needs, state/holders, state/offering
part state/collecting, state/reports, state/deleting, state/damage

import addr
import error
import server/rules
import server/saved_state
import server/store
import ./assembly { Files, Submission }
import ./control { FileName }
import ./holds { Hold }
import ./jobs { belongs_to, Job, JobId, Remover }
import ./languages { Language, Spoken }
import ./queues { Name, Queue }

// A job and its files are saved in one change, so that a crash can't part them.
pub const options: saved_state.Options = saved_state.Options {
  max_change_bytes: assembly.max_job_size + (8 << 20),
}

// A data file is kept as a run of chunks, which are numbered from 0.
type ChunkKey = (JobId, FileName, Int)
data Chunk { bytes: List<u8> }

// A printer's word that it will never be able to print a job.
data Rejection { reason: Text }

// Tells one NEXT from another, since a printer may be given the same job on several connections.
pub type CollectionId = Int

// A job that a printer was given, and the NEXT that picked it.
data Pick { collection: CollectionId, job: JobId }

// One printer's collection of one job, from its NEXT until the spool has sent END.
pub data Collection { printer: Text, id: CollectionId, job: JobId }

// Why a job is being deleted, and at whose word.
type Exit = confirmed(printer: Text) | removed(Remover)

pub type State {
  pub readonly jobs: store.Table<JobId, Job> = store.Table(),
  holds: store.Table<JobId, Hold> = store.Table(),
  chunks: store.Table<ChunkKey, Chunk, store.OnDisk> = store.Table(),
  // The key has the printer's name.
  rejections: store.Table<(JobId, Text), Rejection> = store.Table(),
  last_id: JobId = 0,
  // What jobs from before the spool knew languages need. It's worked out again at each start.
  old_needs: store.Table<JobId, List<Language>, store.Unsaved> = store.Table(),
  // Each printer's latest pick, until it has been sent through END. A pick counts only while its
  // printer holds that job. No connection outlives the process, so these aren't saved.
  picks: store.Table<Text, Pick, store.Unsaved> = store.Table(),
  // The jobs whose files couldn't be read. After a restart, they're found again if that's still so.
  damaged: store.Table<JobId, (), store.Unsaved> = store.Table(),
  // The latest deletion, for the rules to judge. It isn't saved.
  exits: store.Table<JobId, Exit, store.Unsaved> = store.Table(),
}

pub State is store.Tables

pub const database = saved_state.Database<State>.new()

// Printing and removing jobs is what makes room, so every change but accepting a job has to work
// when the disk is full or memory is short.
pub fn change_even_when_full<T: Copy + Owned, E: Copy + Owned>(
  make_change: saved_state.Edit<State, T, E>,
) -> T fails E | error.Error {
  database.change(rules.no_caller(), (state, tx) => {
    tx.allow_when_full()
    make_change(edit state, edit tx)
  })
}

pub fn State.new() -> State { State {} }

pub fn State.has_jobs_in(self, queue: Str) -> Bool {
  @jobs.all().any(row => row.value().queue == queue)
}

spec fn State.has_same_jobs(self, other: State) -> Bool {
  identical(@jobs, other.jobs) and identical(@chunks, other.chunks)
}

spec fn State.differs_only_in(self, other: State, id: JobId) -> Bool {
  @jobs.differs_only_at(other.jobs, id)
    and @holds.differs_only_at(other.holds, id)
    and every key: ChunkKey { key.0 == id or @chunks.row(key) == other.chunks.row(key) }
}
