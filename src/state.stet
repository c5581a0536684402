// The stored data, and every way to change it.
import addr
import server/saved_state
import server/store
import ./assembly { Files, Submission }
import ./control { FileName }
import ./holds { Hold, time_set_aside, time_to_print }
import ./jobs { Job, JobId, Remover }
import ./queues { Name, Queue }

const max_jobs = 10_000
const max_jobs_per_sender = 1_000
const max_bytes_per_sender = 1 << 30
const chunk_size = 64 << 10

// A job and its files are saved in one change, so that a crash can't part them.
pub const options: saved_state.Options = saved_state.Options {
  max_change_bytes: assembly.max_job_size + (8 << 20),
}

// A data file is kept as a run of chunks, which are numbered from 0.
type ChunkKey = (JobId, FileName, Int)
data Chunk { bytes: List<u8> }

pub type State {
  pub readonly jobs: store.Table<JobId, Job> = store.Table(),
  holds: store.Table<JobId, Hold> = store.Table(),
  chunks: store.Table<ChunkKey, Chunk, store.OnDisk> = store.Table(),
  last_id: JobId = 0,
}

pub State is store.Tables

pub const database = saved_state.Database<State>.new()

pub fn State.new() -> State { State {} }

pub State is saved_state.Stored {
  // This runs after every change, and nothing is saved if a rule is broken.
  fn rules(before: State, after: State, edit tx: saved_state.Tx) {
    jobs_are_fixed =
      after.jobs.all_changes(before.jobs, (_, was, now) => was is none or now is none)
    tx.guard_rule("a job is never edited", jobs_are_fixed)

    files_follow_jobs = after.chunks.all_changes(before.chunks, ((id, _, _), was, now) => {
      (was is not none) == before.jobs.has(id)
        and (now is not none) == after.jobs.has(id)
        and (was is none or now is none)
    })

    tx.guard_rule("a job's files come and go only with the job", files_follow_jobs)

    nothing_is_left = after.jobs.all_changes(
      before.jobs,
      (id, _, now) => now is not none
        or (after.chunks.count_under(id) == 0 and not after.holds.has(id)),
    )
    tx.guard_rule("a job that's gone leaves nothing behind", nothing_is_left)
  }
}

pub fn State.has_jobs_in(self, queue: Str) -> Bool {
  @jobs.all().any(row => row.value().queue == queue)
}

// ## Accepting jobs

pub type NoRoom = spool_full | over_quota

pub fn State.accept(edit self, job: Submission, queue: Queue, sender: addr.Addr) -> JobId
    fails NoRoom {
  // The job is saved as it was sent, for its queue's paper, and takes no other job's place.
  claim if succeeds {
    old @jobs.row(result) is none
      and @differs_only_in(old self, result)
      and @jobs.row(result) is some(saved)
      and saved.paper == queue.paper
      and saved.control == job.control
  }

  file_sizes = Map.of_pairs(job.files.map((name, contents) => (name, Size(contents.size))))
  row = Job { queue: queue.name, paper: queue.paper, sender, control: job.control, file_sizes }
  @check_room_for(row)

  @last_id += 1
  id = @last_id
  @jobs.insert(id, row)
  for name, contents in job.files {
    for position, bytes in contents.chunks(chunk_size) {
      @chunks.insert((id, name, position), Chunk { bytes })
    }
  }

  id
}

fn State.check_room_for(self, job: Job) fails NoRoom {
  if @jobs.size() >= max_jobs { fail NoRoom.spool_full }
  var count = 1, size = job.size()
  for row in @jobs.all() {
    if row.value().sender == job.sender {
      count += 1
      size += row.value().size()
    }
  }

  if count > max_jobs_per_sender or size > max_bytes_per_sender { fail NoRoom.over_quota }
}

// ## Printing

// Reads a job's files from the disk, or returns none if the job is gone.
pub fn State.files(self, id: JobId) -> Files? {
  job = try @jobs.get(id)
  var files = Files()
  for name, size in job.file_sizes {
    var contents = List<u8>()
    contents.reserve(size)
    for chunk in @chunks.all().under((id, name)) { contents.extend(chunk.value().bytes) }
    if contents.size != size { panic("a job's files are saved whole") }
    files[name] = Frozen.of(contents)
  }

  files
}

// Whether this printer could be given the job now. A printer that asks for work isn't printing, so
// its own hold doesn't count.
spec fn State.suits(self, id: JobId, printer: Str, papers: [Name], now: Moment) -> Bool {
  @jobs.row(id) is some(job)
    and papers.has(job.paper.name)
    and if @holds.row(id) is some(hold) { hold.printer == some(printer) or hold.until <= now }
}

spec fn State.is_held_by(self, id: JobId, printer: Str) -> Bool {
  @holds.row(id) is some(hold) and hold.printer == some(printer)
}

spec fn State.has_same_jobs(self, other: State) -> Bool {
  identical(@jobs, other.jobs) and identical(@chunks, other.chunks)
}

// Gives the printer the oldest job that suits it, in place of any that it had.
pub fn State.offer(edit self, printer: Str, papers: [Name], now: Moment) -> JobId? {
  // **Rules 2 and 5.** The job is for that paper, and no other printer's time with it is running.
  claim if result is some(id) { (old self).suits(id, printer, papers, now) }
  claim if result is some(id) {
    @holds.row(id) is some(hold)
      and hold.printer == some(printer)
      and hold.until == now + time_to_print
  }

  // No job that suits is passed over, for a newer one or for none at all.
  claim every id: JobId {
    if (old self).suits(id, printer, papers, now) { result is some(chosen) and chosen <= id }
  }

  // Other printers keep their jobs, and no job is lost.
  claim every id: JobId {
    if result != some(id) and not (old self).is_held_by(id, printer) {
      @holds.row(id) == (old @holds).row(id)
    }
  }

  claim @has_same_jobs(old self)

  found = @oldest_for(printer, papers, now)
  for id in @holds.all().keys() {
    if @is_printing(id, printer) { @holds.remove(id) }
  }

  id = try found
  @holds.put(id, Hold { printer, until: now + time_to_print })
  id
}

fn State.oldest_for(self, printer: Str, papers: [Name], now: Moment) -> JobId? {
  claim if result is some(id) { @suits(id, printer, papers, now) }
  claim every id: JobId {
    if @suits(id, printer, papers, now) { result is some(chosen) and chosen <= id }
  }

  for row in @jobs.all() {
    if not papers.has(row.value().paper.name) { continue }
    hold = @holds.get(row.key()) else return row.key()
    if hold.has_ended(now) or hold.printer == some(printer) { return row.key() }
  }

  none
}

fn State.is_printing(self, id: JobId, printer: Str) -> Bool {
  @holds.get(id) is some(hold) and hold.printer == some(printer)
}

// The printer that has this job, unless its time has run out.
pub fn State.active_printer(self, id: JobId, now: Moment) -> Text? {
  hold = try @holds.get(id)
  if hold.has_ended(now) { none } else { hold.printer }
}

// What a printer says about the job that it was given.
pub type Report = done | busy | give_back

pub type Rejection = gone | not_yours

pub fn State.check_holder(self, printer: Str, id: JobId) fails Rejection {
  if not @jobs.has(id) { fail Rejection.gone }
  if not @is_printing(id, printer) { fail Rejection.not_yours }
}

pub fn State.report(edit self, printer: Str, id: JobId, report: Report, now: Moment)
    fails Rejection {
  // Only the printer that has a job can speak for it.
  claim succeeds == (old @jobs.row(id) is not none and (old self).is_held_by(id, printer))
  claim if fails { identical(self, old self) }

  // **Rule 3.** The job and its files stay unless it's done, and no other job is touched.
  claim if report is not :done { @has_same_jobs(old self) }
  claim if succeeds and report is :done { @jobs.row(id) is none }
  claim @differs_only_in(old self, id)

  // A printer that's still busy keeps the job.
  claim if succeeds and report is :busy {
    @is_held_by(id, printer) and @holds.row(id)?.until == some(now + time_to_print)
  }

  @check_holder(printer, id)
  match report {
    :done => @delete(id)
    :busy => @holds.put(id, Hold { printer, until: now + time_to_print })
    :give_back => @holds.put(id, Hold { printer: none, until: now + time_set_aside })
  }
}

// ## Removing jobs

pub type Removal = removed | denied | gone

pub fn State.remove(edit self, id: JobId, remover: Remover) -> Removal {
  // **Rule 6.** Only its owner or root removes a job, and only from where it was sent or from here.
  claim if result is :removed {
    old @jobs.row(id) is some(job)
      and (remover.name == job.control.owner or remover.name == "root")
      and (remover.address == job.sender or remover.address.scope() is :loopback)
  }

  // The owner always can, from where it was sent.
  claim if old @jobs.row(id) is some(job)
      and remover.name == job.control.owner
      and remover.address == job.sender {
    result is :removed
  }

  claim if result is :removed { @jobs.row(id) is none } else { identical(self, old self) }
  claim @differs_only_in(old self, id)

  job = @jobs.get(id) else return :gone
  if not remover.may_remove(job) { return :denied }
  @delete(id)
  :removed
}

spec fn State.differs_only_in(self, other: State, id: JobId) -> Bool {
  @jobs.differs_only_at(other.jobs, id)
    and @holds.differs_only_at(other.holds, id)
    and every key: ChunkKey { key.0 == id or @chunks.row(key) == other.chunks.row(key) }
}

fn State.delete(edit self, id: JobId) {
  claim @jobs.row(id) is none and @differs_only_in(old self, id)

  @jobs.remove(id)
  @holds.remove(id)
  _ = @chunks.remove_range(:under(id))
}
