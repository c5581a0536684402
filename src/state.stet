// The stored data, and every way to change it.
import addr
import server/saved_state
import server/store
import ./assembly { Files, Submission }
import ./control { FileName }
import ./holds { Hold, min_time_at_end, time_set_aside, time_to_print }
import ./jobs { belongs_to, Job, JobId, Remover }
import ./languages { Language, Spoken }
import ./queues { Name, Queue }

const max_jobs = 10_000
const max_jobs_per_sender = 1_000
const max_bytes_per_sender = 1 << 30
const chunk_size = 64 << 10

// A job and its files are saved in one change, so that a crash can't part them.
pub const options: saved_state.Options = saved_state.Options {
  max_change_bytes: assembly.max_job_size + (8 << 20),
}

// A data file is kept as a run of chunks, which are numbered from 0.
type ChunkKey = (JobId, FileName, Int)
data Chunk { bytes: List<u8> }

// A printer's word that it will never be able to print a job.
data Rejection { reason: Text }

// Tells one NEXT from another, since a printer may be given the same job on several connections.
pub type CollectionId = Int

// A job that a printer was given, and the NEXT that picked it.
data Pick { collection: CollectionId, job: JobId }

// Why a job is being deleted, and at whose word.
type Exit = confirmed(printer: Text) | removed(Remover)

pub type State {
  pub readonly jobs: store.Table<JobId, Job> = store.Table(),
  holds: store.Table<JobId, Hold> = store.Table(),
  chunks: store.Table<ChunkKey, Chunk, store.OnDisk> = store.Table(),
  // The key has the printer's name.
  rejections: store.Table<(JobId, Text), Rejection> = store.Table(),
  last_id: JobId = 0,
  // What jobs from before the spool knew languages need. It's worked out again at each start.
  old_needs: store.Table<JobId, List<Language>, store.Unsaved> = store.Table(),
  // Each printer's latest pick, until it has been sent through END. No connection outlives the
  // process, so these aren't saved.
  picks: store.Table<Text, Pick, store.Unsaved> = store.Table(),
  // The jobs whose files couldn't be read. After a restart, they're found again if that's still so.
  damaged: store.Table<JobId, (), store.Unsaved> = store.Table(),
  // The latest deletion, for the rules to judge. It isn't saved.
  exits: store.Table<JobId, Exit, store.Unsaved> = store.Table(),
}

pub State is store.Tables

pub const database = saved_state.Database<State>.new()

pub fn State.new() -> State { State {} }

pub State is saved_state.Stored {
  // This runs after every change, and nothing is saved if a rule is broken. Each rule is also
  // proved for every change that the program can make.
  fn rules(before: State, after: State, edit tx: saved_state.Tx) {
    jobs_are_fixed =
      after.jobs.all_changes(before.jobs, (_, was, now) => was is none or now is none)
    kept_jobs_are_fixed = tx.keeps_rule("a job is never edited", jobs_are_fixed)
    proved require kept_jobs_are_fixed

    // A late DONE for a job that's gone mustn't delete a newer one.
    ids_are_fresh = before.last_id <= after.last_id
      and after.jobs.all_changes(
        before.jobs,
        (id, was, _) => was is not none or before.last_id < id <= after.last_id,
      )
    kept_ids_are_fresh = tx.keeps_rule("a job's id is never used again", ids_are_fresh)
    proved require kept_ids_are_fresh

    // **Rule 1.**
    jobs_are_whole =
      after.jobs.all_changes(before.jobs, (id, _, now) => now is none or after.is_whole(id))
    kept_jobs_are_whole = tx.keeps_rule("a new job has all of its files", jobs_are_whole)
    proved require kept_jobs_are_whole

    // **Rules 3 and 6.**
    exits_are_fair = after.jobs.all_changes(
      before.jobs,
      (id, _, now) => now is not none or before.allows(id, after.exits.get(id)),
    )
    kept_exits_are_fair =
      tx.keeps_rule("a job is deleted only when it's confirmed or removed", exits_are_fair)
    proved require kept_exits_are_fair

    files_follow_jobs = after.chunks.all_changes(before.chunks, ((id, _, _), was, now) => {
      (was is not none) == before.jobs.has(id)
        and (now is not none) == after.jobs.has(id)
        and (was is none or now is none)
    })

    kept_files_follow_jobs =
      tx.keeps_rule("a job's files come and go only with the job", files_follow_jobs)
    proved require kept_files_follow_jobs

    nothing_is_left = after.jobs.all_changes(
      before.jobs,
      (id, _, now) => now is not none
        or (after.chunks.count_under(id) == 0
          and not after.holds.has(id)
          and after.rejections.count_under(id) == 0
          and not after.old_needs.has(id)
          and not after.damaged.has(id)),
    )
    kept_nothing_is_left = tx.keeps_rule("a job that's gone leaves nothing behind", nothing_is_left)
    proved require kept_nothing_is_left

    // **Rule 5.**
    holds_are_honored = after.holds.all_changes(before.holds, (id, was, now) => {
      held = was else return true
      now?.printer is none
        or now?.printer == held.printer
        or (held.until <= tx.now and not before.is_being_collected(id, held))
    })

    kept_holds_are_honored =
      tx.keeps_rule("a job that's held isn't given to another printer", holds_are_honored)
    proved require kept_holds_are_honored

    // **Rule 11.**
    rejections_last = after.rejections.all_changes(
      before.rejections,
      ((id, _), _, now) => (now is not none) == after.jobs.has(id),
    )
    kept_rejections_last = tx.keeps_rule("a rejection lasts as long as its job", rejections_last)
    proved require kept_rejections_last

    rejections_are_honored = after.holds.all_changes(before.holds, (id, was, now) => {
      printer = now?.printer else return true
      was?.printer == some(printer) or not after.rejections.has((id, printer))
    })

    kept_rejections_are_honored =
      tx.keeps_rule("a job isn't given to a printer that rejected it", rejections_are_honored)
    proved require kept_rejections_are_honored
  }
}

fn State.allows(self, id: JobId, exit: Exit?) -> Bool {
  claim result == match exit {
    some(:confirmed(printer)) => @is_held_by(id, printer)
    some(:removed(remover)) => @jobs.row(id) is some(job) and is_entitled(remover, job)
    none => false
  }

  match exit {
    some(:confirmed(printer)) => @is_printing(id, printer)
    some(:removed(remover)) => @jobs.get(id) is some(job) and remover.may_remove(job)
    none => false
  }
}

// Whether every file that the job names is on disk, at its full size.
fn State.is_whole(self, id: JobId) -> Bool {
  job = @jobs.get(id) else return false
  job.control.documents.all(document => {
    job.file_sizes.get(document.file) is some(size) and @has_bytes(id, document.file, size)
  })
}

fn State.has_bytes(self, id: JobId, name: FileName, size: Size) -> Bool {
  claim result == every position in 0..size.ceil_div(chunk_size) {
    @chunks.row((id, name, position)) is some(chunk)
      and chunk.bytes.size == min(size - position * chunk_size, chunk_size)
  }

  for position in 0..chunk_count(size) {
    wanted = min(size - position * chunk_size, chunk_size)
    if @chunks.read((id, name, position), chunk => chunk.bytes.size) != wanted { return false }
  }

  true
}

pub fn State.has_jobs_in(self, queue: Str) -> Bool {
  @jobs.all().any(row => row.value().queue == queue)
}

// ## Keeping files

fn chunk_count(size: Size) -> Size { size.ceil_div(chunk_size) }

// Whether the spool has this file for this job, byte for byte.
pub spec fn State.has_file(self, id: JobId, name: FileName, contents: [u8]) -> Bool {
  @jobs.row(id) is some(job)
    and job.file_sizes.get(name) is some(size)
    and size == contents.size
    and @has_chunks(id, name, contents)
}

spec fn State.has_chunks(self, id: JobId, name: FileName, contents: [u8]) -> Bool {
  every position in 0..contents.size.ceil_div(chunk_size) {
    @chunks.row((id, name, position)) is some(chunk) and chunk.bytes == piece(contents, position)
  }
}

spec fn piece(contents: [u8], position: Int) -> [u8] {
  require 0 <= position * chunk_size <= contents.size

  contents[position * chunk_size..min((position + 1) * chunk_size, contents.size)]
}

fn State.save_file(edit self, id: JobId, name: FileName, contents: [u8]) {
  claim @has_chunks(id, name, contents)
  claim every key: ChunkKey {
    if key.0 != id or key.1 != name { @chunks.row(key) == (old @chunks).row(key) }
  }

  claim identical(self, State { ..old self, chunks: @chunks })

  for position in 0..chunk_count(contents.size) {
    invariant every earlier in 0..position {
      @chunks.row((id, name, earlier)) is some(chunk) and chunk.bytes == piece(contents, earlier)
    }

    bytes = contents[position * chunk_size..].first_items(chunk_size)
    @chunks.insert((id, name, position), Chunk { bytes })
  }
}

fn State.read_file(self, id: JobId, name: FileName, size: Size) -> List<u8> {
  claim every saved: List<u8> {
    if saved.size == size and @has_chunks(id, name, saved) { result == saved }
  }

  var contents = List<u8>()
  contents.reserve(size)
  for position in 0..chunk_count(size) {
    invariant every saved: List<u8> {
      if saved.size == size and @has_chunks(id, name, saved) {
        contents == saved[..min(position * chunk_size, size)]
      }
    }

    chunk = @chunks.get((id, name, position)) else panic("a job's files are saved whole")
    contents.extend(chunk.bytes)
  }

  if contents.size != size { panic("a job's files are saved whole") }
  contents
}

// Reads a job's files from the disk, or returns none if the job is gone.
pub fn State.files(self, id: JobId) -> Files? {
  claim (result is none) == (@jobs.row(id) is none)

  // **Rule 3.** Each file comes back just as `accept` saved it.
  claim every name: FileName {
    every saved: List<u8> {
      if result is some(files) and @has_file(id, name, saved) {
        files.get(name) is some(contents) and contents[..] == saved
      }
    }
  }

  job = try @jobs.get(id)
  var files = Files()
  for name, size in job.file_sizes { files[name] = Frozen.of(@read_file(id, name, size)) }
  files
}

// ## Damage

pub fn State.is_damaged(self, id: JobId) -> Bool { @damaged.has(id) }

pub fn State.damaged_jobs(self) -> List<JobId> { @damaged.all().keys() }

// Returns whether that's news. A printer that has the job can't confirm it, so it may go on trying
// only until its time is up.
pub fn State.mark_damaged(edit self, id: JobId, now: Moment) -> Bool {
  claim result == (old @jobs.row(id) is not none and old @damaged.row(id) is none)
  claim if result { @damaged.row(id) is not none }

  // **Rules 3, 5 and 14.** The job is kept, its printer's time isn't cut short, and no other job
  // is touched.
  claim identical(self, State { ..old self, holds: @holds, damaged: @damaged })
  claim @holds.differs_only_at(old @holds, id) and @damaged.differs_only_at(old @damaged, id)
  claim @active_printer(id, now) == (old self).active_printer(id, now)

  if @holds.get(id) is some(hold) and @has_lapsed(id, hold, now) { @holds.remove(id) }
  if not @jobs.has(id) or @is_damaged(id) { return false }
  @damaged.put(id, ())
  true
}

pub fn State.clear_damage(edit self, id: JobId) { @damaged.remove(id) }

// This reads all that printing or deleting the job would.
pub fn State.stored_size(self, id: JobId) -> Int {
  @chunks.all().under(id).map(row => row.read(chunk => chunk.bytes.size)).sum()
}

// ## Languages

// What a printer has to speak to print this job, if that's known.
pub fn State.needs(self, id: JobId, job: Job) -> List<Language>? {
  job.needs else @old_needs.get(id)
}

pub fn State.unrecognized(self) -> List<JobId> {
  var ids = List<JobId>()
  for row in @jobs.all() {
    if row.read(job => @needs(row.key(), job) is none) { ids.push(row.key()) }
  }

  ids
}

// Works out what a job from before the spool knew languages needs.
pub fn State.recognize(edit self, id: JobId) {
  claim identical(self, State { ..old self, old_needs: @old_needs })

  job = @jobs.get(id) else return
  @old_needs.put(id, languages.needed_by(job.control.documents, @first_chunks(id, job)))
}

// A file's first chunk is enough to tell its language by.
fn State.first_chunks(self, id: JobId, job: Job) -> Files {
  var starts = Files()
  for name, size in job.file_sizes {
    starts[name] = Frozen.of(@read_file(id, name, min(size, chunk_size)))
  }

  starts
}

// ## Accepting jobs

pub type NoRoom = spool_full | over_quota

pub fn State.accept(edit self, job: Submission, queue: Queue, sender: addr.Addr) -> JobId
    fails NoRoom {
  // The job is saved as it was sent, with its sender, queue and paper, and takes no other job's
  // place.
  claim if succeeds {
    old @jobs.row(result) is none
      and @differs_only_in(old self, result)
      and @jobs.row(result) is some(saved)
      and saved.queue == queue.name
      and saved.paper == queue.paper
      and saved.sender == sender
      and saved.control == job.control
  }

  // **Rules 1 and 3.** Every file that it names is saved with it.
  claim if succeeds {
    every document in job.control.documents {
      job.files.get(document.file) is some(contents) and @has_file(result, document.file, contents)
    }
  }

  // **Rule 9.** It's saved as needing just what its files do.
  claim if succeeds {
    @jobs.row(result)?.needs is some(needs) and every language: Language {
      needs.has(language) == languages.is_needed(language, job.control.documents, job.files)
    }
  }

  // A job is refused only for lack of room, and then nothing changes.
  claim succeeds == (old self).has_room_for(sender, job.files.values().sum(file => file.size))
  claim if fails { identical(self, old self) }

  row = Job {
    queue: queue.name,
    paper: queue.paper,
    sender,
    control: job.control,
    file_sizes: job.file_sizes(),
    needs: languages.needed_by(job.control.documents, job.files),
  }

  @check_room_for(sender, row.size())

  @last_id += 1
  id = @last_id
  @jobs.insert(id, row)
  for name, contents in job.files { @save_file(id, name, contents) }
  id
}

// The limits are written out as NOTES.md gives them, so that a slip in a constant is caught too.
pub spec fn State.has_room_for(self, sender: addr.Addr, size: Int) -> Bool {
  @jobs.count_in(:all) < 10_000
    and count_from(@jobs.entries(), sender) < 1_000
    and bytes_from(@jobs.entries(), sender) + size <= 1 << 30
}

spec fn count_from(rows: [(JobId, Job)], sender: addr.Addr) -> Int {
  rows.count(row => row.1.sender == sender)
}

spec fn bytes_from(rows: [(JobId, Job)], sender: addr.Addr) -> Int {
  rows.sum(row => if row.1.sender == sender { size_of(row.1) } else { 0 })
}

spec fn size_of(job: Job) -> Int { job.file_sizes.values().sum() }

pub fn State.check_room_for(self, sender: addr.Addr, job_size: Int) fails NoRoom {
  claim succeeds == @has_room_for(sender, job_size)

  if @jobs.size() >= max_jobs { fail NoRoom.spool_full }
  var count = 1, size = job_size
  spec rows = @jobs.entries()
  for done, row in @jobs.all() {
    invariant _rest.rows_left().size() == rows.size - done
    invariant every i in 0..rows.size { _rest.rows_left().has(rows[i].0) == (i >= done) }
    invariant count == 1 + count_from(rows[..done], sender)
    invariant size == job_size + bytes_from(rows[..done], sender)

    prove done < rows.size
    prove row.key() == rows[done].0
    prove identical(row.value(), rows[done].1)

    // This runs for every waiting job, so it reads just what it needs and copies no row.
    if row.read(other => other.sender) == sender {
      count += 1
      size += row.read(other => other.size())
    }
  }

  if count > max_jobs_per_sender or size > max_bytes_per_sender { fail NoRoom.over_quota }
}

// ## Printing

// Whether this printer could be given the job now. A printer that asks for work isn't printing, so
// its own hold doesn't count.
spec fn State.suits(
  self,
  id: JobId,
  printer: Str,
  papers: [Name],
  spoken: Spoken,
  now: Moment,
) -> Bool {
  @jobs.row(id) is some(job)
    and papers.has(job.paper.name)
    and @rejections.row((id, printer)) is none
    and @damaged.row(id) is none
    and (if spoken is :only(stated) {
      (job.needs else @old_needs.row(id)) is some(needs)
        and every language in needs { stated.has(language) }
    })
    and if @holds.row(id) is some(hold) {
      hold.printer == some(printer) or (hold.until <= now and not @is_on_its_way(id))
    }
}

// Whether the printer that has this job is still collecting it.
spec fn State.is_on_its_way(self, id: JobId) -> Bool {
  @holds.row(id)?.printer is some(printer) and @picks.row(printer)?.job == some(id)
}

// Whether the printer has this job, and was given it by this NEXT.
spec fn State.is_held_for(self, id: JobId, printer: Str, collection: CollectionId) -> Bool {
  @is_held_by(id, printer) and @picks.row(printer) == some(Pick { collection, job: id })
}

spec fn State.is_held_by(self, id: JobId, printer: Str) -> Bool {
  @holds.row(id) is some(hold) and hold.printer == some(printer)
}

spec fn State.has_same_jobs(self, other: State) -> Bool {
  identical(@jobs, other.jobs) and identical(@chunks, other.chunks)
}

// Gives the printer the oldest job that suits it, in place of any that it had.
pub fn State.offer(
  edit self,
  printer: Str,
  papers: [Name],
  spoken: Spoken,
  now: Moment,
  collection: CollectionId,
) -> JobId? {
  // **Rules 2, 5 and 9.** The job is for that paper and those languages, and no other printer's
  // time with it is running.
  claim if result is some(id) { (old self).suits(id, printer, papers, spoken, now) }
  claim if result is some(id) {
    @holds.row(id) is some(hold) and hold.printer == some(printer) and hold.until == now + 10m
  }

  // **Rule 5.** However long another printer takes to collect a job, it keeps it.
  claim every id: JobId {
    if (old self).is_on_its_way(id) and not (old self).is_held_by(id, printer) {
      result != some(id) and @is_on_its_way(id)
    }
  }

  // **Rule 11.**
  claim if result is some(id) { @rejections.row((id, printer)) is none }

  // **Rule 14.** No job that suits is passed over, for a newer one or for none at all.
  claim every id: JobId {
    if (old self).suits(id, printer, papers, spoken, now) {
      result is some(chosen) and chosen <= id
    }
  }

  // Other printers keep their jobs, and no job is lost.
  claim every id: JobId {
    if result != some(id) and not (old self).is_held_by(id, printer) {
      @holds.row(id) == (old @holds).row(id)
    }
  }

  claim @has_same_jobs(old self)

  // **Rule 12.** From now on, this is the printer's one collection whose failure frees a job.
  claim if result is some(id) { @picks.row(printer) == some(Pick { collection, job: id }) }
  claim @picks.differs_only_at(old @picks, printer)

  found = @oldest_for(printer, papers, spoken, now)
  for id in @holds.all().keys() {
    if @is_printing(id, printer) { @holds.remove(id) }
  }

  id = try found
  @holds.put(id, Hold { printer, until: now + time_to_print })
  @picks.put(printer, Pick { collection, job: id })
  id
}

// Frees the job of a collection that has failed, and returns its id. It returns none if the printer
// no longer has that job, or has it by a later NEXT.
pub fn State.free(edit self, printer: Str, collection: CollectionId) -> JobId? {
  // **Rule 12.** The job is left with no hold, so it's nobody's, and isn't set aside.
  claim every id: JobId {
    (result == some(id)) == (old self).is_held_for(id, printer, collection)
  }

  claim every id: JobId {
    @holds.row(id) == if result == some(id) { none } else { (old @holds).row(id) }
  }

  // **Rule 12.** Every job keeps its id, its files and its rejections.
  claim identical(self, State { ..old self, holds: @holds })

  // **Rule 5.** One printer's failure never takes a job from another.
  claim every id: JobId {
    if (old @holds).row(id)?.printer is some(other) and other != printer { @is_held_by(id, other) }
  }

  pick = try @picks.get(printer)
  if pick.collection != collection or not @is_printing(pick.job, printer) { return none }
  @holds.remove(pick.job)
  pick.job
}

// Whether a printer that was sent END now would have too little time to print this job.
pub fn State.is_short_of_time(self, id: JobId, now: Moment) -> Bool {
  claim result == (@holds.row(id) is some(hold) and hold.until < now + 9m)

  @holds.get(id) is some(hold) and hold.until < now + min_time_at_end
}

// Starts the printer's time again, if it's still collecting this job.
pub fn State.renew(edit self, printer: Str, collection: CollectionId, id: JobId, now: Moment)
    fails NotHeld {
  claim succeeds
    == (old @jobs.row(id) is not none and (old self).is_held_for(id, printer, collection))
  claim if succeeds {
    @is_held_by(id, printer) and @holds.row(id)?.until == some(now + 10m)
  }

  claim if fails { identical(self, old self) }
  claim identical(self, State { ..old self, holds: @holds })
    and @holds.differs_only_at(old @holds, id)

  @check_collector(printer, collection, id)
  @holds.put(id, Hold { printer, until: now + time_to_print })
}

// Notes that a collection has reached END, so that its printer's time can run out.
pub fn State.finish(edit self, printer: Str, collection: CollectionId) {
  claim @picks.row(printer)
    == if old @picks.row(printer)?.collection == some(collection) {
      none
    } else {
      old @picks.row(printer)
    }

  claim identical(self, State { ..old self, picks: @picks })
    and @picks.differs_only_at(old @picks, printer)

  if @picks.get(printer)?.collection == some(collection) { @picks.remove(printer) }
}

fn State.oldest_for(self, printer: Str, papers: [Name], spoken: Spoken, now: Moment) -> JobId? {
  claim if result is some(id) { @suits(id, printer, papers, spoken, now) }
  claim every id: JobId {
    if @suits(id, printer, papers, spoken, now) { result is some(chosen) and chosen <= id }
  }

  for row in @jobs.all() {
    if not row.read(job => papers.has(job.paper.name)) { continue }
    id = row.key()
    if not row.read(job => spoken.covers(@needs(id, job))) { continue }
    if @rejections.has((id, printer)) or @is_damaged(id) { continue }
    hold = @holds.get(id) else return id
    if @has_lapsed(id, hold, now) or hold.printer == some(printer) { return id }
  }

  none
}

// A printer keeps its job while it's collecting, whatever the time.
fn State.has_lapsed(self, id: JobId, hold: Hold, now: Moment) -> Bool {
  hold.has_ended(now) and not @is_being_collected(id, hold)
}

fn State.is_being_collected(self, id: JobId, hold: Hold) -> Bool {
  hold.printer is some(printer) and @picks.get(printer)?.job == some(id)
}

fn State.is_printing(self, id: JobId, printer: Str) -> Bool {
  @holds.get(id) is some(hold) and hold.printer == some(printer)
}

// The printer that has this job, unless it has collected it and its time has run out.
pub fn State.active_printer(self, id: JobId, now: Moment) -> Text? {
  claim result
    == if @holds.row(id) is some(hold) and (now < hold.until or @is_on_its_way(id)) {
      hold.printer
    } else {
      none
    }

  hold = try @holds.get(id)
  if @has_lapsed(id, hold, now) { none } else { hold.printer }
}

// Each printer that has rejected this job, with its reason, in order of their names.
pub fn State.rejections_of(self, id: JobId) -> List<(Text, Text)> {
  @rejections.all().under(id).map(row => (row.key().1, row.value().reason))
}

// What a printer says about the job that it was given.
pub type Report = done | busy | give_back | reject(reason: Text)

pub type NotHeld = gone | not_yours

fn State.check_holder(self, printer: Str, id: JobId) fails NotHeld {
  claim succeeds == (@jobs.row(id) is not none and @is_held_by(id, printer))

  if not @jobs.has(id) { fail NotHeld.gone }
  if not @is_printing(id, printer) { fail NotHeld.not_yours }
}

pub fn State.check_collector(self, printer: Str, collection: CollectionId, id: JobId)
    fails NotHeld {
  claim succeeds == (@jobs.row(id) is not none and @is_held_for(id, printer, collection))

  @check_holder(printer, id)
  if @picks.get(printer) != some(Pick { collection, job: id }) { fail NotHeld.not_yours }
}

pub fn State.report(edit self, printer: Str, id: JobId, report: Report, now: Moment) fails NotHeld {
  // Only the printer that has a job can speak for it.
  claim succeeds == (old @jobs.row(id) is not none and (old self).is_held_by(id, printer))
  claim if fails { identical(self, old self) }

  // **Rule 3.** The job and its files stay unless it's done, and no other job is touched.
  claim if report is not :done { @has_same_jobs(old self) }
  claim if succeeds and report is :done { @jobs.row(id) is none }
  claim @differs_only_in(old self, id)

  // **Rule 12.** No report keeps a collection's failure from counting.
  claim identical(@picks, old @picks)

  // A printer that's still busy keeps the job.
  claim if succeeds and report is :busy {
    @is_held_by(id, printer) and @holds.row(id)?.until == some(now + 10m)
  }

  // A job that's given back is nobody's. It suits no printer for a minute, and then any that has
  // its paper.
  claim if succeeds and report is :give_back {
    @holds.row(id) is some(hold) and hold.printer is none and hold.until == now + 1m
  }

  // **Rule 11.** A job that's rejected is free at once, for any printer but this one.
  claim if succeeds and report is :reject(reason) {
    @holds.row(id) is none
      and @rejections.row((id, printer))?.reason == some(reason)
      and @rejections.differs_only_at(old @rejections, (id, printer))
  }

  @check_holder(printer, id)
  match report {
    :done => @delete(id, :confirmed(printer))
    :busy => @holds.put(id, Hold { printer, until: now + time_to_print })
    :give_back => @holds.put(id, Hold { printer: none, until: now + time_set_aside })
    :reject(reason) => {
      @holds.remove(id)
      @rejections.put((id, printer), Rejection { reason })
    }
  }
}

// ## Removing jobs

pub type Removal = removed | denied | gone

pub spec fn is_entitled(remover: Remover, job: Job) -> Bool {
  (belongs_to(job, remover.name) and remover.address == job.sender)
    or (remover.name.exact == "root" and remover.address == job.sender)
    or (remover.name.exact == "root" and remover.address.scope() is :loopback)
}

pub fn State.remove(edit self, id: JobId, remover: Remover) -> Removal {
  // **Rule 6.** A job is removed exactly when its owner or root asks from where it was sent, or
  // root asks from this machine.
  claim match old @jobs.row(id) {
    some(job) => result == if is_entitled(remover, job) { :removed } else { :denied }
    none => result is :gone
  }

  // Giving the owner's name is no use from anywhere else, not even from this machine.
  claim if old @jobs.row(id) is some(job)
      and remover.address != job.sender
      and remover.name.exact != "root" {
    @jobs.row(id) is not none
  }

  claim if result is :removed { @jobs.row(id) is none } else { identical(self, old self) }
  claim @differs_only_in(old self, id)

  job = @jobs.get(id) else return :gone
  if not remover.may_remove(job) { return :denied }
  @delete(id, :removed(remover))
  :removed
}

spec fn State.differs_only_in(self, other: State, id: JobId) -> Bool {
  @jobs.differs_only_at(other.jobs, id)
    and @holds.differs_only_at(other.holds, id)
    and every key: ChunkKey { key.0 == id or @chunks.row(key) == other.chunks.row(key) }
}

fn State.delete(edit self, id: JobId, take exit: Exit) {
  claim @jobs.row(id) is none and @differs_only_in(old self, id)

  @exits.clear()
  @exits.put(id, exit)
  @jobs.remove(id)
  @holds.remove(id)
  @old_needs.remove(id)
  @damaged.remove(id)
  _ = @rejections.remove_range(:under(id))
  _ = @chunks.remove_range(:under(id))
}
