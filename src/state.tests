import ./names { User }
import ./samples { add_job, desk }

const noon = Moment.epoch() + 12h

test "a file is kept in chunks until its job is confirmed" {
  var spool = State {}
  contents = "x".repeat(chunk_size) + "y"
  id = add_job(edit spool, contents: contents)
  expect spool.offer("hall", ["a4"], :unstated, noon, collection: 1) == id
  expect spool.chunks.size() == 2
  expect spool.files(id) is some(files) and files["df"] == Frozen.of(copy contents.bytes)

  spool.report("hall", id, :done, noon)
  expect spool.files(id) is none and spool.chunks.size() == 0
  expect spool.report("hall", id, :done, noon) fails :gone
}

test "a file reads back as it was sent, wherever it ends in a chunk" {
  size = each(0..=2) * chunk_size + each(0, 1, chunk_size - 1)
  contents = "0123456789a".repeat(size / 11 + 1).first_bytes(size)
  var spool = State {}
  id = add_job(edit spool, contents: contents)
  expect spool.files(id) is some(files) and files["df"] == Frozen.of(copy contents.bytes)
}

// Makes the job one from before the spool knew languages.
fn State.forget_needs(edit self, id: JobId) {
  _ = @jobs.update(id, job => { job.needs = none })
}

test "an old job turns out to need what a new one does, and leaves nothing behind" {
  line = "\n@PJL ENTER LANGUAGE=PCLXL\n"
  late_pjl = "\u{1b}%-12345X".pad_end(16_384 - line.size, 'x') + line
  contents = each("", "hello", "%PDF-", late_pjl) + "x".repeat(each(0, chunk_size + 1))
  var spool = State {}
  id = add_job(edit spool, lines: "Pann\n{each("f", "l", "p", "d")}df\n", contents: contents)
  needs = spool.jobs.get(id)?.needs
  expect spool.unrecognized() == []

  spool.forget_needs(id)
  expect spool.unrecognized() == [id]
  spool.recognize(id)
  expect spool.old_needs.get(id) == needs and spool.unrecognized() == []

  expect spool.remove(id, Remover { name: User("ann"), address: desk(1) }) is :removed
  expect spool.old_needs.size() == 0
}

test "until an old job is recognized, it's only for a printer that hasn't said what it speaks" {
  var spool = State {}
  id = add_job(edit spool)
  spool.forget_needs(id)
  expect spool.offer("hall", ["a4"], :only([:text]), noon, collection: 1) is none
  expect spool.offer("hall", ["a4"], :unstated, noon, collection: 1) == id
}

test "a silent printer loses its job after ten minutes, but only if another asks" {
  var spool = State {}
  id = add_job(edit spool)
  expect spool.offer("hall", ["a4"], :unstated, noon, collection: 1) == id
  spool.note_end_sent("hall", 1)
  expect spool.offer("attic", ["a4"], :unstated, noon + 10m - 1ms, collection: 1) is none
  spool.report("hall", id, :busy, noon + 1h)
  expect spool.offer("attic", ["a4"], :unstated, noon + 1h + 9m, collection: 1) is none
  expect spool.offer("attic", ["a4"], :unstated, noon + 1h + 10m, collection: 1) == id
  report: Report = each(:done, :busy, :give_back, :reject("no"))
  expect spool.report("hall", id, report, noon + 2h) fails :not_yours
}

test "a failed collection frees its job at once, even if its printer has said that it's busy" {
  var spool = State {}
  id = add_job(edit spool)
  expect spool.offer("hall", ["a4"], :unstated, noon, collection: 1) == id
  if each(false, true) { spool.report("hall", id, :busy, noon) }
  expect spool.free("hall", 1) == id and spool.free("hall", 1) is none

  report: Report = each(:done, :busy, :give_back, :reject("no"))
  expect spool.report("hall", id, report, noon) fails :not_yours
  expect spool.offer(each("hall", "attic"), ["a4"], :unstated, noon, collection: 2) == id
}

test "a failed collection doesn't free a job that a later one was given" {
  var spool = State {}
  id = add_job(edit spool)
  (printer, later) = (each("hall", "attic"), noon + 10m)
  expect spool.offer("hall", ["a4"], :unstated, noon, collection: 1) == id
  if printer == "attic" { spool.report("hall", id, :give_back, noon) }
  expect spool.offer(printer, ["a4"], :unstated, later, collection: 2) == id
  expect spool.free("hall", 1) is none and spool.active_printer(id, later) == printer
}

test "a failed collection leaves a job that was given back set aside" {
  var spool = State {}
  id = add_job(edit spool)
  expect spool.offer("hall", ["a4"], :unstated, noon, collection: 1) == id
  spool.report("hall", id, :give_back, noon)
  expect spool.free("hall", 1) is none
  expect spool.offer("attic", ["a4"], :unstated, noon, collection: 2) is none
}

test "one sender can't fill the spool" {
  var spool = State {}
  for _ in 0..max_jobs_per_sender { _ = add_job(edit spool) }
  expect add_job(edit spool) fails NoRoom.over_quota
  expect add_job(edit spool, sender: desk(2)) == max_jobs_per_sender + 1
}

test "there are limits on a sender's bytes, and on all senders' jobs" {
  var spool = State {}
  small = spool.jobs.get(add_job(edit spool)) else panic("it was just added")
  file_sizes: Map<Text, Size> = Map.of_pairs([("df", Size(max_bytes_per_sender - 8))])
  spool.jobs.insert(-1, Job { ..small, file_sizes })
  expect add_job(edit spool, contents: "12345") fails NoRoom.over_quota
  _ = add_job(edit spool, contents: "1234")

  for id in 3..max_jobs { spool.jobs.insert(id, small) }
  expect add_job(edit spool, sender: desk(2)) fails NoRoom.spool_full
}

// Returns the name of the rule that refuses this edit at noon, or "" if none does. The spool has
// job 1, which the printer "cellar" rejected and "hall" was just given.
fn refusal(make_edit: fn(edit State)) -> Text {
  var before = State {}
  _ = add_job(edit before)
  before.rejections.put((1, "cellar"), Rejection { reason: "no" })
  _ = before.offer("hall", ["a4"], :unstated, noon, collection: 1)
  var after = copy before, tx = saved_state.fake_tx("", noon)
  make_edit(edit after)
  saved_state.run_rules(before, after, edit tx)
  tx.broken_rule?.text() else ""
}

test "the store refuses to change a job, or to part it from its files" {
  parted = "a job's files come and go only with the job"
  expect refusal(spool => {
    spool.exits.put(1, :confirmed("hall"))
    spool.jobs.remove(1)
  }) == "a job that's gone leaves nothing behind"

  expect refusal(spool => spool.chunks.remove((1, "df", 0))) == parted
  expect refusal(spool => spool.chunks.put((1, "df", each(0, 1)), Chunk { bytes: "new" })) == parted
  expect refusal(spool => {
    _ = spool.jobs.update(1, job => { job.queue = "other" })
  }) == "a job is never edited"
}

test "the store lets a job go only at the word of its printer, its owner or root" {
  unfair = "a job is deleted only when it's confirmed or removed"
  ann = Remover { name: User("ann"), address: desk(1) }
  expect refusal(spool => spool.delete(1, :confirmed("hall"))) == ""
  expect refusal(spool => spool.delete(1, :removed(ann))) == ""
  expect refusal(spool => spool.delete(1, :removed(Remover { ..ann, name: User("root") }))) == ""

  expect refusal(spool => spool.delete(1, :confirmed("attic"))) == unfair
  expect refusal(spool => spool.delete(1, :removed(Remover { ..ann, name: User("bob") }))) == unfair
  expect refusal(spool => spool.delete(1, :removed(Remover { ..ann, address: desk(2) }))) == unfair
  expect refusal(spool => {
    spool.jobs.remove(1)
    spool.holds.remove(1)
    _ = spool.chunks.remove_range(:under(1))
  }) == unfair
}

test "the store refuses to give a job to another printer while it's held" {
  expect refusal(spool => spool.holds.put(1, Hold { printer: "hall", until: noon + 1h })) == ""
  expect refusal(spool => spool.holds.put(1, Hold { printer: "attic", until: noon + 10m }))
    == "a job that's held isn't given to another printer"
}

test "the store refuses to give a job to another printer while it's being collected, however late" {
  var before = State {}
  _ = add_job(edit before)
  _ = before.offer("hall", ["a4"], :unstated, noon, collection: 1)
  is_collected = each(false, true)
  if is_collected { before.note_end_sent("hall", 1) }

  var after = copy before, tx = saved_state.fake_tx("", noon + 1h)
  after.holds.put(1, Hold { printer: "attic", until: noon + 2h })
  saved_state.run_rules(before, after, edit tx)
  expect (tx.broken_rule is none) == is_collected
}

test "the store refuses to forget a rejection, or to give the job to that printer" {
  lasting = "a rejection lasts as long as its job"
  expect refusal(spool => spool.rejections.remove((1, "cellar"))) == lasting
  expect refusal(spool => spool.rejections.put((2, "hall"), Rejection { reason: "no" })) == lasting
  expect refusal_of_new_job(spool => {
    spool.rejections.put((2, "attic"), Rejection { reason: "no" })
    spool.holds.put(2, Hold { printer: "attic", until: noon + 10m })
  }) == "a job isn't given to a printer that rejected it"

  expect refusal(spool => {
    rejections = copy spool.rejections
    spool.delete(1, :confirmed("hall"))
    spool.rejections = rejections
  }) == "a job that's gone leaves nothing behind"
}

// Like `refusal`, for a change that adds job 2, whose file has two chunks, and then makes the edit.
fn refusal_of_new_job(make_edit: fn(edit State)) -> Text {
  refusal(spool => {
    _ = add_job(edit spool, contents: "x".repeat(chunk_size + 2)) catch _ { panic("it has room") }
    make_edit(edit spool)
  })
}

test "the store refuses a new job that lacks any part of a file" {
  lacking = "a new job has all of its files"
  last: ChunkKey = (2, "df", 1)
  expect refusal_of_new_job(_ => {}) == ""
  expect refusal_of_new_job(spool => spool.chunks.remove((2, "df", each(0, 1)))) == lacking
  expect refusal_of_new_job(spool => spool.chunks.put(last, Chunk { bytes: "x" })) == lacking
  expect refusal_of_new_job(spool => { _ = spool.jobs.update(2, job => job.file_sizes.clear()) })
    == lacking
}

test "the store refuses a change that could lead to an id being used again" {
  reused = "a job's id is never used again"
  expect refusal(spool => { spool.last_id = 0 }) == reused
  expect refusal_of_new_job(spool => { spool.last_id = 1 }) == reused
}

test "a job can be removed by its owner or root at its sender's address, or by root here" {
  here: addr.Addr = :v4(0x7f00_0001)
  name = each("ann", "bob", "root")
  address = each(desk(1), desk(2), here)
  allowed = [("ann", desk(1)), ("root", desk(1)), ("root", here)]

  var spool = State {}
  id = add_job(edit spool, lines: "Pann\nfdf\n", sender: desk(1))
  outcome = spool.remove(id, Remover { name: User(name), address })
  expect outcome == if allowed.has((name, address)) { :removed } else { :denied }
}
