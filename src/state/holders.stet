// Says who has a job.
//
// A job's holder is the printer that its hold names. It's the holder while it collects the job,
// while it prints it, and even after its time is up, until the hold is removed or replaced. Only
// the holder can speak for the job.
//
// A hold is in force while its time is running, and for as long as its printer is still collecting
// the job. Only a hold that's in force keeps the job from other printers.
part of state

// Whether the printer that has this job is still collecting it.
spec fn State.is_on_its_way(self, id: JobId) -> Bool {
  @holds.row(id)?.printer is some(printer) and @picks.row(printer)?.job == some(id)
}

// Whether the printer has this job, and was given it by this NEXT.
spec fn State.is_held_for(self, id: JobId, printer: Str, collection: CollectionId) -> Bool {
  @is_held_by(id, printer) and @picks.row(printer) == some(Pick { collection, job: id })
}

spec fn State.is_current(self, collection: Collection) -> Bool {
  @jobs.row(collection.job) is not none
    and @is_held_for(collection.job, collection.printer, collection.id)
}

spec fn State.is_held_by(self, id: JobId, printer: Str) -> Bool {
  @holds.row(id) is some(hold) and hold.printer == some(printer)
}

fn State.is_in_force(self, id: JobId, hold: Hold, now: Moment) -> Bool {
  now < hold.until or @is_being_collected(id, hold)
}

fn State.is_being_collected(self, id: JobId, hold: Hold) -> Bool {
  hold.printer is some(printer) and @picks.get(printer)?.job == some(id)
}

fn State.is_holder(self, id: JobId, printer: Str) -> Bool {
  @holds.get(id) is some(hold) and hold.printer == some(printer)
}

// The job's holder, if its hold is in force.
pub fn State.active_printer(self, id: JobId, now: Moment) -> Text? {
  claim result
    == if @holds.row(id) is some(hold) and (now < hold.until or @is_on_its_way(id)) {
      hold.printer
    } else {
      none
    }

  hold = try @holds.get(id)
  if @is_in_force(id, hold, now) { hold.printer } else { none }
}

// Removes the job's hold unless it's in force, so that a printer that's late can't speak for it.
pub fn State.drop_expired_hold(edit self, id: JobId, now: Moment) {
  // **Rules 3 and 5.** The job is kept, its printer's time isn't cut short, and no other job is
  // touched.
  claim identical(self, State { ..old self, holds: @holds })
  claim @holds.differs_only_at(old @holds, id)
  claim @active_printer(id, now) == (old self).active_printer(id, now)

  if @holds.get(id) is some(hold) and not @is_in_force(id, hold, now) { @holds.remove(id) }
}

pub type NotHeld = gone | not_yours

fn State.check_holder(self, printer: Str, id: JobId) fails NotHeld {
  claim succeeds == (@jobs.row(id) is not none and @is_held_by(id, printer))

  if not @jobs.has(id) { fail NotHeld.gone }
  if not @is_holder(id, printer) { fail NotHeld.not_yours }
}

// Fails unless the printer still has the job by this collection.
pub fn State.check_collector(self, collection: Collection) fails NotHeld {
  claim succeeds == @is_current(collection)

  @check_holder(collection.printer, collection.job)
  pick = Pick { collection: collection.id, job: collection.job }
  if @picks.get(collection.printer) != some(pick) { fail NotHeld.not_yours }
}
