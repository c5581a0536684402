// Says who has a job.
part of state

// Whether the printer that has this job is still collecting it.
spec fn State.is_on_its_way(self, id: JobId) -> Bool {
  @holds.row(id)?.printer is some(printer) and @picks.row(printer)?.job == some(id)
}

// Whether the printer has this job, and was given it by this NEXT.
spec fn State.is_held_for(self, id: JobId, printer: Str, collection: CollectionId) -> Bool {
  @is_held_by(id, printer) and @picks.row(printer) == some(Pick { collection, job: id })
}

spec fn State.is_held_by(self, id: JobId, printer: Str) -> Bool {
  @holds.row(id) is some(hold) and hold.printer == some(printer)
}

// A printer keeps its job while it's collecting, whatever the time.
fn State.has_lapsed(self, id: JobId, hold: Hold, now: Moment) -> Bool {
  hold.has_ended(now) and not @is_being_collected(id, hold)
}

fn State.is_being_collected(self, id: JobId, hold: Hold) -> Bool {
  hold.printer is some(printer) and @picks.get(printer)?.job == some(id)
}

fn State.is_printing(self, id: JobId, printer: Str) -> Bool {
  @holds.get(id) is some(hold) and hold.printer == some(printer)
}

// The printer that has this job, unless it has collected it and its time has run out.
pub fn State.active_printer(self, id: JobId, now: Moment) -> Text? {
  claim result
    == if @holds.row(id) is some(hold) and (now < hold.until or @is_on_its_way(id)) {
      hold.printer
    } else {
      none
    }

  hold = try @holds.get(id)
  if @has_lapsed(id, hold, now) { none } else { hold.printer }
}

pub type NotHeld = gone | not_yours

fn State.check_holder(self, printer: Str, id: JobId) fails NotHeld {
  claim succeeds == (@jobs.row(id) is not none and @is_held_by(id, printer))

  if not @jobs.has(id) { fail NotHeld.gone }
  if not @is_printing(id, printer) { fail NotHeld.not_yours }
}

pub fn State.check_collector(self, printer: Str, collection: CollectionId, id: JobId)
    fails NotHeld {
  claim succeeds == (@jobs.row(id) is not none and @is_held_for(id, printer, collection))

  @check_holder(printer, id)
  if @picks.get(printer) != some(Pick { collection, job: id }) { fail NotHeld.not_yours }
}
