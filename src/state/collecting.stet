// Follows a collection to its end, or to its failure.
part of state

// Frees the job of a collection that has failed, and returns its id. It returns none if the printer
// no longer has that job, or has it by a later NEXT.
//
// The pick can stay. It doesn't count without the hold, and the printer gets another hold only by a
// NEXT, which replaces it.
pub fn State.free(edit self, printer: Str, collection: CollectionId) -> JobId? {
  // **Rule 12.** The job is left with no hold, so it's nobody's, and isn't set aside.
  claim every id: JobId {
    (result == some(id)) == (old self).is_held_for(id, printer, collection)
  }

  claim every id: JobId {
    @holds.row(id) == if result == some(id) { none } else { (old @holds).row(id) }
  }

  // **Rule 12.** Every job keeps its id, its files and its rejections.
  claim identical(self, State { ..old self, holds: @holds })

  // **Rule 5.** One printer's failure never takes a job from another.
  claim every id: JobId {
    if (old @holds).row(id)?.printer is some(other) and other != printer { @is_held_by(id, other) }
  }

  pick = try @picks.get(printer)
  if pick.collection != collection or not @is_holder(pick.job, printer) { return none }
  @holds.remove(pick.job)
  pick.job
}

// Whether a printer that was sent END now would have too little time to print this job.
pub fn State.is_short_of_time(self, id: JobId, now: Moment) -> Bool {
  claim result == (@holds.row(id) is some(hold) and hold.until < now + 9m)

  @holds.get(id) is some(hold) and hold.is_too_short_for_end(now)
}

// Starts the printer's time again, if it's still collecting this job.
pub fn State.renew(edit self, collection: Collection, now: Moment) fails NotHeld {
  claim succeeds == (old self).is_current(collection)
  claim if succeeds {
    @is_held_by(collection.job, collection.printer)
      and @holds.row(collection.job)?.until == some(now + 10m)
  }

  claim if fails { identical(self, old self) }
  claim identical(self, State { ..old self, holds: @holds })
    and @holds.differs_only_at(old @holds, collection.job)

  @check_collector(collection)
  @holds.put(collection.job, Hold.for_printing(collection.printer, now))
}

// The printer still holds the job after END, so its pick has to go, or the job would count as being
// collected and its time would never run out.
pub fn State.note_end_sent(edit self, printer: Str, collection: CollectionId) {
  claim @picks.row(printer)
    == if old @picks.row(printer)?.collection == some(collection) {
      none
    } else {
      old @picks.row(printer)
    }

  claim identical(self, State { ..old self, picks: @picks })
    and @picks.differs_only_at(old @picks, printer)

  if @picks.get(printer)?.collection == some(collection) { @picks.remove(printer) }
}
