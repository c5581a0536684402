// Carries out what a printer says about its job.
part of state

// What a printer says about the job that it was given.
pub type Report = done | busy | give_back | reject(reason: Text)

pub fn State.report(edit self, printer: Str, id: JobId, report: Report, now: Moment) fails NotHeld {
  // Only the printer that has a job can speak for it.
  claim succeeds == (old @jobs.row(id) is not none and (old self).is_held_by(id, printer))
  claim if fails { identical(self, old self) }

  // **Rule 3.** The job and its files stay unless it's done, and no other job is touched.
  claim if report is not :done { @has_same_jobs(old self) }
  claim if succeeds and report is :done { @jobs.row(id) is none }
  claim @differs_only_in(old self, id)

  // **Rule 12.** No report keeps a collection's failure from counting.
  claim identical(@picks, old @picks)

  // A printer that's still busy keeps the job.
  claim if succeeds and report is :busy {
    @is_held_by(id, printer) and @holds.row(id)?.until == some(now + 10m)
  }

  // A job that's given back is nobody's. It suits no printer for a minute, and then any that has
  // its paper.
  claim if succeeds and report is :give_back {
    @holds.row(id) is some(hold) and hold.printer is none and hold.until == now + 1m
  }

  // **Rule 11.** A job that's rejected is free at once, for any printer but this one.
  claim if succeeds and report is :reject(reason) {
    @holds.row(id) is none
      and @rejections.row((id, printer))?.reason == some(reason)
      and @rejections.differs_only_at(old @rejections, (id, printer))
  }

  @check_holder(printer, id)
  match report {
    :done => @delete(id, :confirmed(printer))
    :busy => @holds.put(id, Hold.for_printing(printer, now))
    :give_back => @holds.put(id, Hold.set_aside(now))
    :reject(reason) => {
      @holds.remove(id)
      @rejections.put((id, printer), Rejection { reason })
    }
  }
}

// Each printer that has rejected this job, with its reason, in order of their names.
pub fn State.rejections_of(self, id: JobId) -> List<(Text, Text)> {
  @rejections.all().under(id).map(row => (row.key().1, row.value().reason))
}
