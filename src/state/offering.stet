// Picks the job that a printer is given when it says NEXT.
part of state

// Whether this printer could be given the job now. A printer that asks for work isn't printing, so
// its own hold doesn't count.
spec fn State.suits(
  self,
  id: JobId,
  printer: Str,
  papers: [Name],
  spoken: Spoken,
  now: Moment,
) -> Bool {
  @jobs.row(id) is some(job)
    and papers.has(job.paper.name)
    and @rejections.row((id, printer)) is none
    and @damaged.row(id) is none
    and (if spoken is :only(stated) {
      (job.needs else @old_needs.row(id)) is some(needs)
        and every language in needs { stated.has(language) }
    })
    and if @holds.row(id) is some(hold) {
      hold.printer == some(printer) or (hold.until <= now and not @is_on_its_way(id))
    }
}

// Gives the printer the oldest job that suits it, in place of any that it had.
pub fn State.offer(
  edit self,
  printer: Str,
  papers: [Name],
  spoken: Spoken,
  now: Moment,
  collection: CollectionId,
) -> JobId? {
  // **Rules 2, 5 and 9.** The job is for that paper and those languages, and no other printer's
  // time with it is running.
  claim if result is some(id) { (old self).suits(id, printer, papers, spoken, now) }
  claim if result is some(id) {
    @holds.row(id) is some(hold) and hold.printer == some(printer) and hold.until == now + 10m
  }

  // **Rule 5.** However long another printer takes to collect a job, it keeps it.
  claim every id: JobId {
    if (old self).is_on_its_way(id) and not (old self).is_held_by(id, printer) {
      result != some(id) and @is_on_its_way(id)
    }
  }

  // **Rule 11.**
  claim if result is some(id) { @rejections.row((id, printer)) is none }

  // **Rule 14.** No job that suits is passed over, for a newer one or for none at all.
  claim every id: JobId {
    if (old self).suits(id, printer, papers, spoken, now) {
      result is some(chosen) and chosen <= id
    }
  }

  // Other printers keep their jobs, and no job is lost.
  claim every id: JobId {
    if result != some(id) and not (old self).is_held_by(id, printer) {
      @holds.row(id) == (old @holds).row(id)
    }
  }

  claim @has_same_jobs(old self)

  // **Rule 12.** From now on, this is the printer's one collection whose failure frees a job.
  claim if result is some(id) { @picks.row(printer) == some(Pick { collection, job: id }) }
  claim @picks.differs_only_at(old @picks, printer)

  found = @oldest_for(printer, papers, spoken, now)
  for id in @holds.all().keys() {
    if @is_holder(id, printer) { @holds.remove(id) }
  }

  id = try found
  @holds.put(id, Hold.for_printing(printer, now))
  @picks.put(printer, Pick { collection, job: id })
  id
}

fn State.oldest_for(self, printer: Str, papers: [Name], spoken: Spoken, now: Moment) -> JobId? {
  claim if result is some(id) { @suits(id, printer, papers, spoken, now) }
  claim every id: JobId {
    if @suits(id, printer, papers, spoken, now) { result is some(chosen) and chosen <= id }
  }

  for row in @jobs.all() {
    if not row.read(job => papers.has(job.paper.name)) { continue }
    id = row.key()
    if not row.read(job => spoken.covers(@needs(id, job))) { continue }
    if @rejections.has((id, printer)) or @is_damaged(id) { continue }
    hold = @holds.get(id) else return id
    if not @is_in_force(id, hold, now) or hold.printer == some(printer) { return id }
  }

  none
}
