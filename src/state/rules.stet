// What every change to the store has to keep true.
part of state

pub State is saved_state.Stored {
  // This runs after every change, and nothing is saved if a rule is broken. Each rule is also
  // proved for every change that the program can make.
  fn rules(before: State, after: State, edit tx: saved_state.Tx) {
    jobs_are_fixed =
      after.jobs.all_changes(before.jobs, (_, was, now) => was is none or now is none)
    kept_jobs_are_fixed = tx.keeps_rule("a job is never edited", jobs_are_fixed)
    proved require kept_jobs_are_fixed

    // A late DONE for a job that's gone mustn't delete a newer one.
    ids_are_fresh = before.last_id <= after.last_id
      and after.jobs.all_changes(
        before.jobs,
        (id, was, _) => was is not none or before.last_id < id <= after.last_id,
      )
    kept_ids_are_fresh = tx.keeps_rule("a job's id is never used again", ids_are_fresh)
    proved require kept_ids_are_fresh

    // **Rule 1.**
    jobs_are_whole =
      after.jobs.all_changes(before.jobs, (id, _, now) => now is none or after.is_whole(id))
    kept_jobs_are_whole = tx.keeps_rule("a new job has all of its files", jobs_are_whole)
    proved require kept_jobs_are_whole

    // **Rules 3 and 6.**
    exits_are_fair = after.jobs.all_changes(
      before.jobs,
      (id, _, now) => now is not none or before.allows(id, after.exits.get(id)),
    )
    kept_exits_are_fair =
      tx.keeps_rule("a job is deleted only when it's confirmed or removed", exits_are_fair)
    proved require kept_exits_are_fair

    files_follow_jobs = after.chunks.all_changes(before.chunks, ((id, _, _), was, now) => {
      (was is not none) == before.jobs.has(id)
        and (now is not none) == after.jobs.has(id)
        and (was is none or now is none)
    })

    kept_files_follow_jobs =
      tx.keeps_rule("a job's files come and go only with the job", files_follow_jobs)
    proved require kept_files_follow_jobs

    nothing_is_left = after.jobs.all_changes(
      before.jobs,
      (id, _, now) => now is not none
        or (after.chunks.count_under(id) == 0
          and not after.holds.has(id)
          and after.rejections.count_under(id) == 0
          and not after.old_needs.has(id)
          and not after.damaged.has(id)),
    )
    kept_nothing_is_left = tx.keeps_rule("a job that's gone leaves nothing behind", nothing_is_left)
    proved require kept_nothing_is_left

    // **Rule 5.**
    holds_are_honored = after.holds.all_changes(before.holds, (id, was, now) => {
      held = was else return true
      now?.printer is none
        or now?.printer == held.printer
        or (held.until <= tx.now and not before.is_being_collected(id, held))
    })

    kept_holds_are_honored =
      tx.keeps_rule("a job that's held isn't given to another printer", holds_are_honored)
    proved require kept_holds_are_honored

    // **Rule 11.**
    rejections_last = after.rejections.all_changes(
      before.rejections,
      ((id, _), _, now) => (now is not none) == after.jobs.has(id),
    )
    kept_rejections_last = tx.keeps_rule("a rejection lasts as long as its job", rejections_last)
    proved require kept_rejections_last

    rejections_are_honored = after.holds.all_changes(before.holds, (id, was, now) => {
      printer = now?.printer else return true
      was?.printer == some(printer) or not after.rejections.has((id, printer))
    })

    kept_rejections_are_honored =
      tx.keeps_rule("a job isn't given to a printer that rejected it", rejections_are_honored)
    proved require kept_rejections_are_honored
  }
}

fn State.allows(self, id: JobId, exit: Exit?) -> Bool {
  claim result == match exit {
    some(:confirmed(printer)) => @is_held_by(id, printer)
    some(:removed(remover)) => @jobs.row(id) is some(job) and is_entitled(remover, job)
    none => false
  }

  match exit {
    some(:confirmed(printer)) => @is_holder(id, printer)
    some(:removed(remover)) => @jobs.get(id) is some(job) and remover.may_remove(job)
    none => false
  }
}

// Whether every file that the job names is on disk, at its full size.
fn State.is_whole(self, id: JobId) -> Bool {
  job = @jobs.get(id) else return false
  job.control.documents.all(document => {
    job.file_sizes.get(document.file) is some(size) and @has_bytes(id, document.file, size)
  })
}

fn State.has_bytes(self, id: JobId, name: FileName, size: Size) -> Bool {
  claim result == every position in 0..size.ceil_div(chunk_size) {
    @chunks.row((id, name, position)) is some(chunk)
      and chunk.bytes.size == min(size - position * chunk_size, chunk_size)
  }

  for position in 0..chunk_count(size) {
    wanted = min(size - position * chunk_size, chunk_size)
    if @chunks.read((id, name, position), chunk => chunk.bytes.size) != wanted { return false }
  }

  true
}
