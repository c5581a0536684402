// Carries out a request to remove jobs.
import server/listener
import server/rules
import ./jobs { JobId, Remover, Selector }
import ./state { database, State }

// With no selectors, the request is for the job that's being printed. If several are, it's for the
// oldest that this user may remove.
fn requested(
  spool: State,
  queue: Str,
  remover: Remover,
  selectors: [Selector],
  now: Moment,
) -> List<JobId> {
  var ids = List<JobId>()
  for row in spool.jobs.all() {
    (id, job) = (row.key(), row.value())
    if job.queue != queue { continue }
    if job.is_selected_by(selectors) { ids.push(id) }

    is_active = spool.active_printer(id, now) is not none
    if selectors.is_empty() and is_active and remover.may_remove(job) { return [id] }
  }

  ids
}

// Each job is a change of its own, since a change holds the files that it removes in memory.
pub fn remove_jobs(
  edit connection: listener.Connection,
  queue: Str,
  remover: Remover,
  selectors: [Selector],
) {
  ids = requested(database.state(), queue, remover, selectors, Clock.now())
  if ids.is_empty() { connection.send("no matching jobs\n") }
  for id in ids {
    job = database.state().jobs.get(id) else continue
    outcome = database.change(rules.no_caller(), (state, tx) => {
      tx.allow_when_full()
      result = state.remove(id, remover)
      if result is :removed { tx.log_after_commit("job {id} was removed") }
      result
    }) catch e {
      Log.line("can't remove job {id}: {e}")
      return connection.send("job {job.label()}: it may not have been removed, so try again\n")
    }

    verdict = match outcome {
      :removed => "removed"
      :denied => "permission denied"
      :gone => "already gone"
    }

    connection.send("job {job.label()}: {verdict}\n")
  }
}
