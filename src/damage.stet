// Notices that a job's files have been damaged on disk, which shows only when they're read.
import error
import tasks
import server/store
import ./jobs { JobId }
import ./state { change_even_when_full, database, State }

const first_pause = 1s
const longest_pause = 10m

const marked = tasks.Notify.new()

// Marks the job as damaged, if the store says that's why its files couldn't be read.
pub fn note(id: JobId, failure: error.Error) {
  // **Rule 14.** No other failure marks a job, and no other job is marked.
  claim before State.mark_damaged(_, its_id) { its_id == id and failure.cause is :damaged }
  claim before State.drop_expired_hold(_, its_id, _) { its_id == id and failure.cause is :damaged }

  if failure.cause is not :damaged { return }
  is_news = change_even_when_full((state, tx) => {
    // A printer can't confirm a damaged job, so it may go on trying only until its time is up.
    state.drop_expired_hold(id, tx.now)
    state.mark_damaged(id)
  }) catch e {
    return Log.line("job {id} is damaged, but can't be passed over yet: {e}")
  }

  if is_news {
    Log.line("job {id} is damaged, and will be passed over")
    marked.wake_all()
  }
}

// Makes a change that reads this job's files, as deleting them does. If they can't be read, the
// store stops the task that's making the change, so it's given one of its own.
pub fn contain<R: Copy + Owned, E: Copy>(
  id: JobId,
  change: concurrent fn() -> R fails E | error.Error,
) -> R fails E | error.Error {
  tasks.isolated(change) catch tasks.StopReport(stop) {
    failure = failure_for(stop)
    note(id, failure)
    fail failure
  }
}

fn failure_for(stop: tasks.StopReport) -> error.Error {
  claim if result.cause is :damaged { stop.code == some(tasks.damaged_row_code) }

  if stop.code == some(tasks.damaged_row_code) {
    error.failed("the job's files are damaged", :damaged, :store)
  } else {
    error.outcome_unknown("the change was stopped", :unknown, :store)
  }
}

// The store also reports damage when the disk merely fails a read, and only a later read can tell
// the two apart. The pauses grow, since the store logs each read that fails.
pub fn keep_checking() {
  var pause = first_pause
  loop {
    match marked.wait(pause) {
      :woke => pause = first_pause
      :timed_out | :malformed => {
        for id in database.state().damaged_jobs() {
          check_again(id) catch _ {}
        }

        pause = min(pause * 2, longest_pause)
      }
      :canceled => return
    }
  }
}

fn check_again(id: JobId) {
  // **Rule 14.** A job is passed over until all of its files have been read.
  claim before State.clear_damage(_, its_id) {
    its_id == id and State.check_readable(_, id) returned _
  }

  store.read_state(database.state(), state => state.check_readable(id))
  change_even_when_full((state, _) => state.clear_damage(id))

  Log.line("job {id} can be read again, so it isn't damaged")
}
