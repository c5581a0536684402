// A collection runs from a printer's NEXT until the spool has sent END.
import clock { random_id }
import tasks
import ./state { change_even_when_full, Collection, CollectionId, database, State }

const time_between_tries = 1s

// A NEXT that's being answered. It's made before a job is picked, since a change that fails or is
// stopped may still have picked one. One that's dropped before it's finished has failed, even if a
// panic or a limit dropped it.
pub unique type Attempt { printer: Text, pub readonly id: CollectionId }
  cleanup give_up(printer, id)

pub fn Attempt.new(printer: Str) -> Attempt { Attempt { printer, id: random_id(Int.max_value()) } }

// Call this if no job was picked.
pub fn Attempt.cancel(take self) { @cancel_cleanup() }

// Call this once END has been sent. It doesn't wait, so nothing can stop it halfway.
pub fn Attempt.finish(take self) {
  claim Endings.add(old @printer, old @id, :sent) called

  Endings.add(@printer, @id, :sent)
  @cancel_cleanup()
}

// Fails unless the printer still has the job by this collection.
pub fn check(collection: Collection) {
  claim succeeds == (State.check_collector(_, collection) returned _)

  database.state().check_collector(collection)
}

// Call this before END, so that the printer's time to print is on disk by then.
pub fn leave_time_to_print(collection: Collection) {
  // **Rule 5.**
  claim if succeeds {
    State.is_short_of_time(id: collection.job) returned false
      or State.renew(_, collection, _) returned _
  }

  if not database.state().is_short_of_time(collection.job, Clock.now()) { return }
  change_even_when_full((state, tx) => {
    claim before State.renew(_, _, now) { now == old tx.now }

    state.renew(collection, tx.now)
  })
}

fn give_up(printer: Str, collection: CollectionId) {
  // **Rule 12.** The job is freed now, or it's left to be tried again.
  claim free_job(printer, collection) returned _ or Endings.add(printer, collection, :failed) called

  free_job(printer, collection) catch e {
    Log.line("can't yet free any job that {printer} was collecting: {e}")
    Endings.add(printer, collection, :failed)
  }
}

fn free_job(printer: Str, collection: CollectionId) {
  claim if succeeds { State.free(_, printer, collection) returned _ }

  change_even_when_full((state, tx) => {
    if state.free(printer, collection) is some(id) {
      tx.log_after_commit("job {id} is free again, since {printer} didn't finish collecting it")
    }
  })
}

// ## Endings that the store hasn't been told of
// A job stays its printer's until the store knows that the collection has ended, and it can't be
// told while the disk is failing. The connection doesn't wait for that.

type Outcome = sent | failed
data Ending { printer: Text, collection: CollectionId, outcome: Outcome }

shared port Endings = Backlog { add, next }
default Endings = Backlog {}

const added = tasks.Notify.new()

type Backlog { endings: Deque<Ending> = Deque() }

fn Backlog.add(edit self, printer: Str, collection: CollectionId, outcome: Outcome) {
  @endings.push_back(Ending { printer, collection, outcome })
  added.wake_all()
}

fn Backlog.next(edit self) -> Ending? { @endings.pop_front() }

// Tells the store of each collection that has reached END, and of each failed one whose job
// couldn't be freed at once. One that can't be recorded is tried again.
pub fn record_endings() {
  while added.wait_for_item(() => Endings.next()) is :ok(ending) {
    record(ending) catch _ {
      Endings.add(ending.printer, ending.collection, ending.outcome)
      _ = tasks.sleep(time_between_tries)
    }
  }
}

fn record(ending: Ending) {
  match ending.outcome {
    :failed => free_job(ending.printer, ending.collection)
    :sent =>
      change_even_when_full((state, _) => state.note_end_sent(ending.printer, ending.collection))
  }
}
