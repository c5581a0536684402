// A collection runs from a printer's NEXT until the spool has sent END.
import clock { random_id }
import tasks
import server/rules
import ./state { CollectionId, State, database }

const time_between_tries = 1s

// One that's dropped before it's finished has failed, even if a panic or a limit dropped it.
pub unique type Collection { printer: Text, pub readonly id: CollectionId }
  cleanup give_up(printer, id)

pub fn Collection.new(printer: Str) -> Collection {
  Collection { printer, id: random_id(Int.max_value()) }
}

// Call this once END has been sent, or if no job was picked.
pub fn Collection.finish(take self) { @cancel_cleanup() }

fn give_up(printer: Str, collection: CollectionId) {
  // **Rule 12.** The job is freed now, or it's left to be tried again.
  claim free_job(printer, collection) returned _ or Retries.add(printer, collection) called

  free_job(printer, collection) catch e {
    Log.line("can't yet free any job that {printer} was collecting: {e}")
    Retries.add(printer, collection)
  }
}

fn free_job(printer: Str, collection: CollectionId) {
  claim if succeeds { State.free(_, printer, collection) returned _ }

  database.change(rules.no_caller(), (state, tx) => {
    tx.allow_when_full()
    if state.free(printer, collection) is some(id) {
      tx.log_after_commit("job {id} is free again, since {printer} didn't finish collecting it")
    }
  })
}

// ## Trying again
// While the disk is failing, the store can't free a job. Its connection doesn't wait for that.

shared port Retries = Backlog { add, next }
default Retries = Backlog {}

const added = tasks.Notify.new()

type Backlog { failed: Deque<(Text, CollectionId)> = Deque() }

fn Backlog.add(edit self, printer: Str, collection: CollectionId) {
  @failed.push_back((printer, collection))
  added.wake_all()
}

fn Backlog.next(edit self) -> (Text, CollectionId)? { @failed.pop_front() }

pub fn keep_trying() {
  while added.wait_for_item(() => Retries.next()) is :ok((printer, collection)) {
    free_job(printer, collection) catch _ {
      Retries.add(printer, collection)
      _ = tasks.sleep(time_between_tries)
    }
  }
}
