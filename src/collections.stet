// A collection runs from a printer's NEXT until the spool has sent END.
import clock { random_id }
import server/rules
import ./state { CollectionId, database }

// One that's dropped before it's finished has failed, even if a panic or a limit dropped it.
pub unique type Collection { printer: Text, pub readonly id: CollectionId }
  cleanup free_job(printer, id)

pub fn Collection.new(printer: Str) -> Collection {
  Collection { printer, id: random_id(Int.max_value()) }
}

pub fn Collection.finish(take self) { @cancel_cleanup() }

fn free_job(printer: Str, collection: CollectionId) {
  database.change(rules.no_caller(), (state, tx) => {
    tx.allow_when_full()
    if state.free(printer, collection) is some(id) {
      tx.log_after_commit("job {id} is free again, since {printer} didn't finish collecting it")
    }
  }) catch e {
    Log.line("can't free the job that {printer} didn't finish collecting: {e}")
  }
}
