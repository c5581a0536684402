// The stored data, and every way to change it.
import server/saved_state
import server/store
import ./jobs { Job, JobId }

pub type State { pub readonly jobs: store.Table<JobId, Job> = store.Table() }

pub State is store.Tables

pub const database = saved_state.Database<State>.new()

pub State is saved_state.Stored {
  fn rules(_before: State, _after: State, edit _tx: saved_state.Tx) {}
}
