// Reads the list of jobs in a listing or a removal request.
import ./jobs { JobId, Selector }
import ./legacy_text
import ./state { State }

// Whether the whole list is this name, and isn't just numbers.
spec fn spells(list: [u8], name: Str) -> Bool {
  legacy_text.decode(list.trim()) == name
    and name.size <= 131
    and any byte in list { not byte.is_digit() and not byte.is_space() }
}

// **Rule 8.** A list that's the name of someone with a job in the queue selects just that owner.
pub spec fn honors_names(spool: State, queue: Str, list: [u8], selectors: [Selector]) -> Bool {
  every id: JobId {
    if spool.jobs.row(id) is some(job) and job.queue == queue and spells(list, job.control.owner) {
      selectors.size == 1 and selectors[0] is :owner(name) and name == job.control.owner
    }
  }
}
