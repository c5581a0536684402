// Carries out a request to remove jobs.
import addr
import server/listener
import server/rules
import ./control { label, max_label_size }
import ./jobs { JobId, Remover, Selector }
import ./requests
import ./state { database, State }

// Who is asking, and for which jobs.
data Order { remover: Remover, selectors: List<Selector> }

// The operands are a user's name and then a list. LPD doesn't allow for a name with spaces, but
// clients send them. So the name is the first word, unless more of the words spell an owner's name.
fn read_order(spool: State, queue: Str, address: addr.Addr, operands: [u8]) -> Order {
  end = owner_end(owners_at(spool, queue, address), operands)
    else requests.cut_word(operands).0.size
  (name, list) = (label(operands[..end]), operands[end..])

  // `lprm -` gives the user's own name as the list.
  is_own_name = label(list) == name and name.to_u64() is none
  selectors: List<Selector> = if is_own_name {
    [:owner(name)]
  } else {
    requests.parse_selectors(list)
  }

  Order { remover: Remover { name, address }, selectors }
}

fn owners_at(spool: State, queue: Str, address: addr.Addr) -> Set<Text> {
  var owners = Set<Text>()
  for row in spool.jobs.all() {
    job = row.value()
    if job.queue == queue and job.sender == address { owners.add(job.control.owner) }
  }

  owners
}

// Where the longest of these names that the operands begin with ends. A number at the very end is
// always a job's, and never part of the name.
fn owner_end(owners: Set<Text>, operands: [u8]) -> Size? {
  for end in reverse 1..min(operands.size, max_label_size) + 1 {
    can_end = if operands.get(end) is some(next) {
      next.is_space()
    } else {
      not ends_in_number(operands)
    }

    if can_end and owners.has(label(operands[..end])) { return end }
  }

  none
}

fn ends_in_number(operands: [u8]) -> Bool { operands.words().last()?.to_u64() is not none }

// With no selectors, the request is for the job that's being printed. If several are, it's for the
// oldest that this user may remove.
fn requested(
  spool: State,
  queue: Str,
  remover: Remover,
  selectors: [Selector],
  now: Moment,
) -> List<JobId> {
  var ids = List<JobId>()
  for row in spool.jobs.all() {
    (id, job) = (row.key(), row.value())
    if job.queue != queue { continue }
    if job.is_selected_by(selectors) { ids.push(id) }

    is_active = spool.active_printer(id, now) is not none
    if selectors.is_empty() and is_active and remover.may_remove(job) { return [id] }
  }

  ids
}

// Each job is a change of its own, since a change holds the files that it removes in memory.
pub fn remove_jobs(
  edit connection: listener.Connection,
  queue: Str,
  address: addr.Addr,
  operands: [u8],
) {
  Order { remover, selectors } = read_order(database.state(), queue, address, operands)
  ids = requested(database.state(), queue, remover, selectors, Clock.now())
  if ids.is_empty() { connection.send("no matching jobs\n") }
  for id in ids {
    job = database.state().jobs.get(id) else continue
    outcome = database.change(rules.no_caller(), (state, tx) => {
      tx.allow_when_full()
      result = state.remove(id, remover)
      if result is :removed { tx.log_after_commit("job {id} was removed") }
      result
    }) catch e {
      Log.line("can't remove job {id}: {e}")
      return connection.send("job {job.label()}: it may not have been removed, so try again\n")
    }

    verdict = match outcome {
      :removed => "removed"
      :denied => "permission denied"
      :gone => "already gone"
    }

    connection.send("job {job.label()}: {verdict}\n")
  }
}
