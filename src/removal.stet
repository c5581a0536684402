// Carries out a request to remove jobs.
import addr
import server/saved_state
import ./damage
import ./jobs { belongs_to, Job, JobId, Remover, Selector }
import ./legacy_text
import ./names { User }
import ./requests
import ./selection { Order, read_order }
import ./state { change_even_when_full, database, Removal, State }

spec fn is_named(job: Job, selectors: [Selector]) -> Bool {
  any selector in selectors {
    match selector {
      :number(number) => number == job.control.number
      :owner(name) => belongs_to(job, name)
    }
  }
}

// Whether a request with no list could be for this job.
spec fn is_candidate(spool: State, id: JobId, queue: Str, remover: Remover, now: Moment) -> Bool {
  spool.jobs.row(id) is some(job)
    and job.queue == queue
    and spool.active_printer(id, now) is not none
    and state.is_entitled(remover, job)
}

// With no selectors, the request is for the job that's being printed. If several are, it's for the
// oldest that this user may remove.
fn requested(
  spool: State,
  queue: Str,
  remover: Remover,
  selectors: [Selector],
  now: Moment,
) -> List<JobId> {
  // A list picks exactly the jobs in this queue that it names.
  claim every id: JobId {
    if selectors.size > 0 {
      result.has(id)
        == (spool.jobs.row(id) is some(job) and job.queue == queue and is_named(job, selectors))
    }
  }

  // With no list, it's at most one job, which a printer has and the user may remove.
  claim if selectors.size == 0 {
    result.size <= 1 and every id in result { is_candidate(spool, id, queue, remover, now) }
  }

  // No such job is passed over, for a newer one or for none at all.
  claim every id: JobId {
    if selectors.size == 0 and is_candidate(spool, id, queue, remover, now) {
      result.size == 1 and result[0] <= id
    }
  }

  var ids = List<JobId>()
  for row in spool.jobs.all() {
    (id, job) = (row.key(), row.value())
    if job.queue != queue { continue }
    if job.is_selected_by(selectors) { ids.push(id) }

    is_active = spool.active_printer(id, now) is not none
    if selectors.is_empty() and is_active and remover.may_remove(job) { return [id] }
  }

  ids
}

spec fn picks_as_owner(spool: State, id: JobId, queue: Str, order: Order, now: Moment) -> Bool {
  spool.jobs.row(id) is some(job)
    and belongs_to(job, order.remover.name)
    and order.remover.address == job.sender
    and requested(spool, queue, order.remover, order.selectors, now).has(id)
}

// **Rule 6, from the request line.** "\5QUEUE OWNER NUMBER", from the address that sent the job,
// picks that job in its owner's name, which is all that `State.remove` asks.
pub proof fn owner_is_understood(
  spool: State,
  id: JobId,
  queue: [u8],
  owner: [u8],
  digits: [u8],
  now: Moment,
) {
  require queue.size + digits.size <= 4_096 and requests.is_word(queue)
  require 1 <= owner.size <= 131 and not owner[0].is_space()

  spec line = [5] + queue + [' '] + owner + [' '] + digits
  claim if spool.jobs.row(id) is some(job)
      and legacy_text.decode(queue) == job.queue
      and belongs_to(job, User(owner))
      and digits.to_u64() is some(number)
      and number == job.control.number {
    requests.parse_request(line) is some(request)
      and request.action is :remove(operands)
      and picks_as_owner(
        spool,
        id,
        request.queue,
        read_order(spool, request.queue, job.sender, operands),
        now,
      )
  }

  operands = owner + [' '] + digits
  prove line[1..queue.size + 1] == queue and line[queue.size + 2..] == operands
  prove operands[..owner.size] == owner and operands[owner.size + 1..] == digits
}

// Returns the reply. It's only sent afterward, since the client needn't stay to read it.
pub fn remove_jobs(queue: Str, address: addr.Addr, operands: [u8]) -> Text {
  // Only the jobs that the request picked are removed, and in the name of whoever made it.
  claim before read_order(_, its_queue, its_address, its_operands) {
    its_queue == queue and its_address == address and its_operands == operands
  }

  claim before State.remove(_, id, remover) {
    remover.address == address
      and (any read_order(_, _, _, _) returned order {
        order.remover == remover and requested(queue: queue, selectors: order.selectors) called
      })
      and any requested(_, _, _, _, _) returned ids { ids.has(id) }
  }

  // Each of them is tried, whatever becomes of the others.
  claim after requested(_, _, _, _, _) returned ids {
    every picked in ids { try_to_remove(id: picked) returned _ }
  }

  Order { remover, selectors } = read_order(database.state(), queue, address, operands)
  ids = requested(database.state(), queue, remover, selectors, Clock.now())
  known_as =
    ids.map(id => database.state().jobs.get(id)?.number_and_host() else panic("it was just picked"))
  if ids.is_empty() { return "no matching jobs\n" }

  var reply = ""
  for position, id in ids {
    invariant every picked in ids[..position] { try_to_remove(id: picked) returned _ }

    reply.add("job {known_as[position]}: {try_to_remove(id, remover)}\n")
  }

  reply
}

// Returns what to tell the user.
fn try_to_remove(id: JobId, remover: Remover) -> Text {
  // The removal is tried unless its task is stopped, and "removed" is said only if it was.
  claim remove_job(id, remover) called or damage.failure_for called
  claim if result == "removed" { remove_job(id, remover) returned :removed }

  outcome = damage.contain(id, () => remove_job(id, remover)) catch e {
    Log.line("can't remove job {id}: {e}")
    if e.cause is :damaged { return "damaged, not removed" }
    return "it may not have been removed, so try again"
  }

  match outcome {
    :removed => "removed"
    :denied => "permission denied"
    :gone => "already gone"
  }
}

// Each job is a change of its own, since a change holds the files that it removes in memory.
fn remove_job(id: JobId, remover: Remover) -> Removal {
  claim if succeeds { saved_state.Database.change returned _ }

  change_even_when_full((state, tx) => {
    claim State.remove(id: id, remover: remover) returned _

    outcome = state.remove(id, remover)
    if outcome is :removed { tx.log_after_commit("job {id} was removed") }
    outcome
  })
}
