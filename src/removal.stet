// Carries out a request to remove jobs.
import addr
import server/rules
import server/saved_state
import ./damage
import ./jobs { belongs_to, Job, JobId, Owners, Remover, Selector }
import ./legacy_text
import ./requests
import ./selection { is_numbers }
import ./state { database, Removal, State }
import ./names { max_name_size, User }

// Who is asking, and for which jobs.
data Order { remover: Remover, selectors: List<Selector> }

// Whether the operands are this user's name, and then just job numbers or the name again. Only
// root has a use for any other list.
spec fn could_be_from(name: User, operands: [u8]) -> Bool {
  any end in 0..=operands.size {
    User(operands[..end]) == name
      and (User(operands[end..]) == name
        or every byte in operands[end..] { byte.is_digit() or byte.is_space() })
  }
}

// The operands are a user's name and then a list.
fn read_order(spool: State, queue: Str, address: addr.Addr, operands: [u8]) -> Order {
  claim result.remover.address == address

  // **Rule 6.** Whatever is in the spool, a request isn't taken for that of a user who accounts for
  // only some of its words.
  claim result.remover.name.exact == "root" or could_be_from(result.remover.name, operands)

  // **Rule 8.** If what follows the user's name is an owner's name, it picks nobody else's job.
  claim any end in 0..=operands.size {
    User(operands[..end]) == result.remover.name
      and selection.honors_names(spool, queue, operands[end..], result.selectors)
  }

  // One word and then a number, as in "root 2", is that user asking for that number.
  claim every end in 1..operands.size {
    if requests.is_word(operands[..end])
        and operands[end] == ' '
        and operands[end + 1..].to_u64() is some(number) {
      result.remover.name == User(operands[..end]) and result.selectors == [:number(number)]
    }
  }

  // A job's owner, followed by a number, is understood as that owner asking for that number.
  claim every id: JobId {
    every end in 1..min(operands.size, 132) {
      if spool.jobs.row(id) is some(job)
          and job.queue == queue
          and job.sender == address
          and belongs_to(job, User(operands[..end]))
          and operands[end] == ' '
          and operands[end + 1..].to_u64() is some(number) {
        belongs_to(job, result.remover.name) and result.selectors == [:number(number)]
      }
    }
  }

  end = name_end(owners_at(spool, queue, address), operands)
  (name, list) = (User(operands[..end]), operands[end..])

  // `lprm -` gives the user's own name as the list.
  is_own_name = User(list) == name and not is_numbers(list)
  selectors: List<Selector> = if is_own_name {
    [:owner(name)]
  } else {
    selection.read_list(spool, queue, list)
  }

  Order { remover: Remover { name, address }, selectors }
}

// LPD doesn't allow for a name with spaces, but clients send them. So the name is the first word,
// unless more of the words spell an owner's name. If the list that this leaves is no use to that
// user, the request is from someone with a longer name.
fn name_end(owners: Owners, operands: [u8]) -> Size {
  claim result <= operands.size and is_list_for(User(operands[..result]), operands[result..])

  // The name runs up to a single number, if it's one word or an owner's.
  claim every end in 1..operands.size {
    if operands[end] == ' '
        and operands[end + 1..].to_u64() is not none
        and (requests.is_word(operands[..end])
          or (end < 132 and owners.has(User(operands[..end])))) {
      result == end and is_numbers(operands[end..])
    }
  }

  end = owner_end(owners, operands) else requests.cut_word(operands).0.size
  if is_list_for(User(operands[..end]), operands[end..]) { end } else { numbers_start(operands) }
}

fn is_list_for(name: User, list: [u8]) -> Bool {
  name.is_root() or is_numbers(list) or User(list) == name
}

// Where the last word that isn't a number ends.
fn numbers_start(operands: [u8]) -> Size {
  claim result <= operands.size and is_numbers(operands[result..])

  last = operands.find_last_where(byte => not byte.is_digit() and not byte.is_space()) else return 0
  last + (operands[last..].find_where(byte => byte.is_space()) else operands.size - last)
}

fn owners_at(spool: State, queue: Str, address: addr.Addr) -> Owners {
  claim every id: JobId {
    if spool.jobs.row(id) is some(job) and job.queue == queue and job.sender == address {
      every user: User {
        if belongs_to(job, user) { result.has(user) }
      }
    }
  }

  var owners = Owners()
  for row in spool.jobs.all() {
    job = row.value()
    if job.queue == queue and job.sender == address { owners.add(job) }
  }

  owners
}

// Where the longest of these names that the operands begin with ends. A number at the very end is
// always a job's, and never part of the name.
fn owner_end(owners: Owners, operands: [u8]) -> Size? {
  claim every end in 1..min(operands.size, 132) {
    if owners.has(User(operands[..end]))
        and operands[end] == ' '
        and operands[end + 1..].to_u64() is not none {
      result == some(end)
    }
  }

  for end in reverse 1..min(operands.size, max_name_size) + 1 {
    can_end = if operands.get(end) is some(next) {
      next.is_space()
    } else {
      not ends_in_number(operands)
    }

    if can_end and owners.has(User(operands[..end])) { return end }
  }

  none
}

fn ends_in_number(operands: [u8]) -> Bool {
  claim every end in 0..operands.size {
    if operands[end] == ' ' and operands[end + 1..].to_u64() is not none { result }
  }

  start = operands.find_last_where(byte => byte.is_space()) else -1
  operands[start + 1..].to_u64() is not none
}

spec fn is_named(job: Job, selectors: [Selector]) -> Bool {
  any selector in selectors {
    match selector {
      :number(number) => number == job.control.number
      :owner(name) => belongs_to(job, name)
    }
  }
}

// Whether a request with no list could be for this job.
spec fn is_candidate(spool: State, id: JobId, queue: Str, remover: Remover, now: Moment) -> Bool {
  spool.jobs.row(id) is some(job)
    and job.queue == queue
    and spool.active_printer(id, now) is not none
    and state.is_entitled(remover, job)
}

// With no selectors, the request is for the job that's being printed. If several are, it's for the
// oldest that this user may remove.
fn requested(
  spool: State,
  queue: Str,
  remover: Remover,
  selectors: [Selector],
  now: Moment,
) -> List<JobId> {
  // A list picks exactly the jobs in this queue that it names.
  claim every id: JobId {
    if selectors.size > 0 {
      result.has(id)
        == (spool.jobs.row(id) is some(job) and job.queue == queue and is_named(job, selectors))
    }
  }

  // With no list, it's at most one job, which a printer has and the user may remove.
  claim if selectors.size == 0 {
    result.size <= 1 and every id in result { is_candidate(spool, id, queue, remover, now) }
  }

  // No such job is passed over, for a newer one or for none at all.
  claim every id: JobId {
    if selectors.size == 0 and is_candidate(spool, id, queue, remover, now) {
      result.size == 1 and result[0] <= id
    }
  }

  var ids = List<JobId>()
  for row in spool.jobs.all() {
    (id, job) = (row.key(), row.value())
    if job.queue != queue { continue }
    if job.is_selected_by(selectors) { ids.push(id) }

    is_active = spool.active_printer(id, now) is not none
    if selectors.is_empty() and is_active and remover.may_remove(job) { return [id] }
  }

  ids
}

spec fn picks_as_owner(spool: State, id: JobId, queue: Str, order: Order, now: Moment) -> Bool {
  spool.jobs.row(id) is some(job)
    and belongs_to(job, order.remover.name)
    and order.remover.address == job.sender
    and requested(spool, queue, order.remover, order.selectors, now).has(id)
}

// **Rule 6, from the request line.** "\5QUEUE OWNER NUMBER", from the address that sent the job,
// picks that job in its owner's name, which is all that `State.remove` asks.
pub proof fn owner_is_understood(
  spool: State,
  id: JobId,
  queue: [u8],
  owner: [u8],
  digits: [u8],
  now: Moment,
) {
  require queue.size + digits.size <= 4_096 and requests.is_word(queue)
  require 1 <= owner.size <= 131 and not owner[0].is_space()

  spec line = [5] + queue + [' '] + owner + [' '] + digits
  claim if spool.jobs.row(id) is some(job)
      and legacy_text.decode(queue) == job.queue
      and belongs_to(job, User(owner))
      and digits.to_u64() is some(number)
      and number == job.control.number {
    requests.parse_request(line) is some(request)
      and request.action is :remove(operands)
      and picks_as_owner(
        spool,
        id,
        request.queue,
        read_order(spool, request.queue, job.sender, operands),
        now,
      )
  }

  operands = owner + [' '] + digits
  prove line[1..queue.size + 1] == queue and line[queue.size + 2..] == operands
  prove operands[..owner.size] == owner and operands[owner.size + 1..] == digits
}

// Returns the reply. It's only sent afterward, since the client needn't stay to read it.
pub fn remove_jobs(queue: Str, address: addr.Addr, operands: [u8]) -> Text {
  // Only the jobs that the request picked are removed, and in the name of whoever made it.
  claim before read_order(_, its_queue, its_address, its_operands) {
    its_queue == queue and its_address == address and its_operands == operands
  }

  claim before State.remove(_, id, remover) {
    remover.address == address
      and (any read_order(_, _, _, _) returned order {
        order.remover == remover and requested(queue: queue, selectors: order.selectors) called
      })
      and any requested(_, _, _, _, _) returned ids { ids.has(id) }
  }

  // Each of them is tried, whatever becomes of the others.
  claim after requested(_, _, _, _, _) returned ids {
    every picked in ids { try_to_remove(id: picked) returned _ }
  }

  Order { remover, selectors } = read_order(database.state(), queue, address, operands)
  ids = requested(database.state(), queue, remover, selectors, Clock.now())
  known_as =
    ids.map(id => database.state().jobs.get(id)?.number_and_host() else panic("it was just picked"))
  if ids.is_empty() { return "no matching jobs\n" }

  var reply = ""
  for position, id in ids {
    invariant every picked in ids[..position] { try_to_remove(id: picked) returned _ }

    reply.add("job {known_as[position]}: {try_to_remove(id, remover)}\n")
  }

  reply
}

// Returns what to tell the user.
fn try_to_remove(id: JobId, remover: Remover) -> Text {
  // The removal is tried unless its task is stopped, and "removed" is said only if it was.
  claim remove_job(id, remover) called or damage.failure_for called
  claim if result == "removed" { remove_job(id, remover) returned :removed }

  outcome = damage.contain(id, () => remove_job(id, remover)) catch e {
    Log.line("can't remove job {id}: {e}")
    if e.cause is :damaged { return "damaged, not removed" }
    return "it may not have been removed, so try again"
  }

  match outcome {
    :removed => "removed"
    :denied => "permission denied"
    :gone => "already gone"
  }
}

// Each job is a change of its own, since a change holds the files that it removes in memory.
fn remove_job(id: JobId, remover: Remover) -> Removal {
  claim if succeeds { saved_state.Database.change returned _ }

  database.change(rules.no_caller(), (state, tx) => {
    claim State.remove(id: id, remover: remover) returned _

    tx.allow_when_full()
    outcome = state.remove(id, remover)
    if outcome is :removed { tx.log_after_commit("job {id} was removed") }
    outcome
  })
}
