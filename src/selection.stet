// Reads the operands of a listing or a removal request, which say which jobs it's for. A removal's
// begin with who is asking.
import addr
import ./jobs { belongs_to, Job, JobId, Owners, Remover, Selector }
import ./legacy_text
import ./names { max_name_size, shown_name, User }
import ./requests
import ./state { State }

// ## Which jobs

// Whether the whole list is the name of this job's owner, and isn't just numbers.
spec fn spells(list: [u8], job: Job) -> Bool {
  belongs_to(job, User(list))
    and legacy_text.decode(list.trim()).size <= 131
    and any byte in list { not byte.is_digit() and not byte.is_space() }
}

// **Rule 8.** A list that's the name of someone with a job in the queue selects just that owner.
spec fn honors_names(spool: State, queue: Str, list: [u8], selectors: [Selector]) -> Bool {
  every id: JobId {
    if spool.jobs.row(id) is some(job) and job.queue == queue and spells(list, job) {
      selectors.size == 1 and selectors[0] is :owner(name) and name == User(list)
    }
  }
}

// LPD doesn't allow for a name with spaces, so only the queue's jobs can show that a list is one.
pub fn read_list(spool: State, queue: Str, list: [u8]) -> List<Selector> {
  claim honors_names(spool, queue, list, result)

  // A single number is a job's, whoever has jobs.
  claim if list.size > 0 and list[0] == ' ' and list[1..].to_u64() is some(number) {
    result == [:number(number)]
  }

  // Any other list is read word by word.
  claim result == read_words(list)
    or (result == [:owner(User(list))] and not is_numbers(list) and any id: JobId {
      spool.jobs.row(id) is some(job) and job.queue == queue and belongs_to(job, User(list))
    })

  if not is_numbers(list) and not loses_a_word(list) {
    name = User(list)
    for row in spool.jobs.all() {
      job = row.value()
      if job.queue == queue and job.is_owned_by(name) {
        prove spool.jobs.row(row.key()) is some(saved)
          and saved.queue == queue
          and belongs_to(saved, User(list))
        return [:owner(name)]
      }
    }
  }

  read_words(list)
}

fn read_words(list: [u8]) -> List<Selector> {
  claim if list.size > 0 and list[0] == ' ' and list[1..].to_u64() is some(number) {
    result == [:number(number)]
  }

  prove if list.size > 0 and list[0] == ' ' and list[1..].to_u64() is not none {
    list.word_list() == [list[1..]]
  }

  list.words().map(word => if word.to_u64() is some(number) {
    Selector.number(number)
  } else {
    Selector.owner(User(word))
  })
}

fn is_numbers(list: [u8]) -> Bool { list.all(byte => byte.is_digit() or byte.is_space()) }

// A long name is cut short. If that would drop all of a list's last word, it's more than one name.
fn loses_a_word(list: [u8]) -> Bool {
  words = list.trim()
  last_space = words.find_last_where(byte => byte.is_space()) else return false
  legacy_text.decode(words).size > max_name_size
    and shown_name(words[..last_space]) == shown_name(list)
}

// ## Who is asking

// Who is asking, and for which jobs.
pub data Order { remover: Remover, selectors: List<Selector> }

// Whether the operands are this user's name, and then just job numbers or the name again. Only
// root has a use for any other list.
spec fn could_be_from(name: User, operands: [u8]) -> Bool {
  any end in 0..=operands.size {
    User(operands[..end]) == name
      and (User(operands[end..]) == name
        or every byte in operands[end..] { byte.is_digit() or byte.is_space() })
  }
}

// The operands are a user's name and then a list.
pub fn read_order(spool: State, queue: Str, address: addr.Addr, operands: [u8]) -> Order {
  claim result.remover.address == address

  // **Rule 6.** Whatever is in the spool, a request isn't taken for that of a user who accounts for
  // only some of its words.
  claim result.remover.name.exact == "root" or could_be_from(result.remover.name, operands)

  // **Rule 8.** If what follows the user's name is an owner's name, it picks nobody else's job.
  claim any end in 0..=operands.size {
    User(operands[..end]) == result.remover.name
      and honors_names(spool, queue, operands[end..], result.selectors)
  }

  // One word and then a number, as in "root 2", is that user asking for that number.
  claim every end in 1..operands.size {
    if requests.is_word(operands[..end])
        and operands[end] == ' '
        and operands[end + 1..].to_u64() is some(number) {
      result.remover.name == User(operands[..end]) and result.selectors == [:number(number)]
    }
  }

  // A job's owner, followed by a number, is understood as that owner asking for that number.
  claim every id: JobId {
    every end in 1..min(operands.size, 132) {
      if spool.jobs.row(id) is some(job)
          and job.queue == queue
          and job.sender == address
          and belongs_to(job, User(operands[..end]))
          and operands[end] == ' '
          and operands[end + 1..].to_u64() is some(number) {
        belongs_to(job, result.remover.name) and result.selectors == [:number(number)]
      }
    }
  }

  end = name_end(owners_at(spool, queue, address), operands)
  (name, list) = (User(operands[..end]), operands[end..])

  // `lprm -` gives the user's own name as the list.
  is_own_name = User(list) == name and not is_numbers(list)
  selectors: List<Selector> = if is_own_name {
    [:owner(name)]
  } else {
    read_list(spool, queue, list)
  }

  Order { remover: Remover { name, address }, selectors }
}

// LPD doesn't allow for a name with spaces, but clients send them. So the name is the first word,
// unless more of the words spell an owner's name. If the list that this leaves is no use to that
// user, the request is from someone with a longer name.
fn name_end(owners: Owners, operands: [u8]) -> Size {
  claim result <= operands.size and is_list_for(User(operands[..result]), operands[result..])

  // The name runs up to a single number, if it's one word or an owner's.
  claim every end in 1..operands.size {
    if operands[end] == ' '
        and operands[end + 1..].to_u64() is not none
        and (requests.is_word(operands[..end])
          or (end < 132 and owners.has(User(operands[..end])))) {
      result == end and is_numbers(operands[end..])
    }
  }

  end = owner_end(owners, operands) else requests.cut_word(operands).0.size
  if is_list_for(User(operands[..end]), operands[end..]) { end } else { numbers_start(operands) }
}

fn is_list_for(name: User, list: [u8]) -> Bool {
  name.is_root() or is_numbers(list) or User(list) == name
}

// Where the last word that isn't a number ends.
fn numbers_start(operands: [u8]) -> Size {
  claim result <= operands.size and is_numbers(operands[result..])

  last = operands.find_last_where(byte => not byte.is_digit() and not byte.is_space()) else return 0
  last + (operands[last..].find_where(byte => byte.is_space()) else operands.size - last)
}

fn owners_at(spool: State, queue: Str, address: addr.Addr) -> Owners {
  claim every id: JobId {
    if spool.jobs.row(id) is some(job) and job.queue == queue and job.sender == address {
      every user: User {
        if belongs_to(job, user) { result.has(user) }
      }
    }
  }

  var owners = Owners()
  for row in spool.jobs.all() {
    job = row.value()
    if job.queue == queue and job.sender == address { owners.add(job) }
  }

  owners
}

// Where the longest of these names that the operands begin with ends. A number at the very end is
// always a job's, and never part of the name.
fn owner_end(owners: Owners, operands: [u8]) -> Size? {
  claim every end in 1..min(operands.size, 132) {
    if owners.has(User(operands[..end]))
        and operands[end] == ' '
        and operands[end + 1..].to_u64() is not none {
      result == some(end)
    }
  }

  // No name ends inside a word, or takes in the number at the end.
  claim every end in 1..operands.size {
    if result is some(found)
        and requests.is_word(operands[..end])
        and operands[end] == ' '
        and operands[end + 1..].to_u64() is not none {
      found == end
    }
  }

  for end in reverse 1..min(operands.size, max_name_size) + 1 {
    can_end = if operands.get(end) is some(next) {
      next.is_space()
    } else {
      not ends_in_number(operands)
    }

    if can_end and owners.has(User(operands[..end])) { return end }
  }

  none
}

fn ends_in_number(operands: [u8]) -> Bool {
  claim every end in 0..operands.size {
    if operands[end] == ' ' and operands[end + 1..].to_u64() is not none { result }
  }

  start = operands.find_last_where(byte => byte.is_space()) else -1
  operands[start + 1..].to_u64() is not none
}
