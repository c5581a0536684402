// Reads the list of jobs in a listing or a removal request.
import ./jobs { belongs_to, Job, JobId, Selector }
import ./legacy_text
import ./requests
import ./state { State }
import ./names { max_name_size, shown_name, User }

// Whether the whole list is the name of this job's owner, and isn't just numbers.
spec fn spells(list: [u8], job: Job) -> Bool {
  belongs_to(job, User(list))
    and legacy_text.decode(list.trim()).size <= 131
    and any byte in list { not byte.is_digit() and not byte.is_space() }
}

// **Rule 8.** A list that's the name of someone with a job in the queue selects just that owner.
pub spec fn honors_names(spool: State, queue: Str, list: [u8], selectors: [Selector]) -> Bool {
  every id: JobId {
    if spool.jobs.row(id) is some(job) and job.queue == queue and spells(list, job) {
      selectors.size == 1 and selectors[0] is :owner(name) and name == User(list)
    }
  }
}

// LPD doesn't allow for a name with spaces, so only the queue's jobs can show that a list is one.
pub fn read_list(spool: State, queue: Str, list: [u8]) -> List<Selector> {
  claim honors_names(spool, queue, list, result)

  // A single number is a job's, whoever has jobs.
  claim if list.size > 0 and list[0] == ' ' and list[1..].to_u64() is some(number) {
    result == [:number(number)]
  }

  // Any other list is read word by word.
  claim result == requests.parse_selectors(list)
    or (result == [:owner(User(list))] and not is_numbers(list) and any id: JobId {
      spool.jobs.row(id) is some(job) and job.queue == queue and belongs_to(job, User(list))
    })

  if not is_numbers(list) and not loses_a_word(list) {
    name = User(list)
    for row in spool.jobs.all() {
      job = row.value()
      if job.queue == queue and job.is_owned_by(name) {
        prove spool.jobs.row(row.key()) is some(saved)
          and saved.queue == queue
          and belongs_to(saved, User(list))
        return [:owner(name)]
      }
    }
  }

  requests.parse_selectors(list)
}

pub fn is_numbers(list: [u8]) -> Bool { list.all(byte => byte.is_digit() or byte.is_space()) }

// A long name is cut short. If that would drop all of a list's last word, it's more than one name.
fn loses_a_word(list: [u8]) -> Bool {
  words = list.trim()
  last_space = words.find_last_where(byte => byte.is_space()) else return false
  legacy_text.decode(words).size > max_name_size
    and shown_name(words[..last_space]) == shown_name(list)
}
