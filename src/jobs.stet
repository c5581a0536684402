// A job in the spool.
import addr
import ./control { Control, FileName }
import ./languages { Language }
import ./queues { Name, Paper }
import ./users { Owner, User }

// The spool's own number for a job. These go up in the order that jobs are accepted.
pub type JobId = Int

// A job never changes once it's accepted.
pub data Job {
  queue: Name,
  paper: Paper,
  sender: addr.Addr,
  control: Control,
  file_sizes: Map<FileName, Size>,
  // What a printer has to speak, or none if the job is from before the spool knew languages.
  needs: List<Language>? = none,
}

pub fn Job.size(self) -> Int { @file_sizes.values().sum() }

// What a user knows the job by.
pub fn Job.label(self) -> Text { "{@control.number.zero_pad(3)}{@control.host}" }

pub fn Job.owner(self) -> Owner {
  if @control.exact_owner is some(name) { :exactly(name) } else { :shown_as(@control.owner) }
}

// **Rule 6.** A job is a user's only if their names have the same characters, where that's known.
pub spec fn belongs_to(job: Job, user: User) -> Bool {
  match job.control.exact_owner {
    some(name) => name == user.exact
    none => job.control.owner == user.shown
  }
}

// How a listing or a removal request picks jobs. `number` is the client's, and not a JobId.
pub type Selector = number(u64) | owner(User)

pub fn Job.is_selected_by(self, selectors: [Selector]) -> Bool {
  owner = @owner()
  selectors.any(selector => match selector {
    :number(number) => i128(number) == @control.number
    :owner(user) => user.matches(owner)
  })
}

// Who is asking to remove a job. The name is whatever the client says, and the address isn't.
pub data Remover { name: User, address: addr.Addr }

pub fn Remover.may_remove(self, job: Job) -> Bool {
  is_root = @name.is_root()
  if is_root and @address.scope() is :loopback { return true }
  @address == job.sender and (is_root or @name.matches(job.owner()))
}
