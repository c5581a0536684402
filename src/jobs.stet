// A job in the spool.
import addr
import ./control { Control, FileName }
import ./languages { Language }
import ./names { User }
import ./queues { Name, Paper }

// The spool's own number for a job. These go up in the order that jobs are accepted.
pub type JobId = Int

// A job never changes once it's accepted.
pub data Job {
  queue: Name,
  paper: Paper,
  sender: addr.Addr,
  control: Control,
  file_sizes: Map<FileName, Size>,
  // What a printer has to speak, or none if the job is from before the spool knew languages.
  needs: List<Language>? = none,
}

pub fn Job.size(self) -> Int { @file_sizes.values().sum() }

// What a user knows the job by.
pub fn Job.number_and_host(self) -> Text { "{@control.number.zero_pad(3)}{@control.host}" }

// The spool used to keep only how an owner's name is shown, so that's all there is to go by for a
// job from then.
pub fn Job.is_owned_by(self, user: User) -> Bool {
  if @control.exact_owner is some(name) { name == user.exact } else { @control.owner == user.shown }
}

// The owners of some jobs, for looking up many users without going through the jobs each time.
pub type Owners { exact: Set<Text> = Set(), only_shown: Set<Text> = Set() }

pub fn Owners.new() -> Owners { Owners {} }

pub fn Owners.add(edit self, job: Job) {
  claim every user: User {
    @has(user) == ((old self).has(user) or belongs_to(job, user))
  }

  match job.control.exact_owner {
    some(name) => @exact.add(name)
    none => @only_shown.add(job.control.owner)
  }
}

pub fn Owners.has(self, user: User) -> Bool {
  @exact.has(user.exact) or @only_shown.has(user.shown)
}

// **Rule 6.** A job is a user's only if their names have the same characters, where that's known.
pub spec fn belongs_to(job: Job, user: User) -> Bool {
  match job.control.exact_owner {
    some(name) => name == user.exact
    none => job.control.owner == user.shown
  }
}

// How a listing or a removal request picks jobs. `number` is the client's, and not a JobId.
pub type Selector = number(u64) | owner(User)

pub fn Job.is_selected_by(self, selectors: [Selector]) -> Bool {
  selectors.any(selector => match selector {
    :number(number) => i128(number) == @control.number
    :owner(user) => @is_owned_by(user)
  })
}

// Who is asking to remove a job. The name is whatever the client says, and the address isn't.
pub data Remover { name: User, address: addr.Addr }

pub fn Remover.may_remove(self, job: Job) -> Bool {
  is_root = @name.is_root()
  if is_root and @address.scope() is :loopback { return true }
  @address == job.sender and (is_root or job.is_owned_by(@name))
}
