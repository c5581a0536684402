// Removes a job at a user's request, and deletes one that's removed or confirmed.
part of state

pub type Removal = removed | denied | gone

pub spec fn is_entitled(remover: Remover, job: Job) -> Bool {
  (belongs_to(job, remover.name) and remover.address == job.sender)
    or (remover.name.exact == "root" and remover.address == job.sender)
    or (remover.name.exact == "root" and remover.address.scope() is :loopback)
}

pub fn State.remove(edit self, id: JobId, remover: Remover) -> Removal {
  // **Rule 6.** A job is removed exactly when its owner or root asks from where it was sent, or
  // root asks from this machine.
  claim match old @jobs.row(id) {
    some(job) => result == if is_entitled(remover, job) { :removed } else { :denied }
    none => result is :gone
  }

  // Giving the owner's name is no use from anywhere else, not even from this machine.
  claim if old @jobs.row(id) is some(job)
      and remover.address != job.sender
      and remover.name.exact != "root" {
    @jobs.row(id) is not none
  }

  claim if result is :removed { @jobs.row(id) is none } else { identical(self, old self) }
  claim @differs_only_in(old self, id)

  job = @jobs.get(id) else return :gone
  if not remover.may_remove(job) { return :denied }
  @delete(id, :removed(remover))
  :removed
}

fn State.delete(edit self, id: JobId, take exit: Exit) {
  claim @jobs.row(id) is none and @differs_only_in(old self, id)

  @exits.clear()
  @exits.put(id, exit)
  @jobs.remove(id)
  @holds.remove(id)
  @old_needs.remove(id)
  @damaged.remove(id)
  _ = @rejections.remove_range(:under(id))
  _ = @chunks.remove_range(:under(id))
}
