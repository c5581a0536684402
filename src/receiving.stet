// Receives jobs from an LPD client. A job's last file is acknowledged only once the whole job is on
// disk, since the client then deletes its own copy.
import addr
import error
import tasks
import server/listener
import server/rules
import server/saved_state
import server/slots
import ./assembly { Assembly, Submission }
import ./control { FileName }
import ./queues { Queue }
import ./requests { Subcommand }
import ./state { database, State }
import ./transfer { BadEndOfFile, length_of, read_file, read_to_end }

const max_control_size = 64 << 10
const max_line_size = 512

// A job is held in memory until all of it has arrived, so only a few at once may be large.
pub const max_small_job_size = 1 << 20
const large_jobs_at_once = 4
const time_for_large_job = 10m

pub const accepted: [u8; 1] = [0]
pub const refused: [u8; 1] = [1]

type Malformed = bad_subcommand | control_file_too_large
data Busy {}
data NoRoomForUncounted { why: state.NoRoom }

// After a refusal, the connection ends, since the client may send the file anyway.
pub fn receive_jobs(edit connection: listener.Connection, queue: Queue, sender: addr.Addr) {
  // Every job is saved for this connection's queue and sender.
  claim before save(_, its_queue, its_sender) { its_queue == queue and its_sender == sender }

  var arrived = Assembly()
  receive_until_end(edit connection, edit arrived, queue, sender) catch e {
    reason: LogLine = match e {
      listener.EndReason(end) => {
        if not arrived.is_empty() {
          Log.line("dropped an unfinished job for {queue.name}: {end}")
        }

        fail end
      }
      Malformed(why) => "{why}"
      BadEndOfFile(_) => "bad_end_of_file"
      Busy(_) => "too many large jobs are arriving"
      control.Malformed(why) => "{why}"
      assembly.Refusal(why) => "{why}"
      state.NoRoom(why) => "{why}"
      NoRoomForUncounted(lack) => "{lack.why}, as a file of unknown size needs room for 64 MiB"
      error.Error(why) => "{why}"
    }

    Log.line("refused a job for {queue.name}: {reason}")
    connection.send(refused)
  }
}

fn receive_until_end(
  edit connection: listener.Connection,
  edit arrived: Assembly,
  queue: Queue,
  sender: addr.Addr,
) {
  loop {
    subcommand = ack_and_read_next(edit connection, arrived)
    if makes_job_large(subcommand, arrived) {
      receive_large_job(edit connection, edit arrived, subcommand, queue, sender)
    } else {
      follow(edit connection, edit arrived, subcommand, queue, sender)
    }
  }
}

// ## Large jobs

fn makes_job_large(subcommand: Subcommand, arrived: Assembly) -> Bool {
  :data_file(size, _) = subcommand else return false
  match length_of(size) {
    :counted(count) => count + arrived.size() > max_small_job_size
    :uncounted(_) => true
  }
}

// Receives the rest of a job, from the subcommand that made it large. A turn and its time limit
// last for just one call, so the job is finished here, and not by the connection's own loop.
fn receive_large_job(
  edit connection: listener.Connection,
  edit arrived: Assembly,
  first: Subcommand,
  queue: Queue,
  sender: addr.Addr,
) {
  // A file that's going to be refused for its size doesn't wait for a turn.
  claim before take_turn(_) {
    if first is :data_file(size, name) and 0 < size < 1_000_000_000_000 {
      assembly.would_fit(old arrived.files, name, size)
    }
  }

  // This spares a file the wait if it has no room now. The room may also go during the wait, so
  // `follow` checks again.
  if first is :data_file(size, name) { check_room_for_file(arrived, name, size, sender) }

  take_turn(() => {
    follow(edit connection, edit arrived, first, queue, sender)
    if brought_empty_file(first, arrived) { return }
    while not arrived.is_empty() {
      next = ack_and_read_next(edit connection, arrived)
      follow(edit connection, edit arrived, next, queue, sender)
    }
  })
}

fn take_turn<E>(receive: fn() fails E) fails E | Busy {
  slots.run_when_free("large jobs", () => large_jobs_at_once, 1m, max_per_tenant: 2, () => {
    tasks.limit_waits(time_for_large_job, receive)
  }) else fail Busy {}
}

// A file of unknown size that turns out to be empty hasn't made its job large after all.
fn brought_empty_file(subcommand: Subcommand, arrived: Assembly) -> Bool {
  subcommand is :data_file(_, name) and arrived.files.get(name)?.size == 0
}

// ## Subcommands

// Fails if a data file that's announced with this size is to be refused at its line.
fn check_room_for_file(arrived: Assembly, name: FileName, size: u64, sender: addr.Addr) {
  match length_of(size) {
    :counted(count) => if count > arrived.room_for(name) { fail assembly.Refusal.too_large }
    :uncounted(_) => check_room_for_uncounted(sender)
  }
}

// Once a file of unknown size has ended, its client is no longer there to be refused.
fn check_room_for_uncounted(sender: addr.Addr) fails NoRoomForUncounted {
  claim any saved_state.Database<State>.state(_) returned spool {
    succeeds == spool.has_room_for(sender, 64 << 20)
  }

  database.state().check_room_for(sender, assembly.max_job_size) catch why {
    fail NoRoomForUncounted { why }
  }
}

fn ack_and_read_next(edit connection: listener.Connection, arrived: Assembly) -> Subcommand {
  connection.send(accepted)
  connection.flush()

  // A shutdown waits for a job that has begun, and not for a client that's between jobs.
  if arrived.is_empty() { connection.mark_idle() }
  requests.parse_subcommand(connection.read_line(max_line_size)) else fail Malformed.bad_subcommand
}

// Carries out a subcommand, and saves the job if that makes it whole.
fn follow(
  edit connection: listener.Connection,
  edit arrived: Assembly,
  subcommand: Subcommand,
  queue: Queue,
  sender: addr.Addr,
) {
  // **Rule 3.** This only returns once a whole job is on disk, and says nothing to the client about
  // it meanwhile.
  claim if succeeds {
    Assembly.take_job called and after Assembly.take_job(_) returned some(_) { save returned _ }
  }

  claim before listener.Connection.send(_, _) { not Assembly.take_job called }

  // A client is told to go ahead with exactly the data files that would fit, or that it hasn't
  // counted if there's room for the largest job.
  claim if subcommand is :data_file(size, name) {
    (listener.Connection.send called)
      == if size == 0 or size >= 1_000_000_000_000 {
        check_room_for_uncounted(sender) returned _
      } else {
        assembly.would_fit(old arrived.files, name, size)
      }
  }

  // **Rule 7.** A file is read to its size if it has one, and only size 0 can be an empty file's.
  claim before read_file(_, wanted) {
    if subcommand is :data_file(size, _) { 0 < size < 1_000_000_000_000 and wanted == size }
  }

  claim before read_to_end(_, _, may_be_empty) {
    subcommand is :data_file(size, _)
      and if may_be_empty { size == 0 } else { size >= 1_000_000_000_000 }
  }

  // **Rule 15.** A file that only the client's close will end is begun only if the largest job
  // would be taken.
  claim before read_to_end(_, _, _) {
    any saved_state.Database<State>.state(_) returned spool { spool.has_room_for(sender, 64 << 20) }
  }

  // A data file is kept as it was read, under the name that the client gave it.
  claim before Assembly.add_file(_, name, contents) {
    subcommand is :data_file(_, given)
      and name == given
      and ((any read_file(_, _) returned bytes { bytes == contents[..] })
        or (any read_to_end(_, _, _) returned bytes { bytes == contents[..] }))
  }

  // What's saved is the job that was just put together.
  claim before save(job, _, _) {
    last Assembly.take_job returned some(taken) and identical(taken, job)
  }

  match subcommand {
    :abort => arrived = Assembly()
    :control_file(size, name) => {
      if size > max_control_size { fail Malformed.control_file_too_large }
      connection.send(accepted)
      arrived.add_control(control.parse(name, read_file(edit connection, Int(size))))
    }
    :data_file(size, name) => {
      check_room_for_file(arrived, name, size, sender)
      connection.send(accepted)
      contents = match length_of(size) {
        :counted(count) => read_file(edit connection, count)
        :uncounted(may_be_empty) =>
          read_to_end(edit connection, arrived.room_for(name), may_be_empty)
      }

      arrived.add_file(name, Frozen.of(contents))
    }
  }

  save(arrived.take_job() else return, queue, sender)
}

fn save(job: Submission, queue: Queue, sender: addr.Addr) {
  claim if succeeds { saved_state.Database.change returned _ }

  id = database.change(rules.no_caller(), (state, _) => {
    claim if succeeds { State.accept(queue: queue, sender: sender) returned _ }

    state.accept(job, queue, sender)
  })

  Log.line("accepted job {id} for {queue.name}")
}
