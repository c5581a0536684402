// Receives jobs from an LPD client. A job's last file is acknowledged only once the whole job is on
// disk, since the client then deletes its own copy.
import addr
import error
import tasks
import server/listener
import server/rules
import server/saved_state
import server/slots
import ./assembly { Assembly, Submission }
import ./control
import ./queues { Queue }
import ./requests { Subcommand }
import ./state { database, State }

const max_control_size = 64 << 10
const max_line_size = 512
const silence_after_empty_file = 2s

// A client that doesn't count its bytes announces size 0, or at least this.
const min_uncounted_size = 1_000_000_000_000

// A job is held in memory until all of it has arrived, so only a few at once may be large.
pub const max_small_job_size = 1 << 20
const large_jobs_at_once = 4
const time_for_large_job = 10m

pub const accepted: [u8; 1] = [0]
pub const refused: [u8; 1] = [1]

type Malformed = bad_subcommand | control_file_too_large | bad_end_of_file
data Busy {}
data NoRoomForUncounted { why: state.NoRoom }

// After a refusal, the connection ends, since the client may send the file anyway.
pub fn receive_jobs(edit connection: listener.Connection, queue: Queue, sender: addr.Addr) {
  // Every job is saved for this connection's queue and sender.
  claim before save(_, its_queue, its_sender) { its_queue == queue and its_sender == sender }

  var arrived = Assembly()
  receive_until_end(edit connection, edit arrived, queue, sender) catch e {
    reason: LogLine = match e {
      listener.EndReason(end) => {
        if not arrived.is_empty() {
          Log.line("dropped an unfinished job for {queue.name}: {end}")
        }

        fail end
      }
      Malformed(why) => "{why}"
      Busy(_) => "too many large jobs are arriving"
      control.Malformed(why) => "{why}"
      assembly.Refusal(why) => "{why}"
      state.NoRoom(why) => "{why}"
      NoRoomForUncounted(lack) => "{lack.why}, as a file of unknown size needs room for 64 MiB"
      error.Error(why) => "{why}"
    }

    Log.line("refused a job for {queue.name}: {reason}")
    connection.send(refused)
  }
}

fn receive_until_end(
  edit connection: listener.Connection,
  edit arrived: Assembly,
  queue: Queue,
  sender: addr.Addr,
) {
  loop {
    subcommand = ack_and_read_next(edit connection, arrived)
    if not makes_job_large(subcommand, arrived) {
      follow(edit connection, edit arrived, subcommand, queue, sender)
      continue
    }

    // A file that's going to be refused doesn't wait for a turn.
    if subcommand is :data_file(size, _) and not is_counted(size) {
      check_room_for_uncounted(sender)
    }

    // A large job waits for a slot, and keeps it for as long as its files are in memory.
    slots.run_when_free("large jobs", () => large_jobs_at_once, 1m, max_per_tenant: 2, () => {
      tasks.limit_waits(time_for_large_job, () => {
        follow(edit connection, edit arrived, subcommand, queue, sender)

        // A file that turns out to be empty doesn't make its job large.
        if subcommand is :data_file(_, name) and arrived.files.get(name)?.size == 0 { return }
        while not arrived.is_empty() {
          next = ack_and_read_next(edit connection, arrived)
          follow(edit connection, edit arrived, next, queue, sender)
        }
      })
    }) else fail Busy {}
  }
}

fn makes_job_large(subcommand: Subcommand, arrived: Assembly) -> Bool {
  // A file that's going to be refused for its size doesn't wait for a turn.
  claim if result and subcommand is :data_file(size, name) and 0 < size < 1_000_000_000_000 {
    assembly.would_fit(arrived.files, name, size)
  }

  :data_file(size, name) = subcommand else return false
  if not is_counted(size) { return true }
  Int(size) <= arrived.room_for(name) and Int(size) + arrived.size() > max_small_job_size
}

fn is_counted(size: u64) -> Bool { 0 < size < min_uncounted_size }

// Once a file of unknown size has ended, its client is no longer there to be refused.
fn check_room_for_uncounted(sender: addr.Addr) fails NoRoomForUncounted {
  claim any saved_state.Database<State>.state(_) returned spool {
    succeeds == spool.has_room_for(sender, 64 << 20)
  }

  database.state().check_room_for(sender, assembly.max_job_size) catch why {
    fail NoRoomForUncounted { why }
  }
}

fn ack_and_read_next(edit connection: listener.Connection, arrived: Assembly) -> Subcommand {
  connection.send(accepted)
  connection.flush()

  // A shutdown waits for a job that has begun, and not for a client that's between jobs.
  if arrived.is_empty() { connection.mark_idle() }
  requests.parse_subcommand(connection.read_line(max_line_size)) else fail Malformed.bad_subcommand
}

// Carries out a subcommand, and saves the job if that makes it whole.
fn follow(
  edit connection: listener.Connection,
  edit arrived: Assembly,
  subcommand: Subcommand,
  queue: Queue,
  sender: addr.Addr,
) {
  // **Rule 3.** This only returns once a whole job is on disk, and says nothing to the client about
  // it meanwhile.
  claim if succeeds {
    Assembly.take_job called and after Assembly.take_job(_) returned some(_) { save returned _ }
  }

  claim before listener.Connection.send(_, _) { not Assembly.take_job called }

  // A client is told to go ahead with exactly the data files that would fit, or that it hasn't
  // counted if there's room for the largest job.
  claim if subcommand is :data_file(size, name) {
    (listener.Connection.send called)
      == if size == 0 or size >= 1_000_000_000_000 {
        check_room_for_uncounted(sender) returned _
      } else {
        assembly.would_fit(old arrived.files, name, size)
      }
  }

  // **Rule 7.** A file is read to its size if it has one, and only size 0 can be an empty file's.
  claim before read_file(_, wanted) {
    if subcommand is :data_file(size, _) { 0 < size < 1_000_000_000_000 and wanted == size }
  }

  claim before read_to_end(_, _, may_be_empty) {
    subcommand is :data_file(size, _)
      and if may_be_empty { size == 0 } else { size >= 1_000_000_000_000 }
  }

  // **Rule 15.** A file that only the client's close will end is begun only if the largest job
  // would be taken.
  claim before read_to_end(_, _, _) {
    any saved_state.Database<State>.state(_) returned spool { spool.has_room_for(sender, 64 << 20) }
  }

  // A data file is kept as it was read, under the name that the client gave it.
  claim before Assembly.add_file(_, name, contents) {
    subcommand is :data_file(_, given)
      and name == given
      and ((any read_file(_, _) returned bytes { bytes == contents[..] })
        or (any read_to_end(_, _, _) returned bytes { bytes == contents[..] }))
  }

  // What's saved is the job that was just put together.
  claim before save(job, _, _) {
    last Assembly.take_job returned some(taken) and identical(taken, job)
  }

  match subcommand {
    :abort => arrived = Assembly()
    :control_file(size, name) => {
      if size > max_control_size { fail Malformed.control_file_too_large }
      connection.send(accepted)
      arrived.add_control(control.parse(name, read_file(edit connection, Int(size))))
    }
    :data_file(size, name) => {
      room = arrived.room_for(name)
      if is_counted(size) and i128(size) > room { fail assembly.Refusal.too_large }
      if not is_counted(size) { check_room_for_uncounted(sender) }
      connection.send(accepted)
      contents = if is_counted(size) {
        read_file(edit connection, Int(size))
      } else {
        read_to_end(edit connection, room, may_be_empty: size == 0)
      }

      arrived.add_file(name, Frozen.of(contents))
    }
  }

  save(arrived.take_job() else return, queue, sender)
}

fn save(job: Submission, queue: Queue, sender: addr.Addr) {
  claim if succeeds { saved_state.Database.change returned _ }

  id = database.change(rules.no_caller(), (state, _) => {
    claim if succeeds { State.accept(queue: queue, sender: sender) returned _ }

    state.accept(job, queue, sender)
  })

  Log.line("accepted job {id} for {queue.name}")
}

// A client that couldn't read all of its file sends something other than 0 after it.
fn read_file(edit connection: listener.Connection, size: Size) -> List<u8> {
  // The file is exactly the next `size` bytes from the client, however they were split up.
  claim if succeeds {
    result.size == size and connection.consumed == old connection.consumed + result + [0]
  }

  contents = connection.read_exact(size)
  if connection.read_exact(1) != [0] { fail Malformed.bad_end_of_file }
  contents
}

// Reads a file whose size isn't known. If it may be empty, a lone 0 is the mark at its end.
fn read_to_end(
  edit connection: listener.Connection,
  max_size: Int,
  may_be_empty: Bool,
) -> List<u8> {
  // **Rules 1 and 7.** Only the client's close ends the file, and it keeps every byte. After a
  // reset, a silence or a shutdown, the rest of it is missing. The one exception is an empty file's
  // lone 0.
  claim if succeeds {
    (connection.consumed == old connection.consumed + result
        and listener.Connection.read_some failed :closed)
      or (may_be_empty
        and result.size == 0
        and connection.consumed == old connection.consumed + [0]
        and last sends_no_more returned true)
  }

  // A lone 0 is kept as data only if the client was seen to send more.
  claim if succeeds and may_be_empty and result == [0] { sends_no_more returned false }

  var contents = List<u8>()
  loop {
    more = connection.read_some(64 << 10) catch :closed { return contents }
    is_first_zero = contents.is_empty() and more == [0]
    if may_be_empty and is_first_zero and sends_no_more(edit connection) { return [] }
    if more.size > max_size - contents.size { fail assembly.Refusal.too_large }
    contents.extend(more)
  }
}

// Whether the client closes the connection or stays silent, as it does after an empty file.
fn sends_no_more(edit connection: listener.Connection) -> Bool {
  claim connection.consumed == old connection.consumed
  claim if succeeds {
    result
      == (listener.Connection.wait_for_input_or(timeout: 2s) returned :timed_out
        or listener.Connection.wait_for_input_or failed :closed)
  }

  outcome = connection.wait_for_input_or(
    tasks.Notify(),
    silence_after_empty_file,
    () => false,
  ) catch :closed {
    return true
  }

  // The end of a large job's time looks like silence, but may cut it short.
  if tasks.is_canceled() { fail listener.EndReason.idle }
  outcome is :timed_out
}
