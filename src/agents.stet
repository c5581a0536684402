// Handles one connection from a printer's agent. README.md describes the protocol.
import error
import tasks
import server/auth_throttle
import server/config
import server/listener
import server/store
import ./assembly { Files, max_job_size }
import ./collections { Collection }
import ./damage
import ./feed { Part }
import ./jobs { Job, JobId }
import ./languages { Language, Spoken }
import ./names
import ./printout
import ./queues { Name }
import ./requests { cut_word }
import ./state { change_even_when_full, CollectionId, database, NotHeld, Report, State }

const max_line_size = 1_024

// A connection holds a job's files in memory while it sends them, but only a printer gets that far.
pub const options: listener.Options = listener.Options {
  idle_timeout: 15m,
  request_read_timeout: 30s,
  shutdown_timeout: 4s,
  files_per_connection: 0,
  limits: tasks.Limits { cpu: :per_slice(10s), memory: 6 * max_job_size },
}

type Command = speaks(List<Language>) | next(papers: List<Name>) | report(JobId, Report)

fn parse_command(line: [u8]) -> Command? {
  (verb, operands) = cut_word(line)
  if verb == "REJECT" { return parse_rejection(operands) }

  words = (try line.utf8()).words().list()
  match words {
    ["SPEAKS", _, ..] => {
      var stated = List<Language>()
      for word in words[1..] { stated.push_unique(try Language.from_name(word)) }
      :speaks(stated)
    }
    ["NEXT", _, ..] => {
      var papers = List<Name>()
      for word in words[1..] { papers.push(try Name.of(word)) }
      :next(papers)
    }
    ["DONE", id] => :report(try id.parse_digits(10), :done)
    ["BUSY", id] => :report(try id.parse_digits(10), :busy)
    ["RETURN", id] => :report(try id.parse_digits(10), :give_back)
    else => none
  }
}

// The reason is read as a name is, so it needn't be UTF-8.
fn parse_rejection(operands: [u8]) -> Command? {
  (id, rest) = cut_word(operands)
  reason = names.shown_name(rest)
  if reason.is_empty() { return none }
  :report(try id.parse_digits(10), :reject(reason))
}

// A reason is cut in any case, so a rejection isn't lost for having a long one.
fn read_command(edit connection: listener.Connection) -> List<u8> {
  connection.read_line(max_line_size) catch :too_long {
    start = copy connection.buffered().first_items(max_line_size).trim_partial_char()
    if cut_word(start).0 != "REJECT" { fail listener.EndReason.too_long }
    connection.skip_line()
    start
  }
}

pub fn handle_connection(edit connection: listener.Connection, tokens: config.Tokens) {
  // Only a printer that has signed in is served, in its own name and as its latest line asks.
  claim before run(_, printer, _, command) {
    sign_in returned some(printer) and last parse_command returned some(command)
  }

  printer = sign_in(edit connection, tokens) else return
  var spoken = Spoken.unstated
  loop {
    connection.mark_idle()
    line = read_command(edit connection)
    command = parse_command(line) else return connection.send("ERR bad_command\n")
    run(edit connection, printer, edit spoken, command) catch e {
      match e {
        NotHeld(reason) => connection.send("ERR {reason.name}\n")
        listener.EndReason(end) => fail end
        error.Error(failure) => {
          Log.line("can't serve the printer {printer}: {failure}")
          return connection.send("ERR down\n")
        }
      }
    }
  }
}

// Returns the printer's name, or none if it was turned away.
fn sign_in(edit connection: listener.Connection, tokens: config.Tokens) -> Text? {
  claim if succeeds and result is some(name) {
    auth_throttle.verify_token_text returned :valid(name)
  }

  connection.mark_idle()
  line = connection.read_line(max_line_size).utf8_lossy()
  refusal = if line.strip_prefix("HELLO ") is some(token) {
    match auth_throttle.verify_token_text(connection.socket, token, tokens) {
      :valid(printer) => {
        connection.send("OK\n")
        return printer
      }
      :invalid => "bad_token"
      :try_later => "try_later"
    }
  } else {
    "bad_command"
  }

  connection.send("ERR {refusal}\n")
  none
}

fn run(edit connection: listener.Connection, printer: Str, edit spoken: Spoken, command: Command) {
  // **Rule 9.** What a printer says it speaks lasts until it says so again, and is what its jobs
  // are chosen and sent by.
  claim spoken == if command is :speaks(stated) { Spoken.only(stated) } else { old spoken }
  claim before State.offer(_, name, papers, its_spoken, _, _) {
    name == printer and command == :next(papers) and its_spoken == old spoken
  }

  claim before State.report(_, name, id, report, _) {
    name == printer and command == :report(id, report)
  }

  claim before send_job(_, name, collection, its_spoken, id) {
    name == printer
      and its_spoken == old spoken
      and State.offer(collection: collection) returned some(id)
  }

  // **Rule 12.** A job that isn't sent to its end is given up, and one that is sent is not.
  claim before State.offer(_, _, _, _, _, id) {
    any Collection.new(name) returned made { name == printer and made.id == id }
  }

  claim after Collection.new returned made {
    after send_job failed { collections.give_up(printer, made.id) called }
  }

  claim Collection.new.calls.size <= 1
  claim if send_job returned _ { succeeds }
  claim if succeeds { collections.give_up never called }

  // **Rule 5.** A collection is finished exactly when its job has been sent.
  claim (Collection.finish called) == (send_job returned _)

  match command {
    :speaks(stated) => {
      spoken = :only(stated)
      connection.send("OK\n")
    }
    :next(papers) => {
      // This comes first, since a change that fails or is stopped may still have picked a job.
      collection = Collection(printer)
      offered = change_even_when_full((state, tx) => {
        // A hold runs from the time of the change.
        claim before State.offer(_, _, _, _, now, _) { now == old tx.now }

        state.offer(printer, papers, spoken, tx.now, collection.id)
      }) catch e {
        if e.had_no_effect() { collection.cancel() }
        fail e
      }

      id = offered else {
        collection.cancel()
        return connection.send("NONE\n")
      }

      send_job(edit connection, printer, collection.id, spoken, id)
      collection.finish()
    }
    :report(id, report) => {
      damage.contain(id, () => change_even_when_full((state, tx) => {
        claim before State.report(_, _, _, _, now) { now == old tx.now }

        state.report(printer, id, report, tx.now)
        if report is :done { tx.log_after_commit("job {id} was printed by {printer}") }
      }))

      connection.send("OK\n")
    }
  }
}

// This fails with NotHeld if the job is removed, or the printer gives it up, on the way.
fn send_job(
  edit connection: listener.Connection,
  printer: Str,
  collection: CollectionId,
  spoken: Spoken,
  id: JobId,
) {
  // The job is printed once, and to its end unless this fails.
  claim printout.print.calls.size <= 1
  claim if succeeds { printout.print returned _ }

  // **Rule 9.**
  claim before printout.print(_, _, its_spoken, _) { its_spoken == spoken }

  // **Rule 12.** END has gone into the network, and not just into a buffer.
  claim if succeeds {
    last listener.Connection.send(_, bytes) returned _ and bytes == "END\n"
  }

  claim if succeeds {
    after listener.Connection.send returned _ { listener.Connection.flush returned _ }
  }

  // **Rule 13.** END follows the last part, and is checked for this same NEXT.
  claim if succeeds { send_end returned _ }
  claim before send_end(_, name, its_collection, its_id) {
    printout.print returned _ and name == printer and its_collection == collection and its_id == id
  }

  // No other job's files are read for it.
  claim before State.files(_, its_id) { its_id == id }

  job = database.state().jobs.get(id) else fail NotHeld.gone
  connection.reserve_memory(job.size())
  found = store.read_state(database.state(), state => state.files(id)) catch e {
    damage.note(id, e)
    fail e
  }

  files = found else fail NotHeld.gone

  connection.send("JOB {id} {job.paper.name}\n")
  _ = printout.print(job, files, spoken, Clock.now(), fed => {
    claim if succeeds {
      send_part.calls.size == 1 and send_part(part: fed.part) returned _
    }

    // **Rule 5.** Each part waits for a new check that the job is still this collection's.
    claim before send_part(_, _) { collections.check(printer, collection, id) returned _ }

    collections.check(printer, collection, id)
    send_part(edit connection, fed.part)
    _ = tasks.yield_now()
  })

  send_end(edit connection, printer, collection, id)
}

// `send` holds bytes back if the agent's next line has already arrived, so this flushes twice.
fn send_end(
  edit connection: listener.Connection,
  printer: Str,
  collection: CollectionId,
  id: JobId,
) {
  // **Rules 5 and 13.** The check comes after all that can wait: the parts going into the network,
  // and then the printer's time being saved.
  claim before collections.leave_time_to_print(_, _, _) { listener.Connection.flush returned _ }
  claim before listener.Connection.send(_, _) {
    collections.leave_time_to_print(printer, collection, id) returned _
      and after collections.leave_time_to_print returned _ {
        collections.check(printer, collection, id) returned _
      }
  }

  connection.flush()
  collections.leave_time_to_print(printer, collection, id)
  collections.check(printer, collection, id)
  connection.send("END\n")
  connection.flush()
}

spec fn is_sheet_sent(sheet: [u8]) -> Bool {
  listener.Connection.send.calls.size == 1
    and any listener.Connection.send(_, bytes) returned _ { bytes == "PAGE {sheet.size}\n" + sheet }
}

fn send_part(edit connection: listener.Connection, part: Part) {
  // A part is sent once, as its line in the protocol and then exactly its bytes.
  claim if succeeds {
    match part {
      :cover(text) => is_sheet_sent(text.bytes)
      :page(heading, body) =>
        is_sheet_sent(heading + body.rows.flat_map(row => row.printed + ['\n']))
      :file(language, bytes) => listener.Connection.send.calls.size == 2
        and (any listener.Connection.send(_, line) returned _ {
          line == "FILE {language.name} {bytes.size}\n"
        })
        and (last listener.Connection.send(_, sent) returned _ and sent == bytes)
    }
  }

  match part {
    :cover(text) => send_sheet(edit connection, text)
    :page(heading, body) => send_sheet(edit connection, concat([heading, body.bytes()]))
    :file(language, bytes) => {
      connection.send("FILE {language.name} {bytes.size}\n")
      connection.send(bytes)
    }
  }
}

fn send_sheet(edit connection: listener.Connection, bytes: [u8]) {
  connection.send(concat(["PAGE {bytes.size}\n", bytes]))
}
