// Handles one connection from a printer's agent. README.md describes the protocol.
import error
import tasks
import server/auth_throttle
import server/config
import server/listener
import ./assembly { max_job_size }
import ./collections { Attempt }
import ./damage
import ./jobs { JobId }
import ./languages { Language, Spoken }
import ./names
import ./queues { Name }
import ./requests { cut_word }
import ./sending { send_job }
import ./state { change_even_when_full, Collection, NotHeld, Report, State }

const max_line_size = 1_024

// A connection holds a job's files in memory while it sends them, but only a printer gets that far.
pub const options: listener.Options = listener.Options {
  idle_timeout: 15m,
  request_read_timeout: 30s,
  shutdown_timeout: 4s,
  files_per_connection: 0,
  limits: tasks.Limits { cpu: :per_slice(10s), memory: 6 * max_job_size },
}

type Command = speaks(List<Language>) | next(papers: List<Name>) | report(JobId, Report)

fn parse_command(line: [u8]) -> Command? {
  (verb, operands) = cut_word(line)
  if verb == "REJECT" { return parse_rejection(operands) }

  words = (try line.utf8()).words().list()
  match words {
    ["SPEAKS", _, ..] => {
      var stated = List<Language>()
      for word in words[1..] { stated.push_unique(try Language.from_name(word)) }
      :speaks(stated)
    }
    ["NEXT", _, ..] => {
      var papers = List<Name>()
      for word in words[1..] { papers.push(try Name.of(word)) }
      :next(papers)
    }
    ["DONE", id] => :report(try id.parse_digits(10), :done)
    ["BUSY", id] => :report(try id.parse_digits(10), :busy)
    ["RETURN", id] => :report(try id.parse_digits(10), :give_back)
    else => none
  }
}

// The reason is read as a name is, so it needn't be UTF-8.
fn parse_rejection(operands: [u8]) -> Command? {
  (id, rest) = cut_word(operands)
  reason = names.shown_name(rest)
  if reason.is_empty() { return none }
  :report(try id.parse_digits(10), :reject(reason))
}

// A reason is cut in any case, so a rejection isn't lost for having a long one.
fn read_command(edit connection: listener.Connection) -> List<u8> {
  connection.read_line(max_line_size) catch :too_long {
    start = copy connection.buffered().first_items(max_line_size).trim_partial_char()
    if cut_word(start).0 != "REJECT" { fail listener.EndReason.too_long }
    connection.skip_line()
    start
  }
}

pub fn handle_connection(edit connection: listener.Connection, tokens: config.Tokens) {
  // Only a printer that has signed in is served, in its own name and as its latest line asks.
  claim before run(_, printer, _, command) {
    sign_in returned some(printer) and last parse_command returned some(command)
  }

  printer = sign_in(edit connection, tokens) else return
  var spoken = Spoken.unstated
  loop {
    connection.mark_idle()
    line = read_command(edit connection)
    command = parse_command(line) else return connection.send("ERR bad_command\n")
    run(edit connection, printer, edit spoken, command) catch e {
      match e {
        NotHeld(reason) => connection.send("ERR {reason.name}\n")
        listener.EndReason(end) => fail end
        error.Error(failure) => {
          Log.line("can't serve the printer {printer}: {failure}")
          return connection.send("ERR down\n")
        }
      }
    }
  }
}

// Returns the printer's name, or none if it was turned away.
fn sign_in(edit connection: listener.Connection, tokens: config.Tokens) -> Text? {
  claim if succeeds and result is some(name) {
    auth_throttle.verify_token_text returned :valid(name)
  }

  connection.mark_idle()
  line = connection.read_line(max_line_size).utf8_lossy()
  refusal = if line.strip_prefix("HELLO ") is some(token) {
    match auth_throttle.verify_token_text(connection.socket, token, tokens) {
      :valid(printer) => {
        connection.send("OK\n")
        return printer
      }
      :invalid => "bad_token"
      :try_later => "try_later"
    }
  } else {
    "bad_command"
  }

  connection.send("ERR {refusal}\n")
  none
}

fn run(edit connection: listener.Connection, printer: Str, edit spoken: Spoken, command: Command) {
  // **Rule 9.** What a printer says it speaks lasts until it says so again, and is what its jobs
  // are chosen and sent by.
  claim spoken == if command is :speaks(stated) { Spoken.only(stated) } else { old spoken }
  claim before answer_next(_, name, papers, its_spoken) {
    name == printer and command == :next(papers) and its_spoken == old spoken
  }

  claim before answer_report(_, name, id, report) {
    name == printer and command == :report(id, report)
  }

  // A NEXT is carried out once, and nothing fails after it.
  claim answer_next.calls.size <= 1
  claim if answer_next returned _ { succeeds }

  match command {
    :speaks(stated) => {
      spoken = :only(stated)
      connection.send("OK\n")
    }
    :next(papers) => answer_next(edit connection, printer, papers, spoken)
    :report(id, report) => answer_report(edit connection, printer, id, report)
  }
}

fn answer_next(edit connection: listener.Connection, printer: Str, papers: [Name], spoken: Spoken) {
  // **Rule 9.** A job is chosen for this printer, and that's the job that it's sent.
  claim before State.offer(_, name, its_papers, its_spoken, _, _) {
    name == printer and its_papers == papers and its_spoken == spoken
  }

  claim before send_job(_, collection, its_spoken) {
    collection.printer == printer
      and its_spoken == spoken
      and State.offer(collection: collection.id) returned some(collection.job)
  }

  // **Rule 12.** A job that isn't sent to its end is given up, and one that is sent is not.
  claim before State.offer(_, _, _, _, _, id) {
    any Attempt.new(name) returned made { name == printer and made.id == id }
  }

  claim after Attempt.new returned made {
    after send_job failed { collections.give_up(printer, made.id) called }
  }

  claim Attempt.new.calls.size <= 1
  claim if send_job returned _ { succeeds }
  claim if succeeds { collections.give_up never called }

  // **Rule 5.** A collection is finished exactly when its job has been sent.
  claim (Attempt.finish called) == (send_job returned _)

  attempt = Attempt(printer)
  offered = change_even_when_full((state, tx) => {
    // A hold runs from the time of the change.
    claim before State.offer(_, _, _, _, now, _) { now == old tx.now }

    state.offer(printer, papers, spoken, tx.now, attempt.id)
  }) catch e {
    if e.had_no_effect() { attempt.cancel() }
    fail e
  }

  job = offered else {
    attempt.cancel()
    return connection.send("NONE\n")
  }

  send_job(edit connection, Collection { printer, id: attempt.id, job }, spoken)
  attempt.finish()
}

fn answer_report(edit connection: listener.Connection, printer: Str, id: JobId, report: Report) {
  claim before State.report(_, name, its_id, its_report, _) {
    name == printer and its_id == id and its_report == report
  }

  damage.contain(id, () => change_even_when_full((state, tx) => {
    claim before State.report(_, _, _, _, now) { now == old tx.now }

    state.report(printer, id, report, tx.now)
    if report is :done { tx.log_after_commit("job {id} was printed by {printer}") }
  }))

  connection.send("OK\n")
}
