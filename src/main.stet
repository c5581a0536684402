// spool --listen HOST:PORT --agents HOST:PORT --queue NAME=PAPER … [--data DIR]
//
// PRINTERS lists each printer's name and token, as in hall:TOKEN,attic:TOKEN.
import cli
import net
import system
import tasks
import server/config
import server/listener
import server/saved_state
import server/saved_state_disk
import ./agents
import ./collections
import ./damage
import ./lpd
import ./old_job_languages
import ./queues { Queue }
import ./removal
import ./sending
import ./state { database, State }

// Whatever is added later, only a printer's agent is given a job's files, or takes or confirms a
// job.
claim never uses State.files except [sending.send_job]
claim never uses State.read_file except [State.files, State.first_chunks]
claim never uses State.first_chunks except [State.recognize]
claim never uses State.offer except [agents.answer_next]
claim never uses State.report except [agents.answer_report]
claim never uses State.free except [collections.free_job]
claim never uses State.renew except [collections.leave_time_to_print]
claim never uses State.note_end_sent except [collections.record]
claim never uses State.mark_damaged except [damage.note]
claim never uses State.drop_expired_hold except [damage.note]
claim never uses State.clear_damage except [damage.check_again]
claim never uses State.remove except [removal.remove_jobs]
claim never uses State.delete except [State.report, State.remove]
claim never uses sending.send_job except [agents.answer_next]
claim never uses agents.answer_next except [agents.run]
claim never uses agents.answer_report except [agents.run]
claim never uses agents.run except [agents.handle_connection]

// A print spool. Clients send jobs by LPD, and printer agents collect them.
data Options {
  listen: net.Address,  // where LPD clients connect, usually at port 515
  agents: net.Address,  // where printer agents connect
  queue: List<Queue>,   // a queue and its paper, as in lp=a4 or tags=labels:40x12
  data: cli.File?,      // the folder that holds the jobs (data by default)
}
  where not queue.is_empty(), "give at least one --queue",
    queues.have_different_names(queue), "two queues have the same name"

Options is cli.Cli { queue as "--queue NAME=PAPER" }

fn serve_clients(address: net.Address, offered: [Queue]) {
  has_listened = listener.serve(
    address.host,
    address.port,
    lpd.options,
    port => Console.line("listening for LPD on {address.line_with_port(port)}"),
    connection => lpd.handle_connection(edit connection, offered),
    (_, _) => {},
  )
  if not has_listened { tasks.quit(1) }
}

fn serve_agents(address: net.Address, tokens: config.Tokens) {
  has_listened = listener.serve(
    address.host,
    address.port,
    agents.options,
    port => Console.line("listening for agents on {address.line_with_port(port)}"),
    connection => agents.handle_connection(edit connection, tokens),
    (_, _) => {},
    background: () => {
      _ = tasks.all(
        old_job_languages.retry_until_recognized, collections.record_endings, damage.keep_checking,
      )
    },
  )
  if not has_listened { tasks.quit(1) }
}

// The exit code is 2 for a bad setting, 3 if the data is in use, 4 if it's damaged, and 1 for any
// other failure.
fn main() {
  system.private_file_modes()  // so that this machine's other users can't read the jobs
  options = cli.read<Options>("spool")
  tokens = config.tokens_from_env("PRINTERS")
  data: Path = options.data?.path() else "data"
  with saved_state.Store = saved_state_disk.open_in(database, data, state.options) {
    database.upkeep().run(() => {
      old_job_languages.recognize_all()
      _ = tasks.all(
        () => serve_clients(options.listen, options.queue),
        () => serve_agents(options.agents, tokens),
      )
    })
  }
}
