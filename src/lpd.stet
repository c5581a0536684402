// Handles one connection from an LPD client.
import tasks
import server/listener
import ./assembly { max_job_size }
import ./listing
import ./queues { Queue }
import ./receiving
import ./removal
import ./requests { Request }
import ./selection
import ./state { database }

const max_line_size = 4_096

pub const options: listener.Options = listener.Options {
  request_read_timeout: 10m,
  shutdown_timeout: 4s,
  files_per_connection: 0,
  memory_per_connection: 2 * receiving.max_small_job_size,
  max_per_address: 32,
  limits: tasks.Limits { cpu: :per_slice(10s), memory: 6 * max_job_size },
}

pub fn handle_connection(edit connection: listener.Connection, offered: [Queue]) {
  // A request is carried out for the queue that it names, and for the address that it came from.
  claim before removal.remove_jobs(name, address, operands) {
    listener.Connection.address returned some(address)
      and any requests.parse_request(_) returned some(request) {
        request.queue == name and request.action is :remove(given) and given == operands
      }
  }

  claim before receiving.receive_jobs(_, queue, address) {
    listener.Connection.address returned some(address)
      and offered.has(queue)
      and any requests.parse_request(_) returned some(request) { request.queue == queue.name }
  }

  sender = connection.address() else return
  connection.mark_idle()
  line = connection.read_line(max_line_size)
  Request { queue: name, action } = requests.parse_request(line) else return
  match action {
    :print_waiting => {}  // Printers call in for their work, so there's nothing to start.
    :receive => {
      queue = queues.find(offered, name) else return connection.send(receiving.refused)
      receiving.receive_jobs(edit connection, queue, sender)
    }
    :list(detail, operands) => {
      if not is_known(offered, name) { return connection.send("{name}: unknown queue\n") }
      listing.list(
        database.state(),
        name,
        selection.read_list(database.state(), name, operands),
        detail,
        Clock.now(),
        text => connection.send(text),
      )
    }
    :remove(operands) => {
      if not is_known(offered, name) { return connection.send("{name}: unknown queue\n") }
      connection.send(removal.remove_jobs(name, sender, operands))
    }
  }
}

// A queue that's no longer set up takes no new jobs, but its old ones can still be reached.
fn is_known(offered: [Queue], name: Str) -> Bool {
  queues.find(offered, name) is not none or database.state().has_jobs_in(name)
}
