// Handles one connection from an LPD client.
import server/listener
import ./queues { Queue }
import ./requests
import ./state { database }

const max_line_size = 4_096

pub const options: listener.Options = listener.Options { shutdown_timeout: 4s }

pub fn handle_connection(edit connection: listener.Connection, offered: [Queue]) {
  connection.mark_idle()
  request = requests.parse_request(connection.read_line(max_line_size)) else return
  match request {
    :print_waiting => {}  // Printers call in for their work, so there's nothing to start.
    :list(queue) => {
      if queues.find(offered, queue) is none { return connection.send("{queue}: unknown queue\n") }
      count = database.state().jobs.all().values().count(job => job.queue == queue)
      connection.send(if count == 0 { "no entries\n" } else { "{count} entries\n" })
    }
  }
}
