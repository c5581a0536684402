// Plays LPD clients.
import server/scenarios { close, wait, write_bytes }

pub const pdf = "%PDF-1.4\n"

// Sends an LPD request that's a single line, and returns the reply.
pub fn request(code: u8, operands: [u8]) -> Text {
  reply = write_bytes("request", concat([[code], operands, "\n"]), 10s)
  expect reply.is_closed()
  reply.bytes().utf8_lossy()
}

// Returns whether the server acknowledged the bytes.
pub fn is_acked(client: Str, bytes: [u8]) -> Bool { write_bytes(client, bytes, 10s).bytes() == [0] }

pub fn is_refused(client: Str, bytes: [u8]) -> Bool {
  reply = write_bytes(client, bytes, 10s)
  reply.bytes() == [1] and reply.is_closed()
}

pub fn begin(client: Str, queue: Str) -> Bool { is_acked(client, "\u{2}{queue}\n") }

fn send_file(client: Str, code: Str, name: Str, contents: [u8]) -> Bool {
  is_acked(client, "{code}{contents.size} {name}\n") and is_acked(client, concat([contents, [0]]))
}

pub fn send_control(client: Str, number: Int, lines: [u8]) -> Bool {
  send_file(client, "\u{2}", "cfA{number.zero_pad(3)}pc", concat(["Hpc\n", lines]))
}

pub fn send_data(client: Str, name: Str, contents: [u8]) -> Bool {
  send_file(client, "\u{3}", name, contents)
}

// Sends a control file that prints "df" in this format, and is told to go ahead with that file.
pub fn announce(client: Str, format: Str, size: u64) {
  expect begin(client, "lp") and send_control(client, 1, "Pann\n{format}df\n")
  expect is_acked(client, "\u{3}{size} df\n")
}

// Sends the bytes, and expects the server to say nothing and keep listening for this long.
pub fn stays_silent(client: Str, bytes: [u8], pause: Duration) {
  reply = write_bytes(client, bytes, pause)
  expect reply.bytes().is_empty() and not reply.is_closed()
}

// Sends a job with one data file, whose name is "df", and returns whether it was accepted.
pub fn submit(queue: Str, number: Int, lines: [u8], contents: [u8]) -> Bool {
  client = "client-{number}"
  was_accepted = begin(client, queue)
    and send_data(client, "df", contents)
    and send_control(client, number, lines)
  close(client)
  was_accepted
}

// Sends a job of Ann's, whose data files are named "0", "1" and so on.
pub fn submit_files(queue: Str, number: Int, lines: Str, files: [Str]) {
  expect begin("ann", queue)
  for name, contents in files { expect send_data("ann", "{name}", contents) }
  expect send_control("ann", number, "Pann\n{lines}")
  close("ann")
}

// Sends a short job with each of these numbers, from that user.
pub fn submit_as(owners: [(Int, [u8])]) {
  for (number, owner) in owners {
    expect submit("lp", number, concat(["P", owner, "\nfdf\n"]), "text")
  }
}

// Closes the connection, and gives the spool a moment to notice.
pub fn hang_up(connection: Str) {
  close(connection)
  wait(100ms)
}
