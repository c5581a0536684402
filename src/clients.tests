// The server and its clients, for the tests in main.tests.
import server/scenarios { close, connect_to, write_bytes }

pub const settings: List<Str> = [
  "PRINTERS=hall:hall-0123456789abcdef,attic:attic-0123456789abcdef", "--listen", "127.0.0.1:8090",
  "--agents", "127.0.0.1:9515", "--queue", "lp=a4", "--queue", "tags=labels:20x10",
]

// Sends an LPD request that's a single line, and returns the reply.
pub fn request(code: u8, operands: [u8]) -> Text {
  reply = write_bytes("request", concat([[code], operands, "\n"]), 10s)
  expect reply.is_closed()
  reply.bytes().utf8_lossy()
}

// Returns whether the server acknowledged the bytes.
pub fn is_acked(client: Str, bytes: [u8]) -> Bool { write_bytes(client, bytes, 10s).bytes() == [0] }

pub fn is_refused(client: Str, bytes: [u8]) -> Bool {
  reply = write_bytes(client, bytes, 10s)
  reply.bytes() == [1] and reply.is_closed()
}

pub fn begin(client: Str, queue: Str) -> Bool { is_acked(client, "\u{2}{queue}\n") }

fn send_file(client: Str, code: Str, name: Str, contents: [u8]) -> Bool {
  is_acked(client, "{code}{contents.size} {name}\n") and is_acked(client, concat([contents, [0]]))
}

pub fn send_control(client: Str, number: Int, lines: [u8]) -> Bool {
  send_file(client, "\u{2}", "cfA{number.zero_pad(3)}pc", concat(["Hpc\n", lines]))
}

pub fn send_data(client: Str, name: Str, contents: [u8]) -> Bool {
  send_file(client, "\u{3}", name, contents)
}

// Sends a control file that prints "df" in this format, and is told to go ahead with that file.
pub fn announce(client: Str, format: Str, size: u64) {
  expect begin(client, "lp") and send_control(client, 1, "Pann\n{format}df\n")
  expect is_acked(client, "\u{3}{size} df\n")
}

// Sends the bytes, and expects the server to say nothing and keep listening for this long.
pub fn stays_silent(client: Str, bytes: [u8], pause: Duration) {
  reply = write_bytes(client, bytes, pause)
  expect reply.bytes().is_empty() and not reply.is_closed()
}

// Sends a job with one data file, whose name is "df", and returns whether it was accepted.
pub fn submit(queue: Str, number: Int, lines: [u8], contents: [u8]) -> Bool {
  client = "client-{number}"
  was_accepted = begin(client, queue)
    and send_data(client, "df", contents)
    and send_control(client, number, lines)
  close(client)
  was_accepted
}

// Sends a job of Ann's, whose data files are named "0", "1" and so on.
pub fn submit_files(queue: Str, number: Int, lines: Str, files: [Str]) {
  expect begin("ann", queue)
  for name, contents in files { expect send_data("ann", "{name}", contents) }
  expect send_control("ann", number, "Pann\n{lines}")
  close("ann")
}

// Sends a line on an agent's connection, and returns the reply.
pub fn say(agent: Str, line: Str) -> Text {
  write_bytes(agent, "{line}\n", 10s).bytes().utf8_lossy()
}

// Opens a new connection, which has the printer's name.
pub fn sign_in(printer: Str) {
  connect_to(printer, 9515)
  expect say(printer, "HELLO {printer}-0123456789abcdef") == "OK\n"
}

// What the printer "hall" is sent when it calls in with A4 paper.
pub fn next_job() -> Text {
  sign_in("hall")
  say("hall", "NEXT a4")
}

// Like `sign_in`, for a printer that then says what it speaks.
pub fn sign_in_speaking(printer: Str, languages: Str) {
  sign_in(printer)
  expect say(printer, "SPEAKS {languages}") == "OK\n"
}
