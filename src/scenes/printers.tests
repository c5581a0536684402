// Plays the agents of the printers hall and attic.
import server/scenarios { connect_to, set_disk_fault, wait, write_bytes }
import ./clients { submit }
import ./listings { statuses }
import ./replies { raw_job }

// Sends a line on an agent's connection, and returns the reply.
pub fn say(agent: Str, line: Str) -> Text {
  write_bytes(agent, "{line}\n", 10s).bytes().utf8_lossy()
}

// Opens a new connection, which has the printer's name.
pub fn sign_in(printer: Str) {
  connect_to(printer, 9515)
  expect say(printer, "HELLO {printer}-0123456789abcdef") == "OK\n"
}

// Like `sign_in`, for a printer that then says what it speaks.
pub fn sign_in_speaking(printer: Str, languages: Str) {
  sign_in(printer)
  expect say(printer, "SPEAKS {languages}") == "OK\n"
}

// Opens a second connection for hall, which is named "hall-again".
pub fn sign_in_hall_again() {
  connect_to("hall-again", 9515)
  expect say("hall-again", "HELLO hall-0123456789abcdef") == "OK\n"
}

// What the printer "hall" is sent when it calls in with A4 paper.
pub fn next_job() -> Text {
  sign_in("hall")
  say("hall", "NEXT a4")
}

// The slow disk makes the agent stop reading before the job begins, so most of it is held up.
pub fn ask_without_reading(printer: Str, lines: Str = "NEXT a4\n") {
  set_disk_fault(:slow(1s))
  expect write_bytes(printer, lines, 100ms).bytes().is_empty()
  set_disk_fault(:ok)
  wait(5s)
}

// Reads what the agent has been sent meanwhile.
pub fn read_on(agent: Str) -> Text { write_bytes(agent, "", 10s).bytes().utf8_lossy() }

// This is more than a scene's network holds for an agent that isn't reading.
pub fn large() -> Text { "x".repeat(200_000) }

// Leaves hall partway through collecting job 1, with attic signed in too.
pub fn begin_large_job() {
  expect submit("lp", 1, "Pann\nldf\n", large())
  for printer in ["hall", "attic"] { sign_in(printer) }
  ask_without_reading("hall")
}

pub fn collect_for_14_minutes(busy_lines: Size) {
  expect submit("lp", 1, "Pann\nldf\n", large())
  for printer in ["hall", "attic"] { sign_in(printer) }
  ask_without_reading("hall", "NEXT a4\n" + "BUSY 1\n".repeat(busy_lines))
  for _ in 0..7 {
    scenarios.move_clock(2m)
    expect say("attic", "NEXT a4") == "NONE\n" and statuses() == ["ann: active, on hall"]
  }

  expect read_on("hall") == raw_job(1, large()) + "OK\n".repeat(busy_lines)
}
