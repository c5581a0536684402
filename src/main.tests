// These tests run the real main on a simulated network, disk and clock.
import server/scenarios { write_bytes }

with scenarios

const settings: List<Str> = [
  "--listen", "127.0.0.1:8090", "--queue", "lp=a4", "--queue", "tags=labels:20x10",
]

fn with_server(scenario: fn()) { scenarios.run(main, settings: settings, scenario) }

// Sends an LPD request that's a single line, and returns the reply.
fn request(code: u8, operands: Str) -> Text {
  reply = write_bytes("request", concat([[code], operands, "\n"]), 10s)
  expect reply.is_closed()
  reply.bytes().utf8_lossy()
}

test "a new queue is empty, and one that wasn't set up is unknown" {
  with_server(() => {
    expect request(3, "lp") == "no entries\n"
    expect request(4, "plotter") == "plotter: unknown queue\n"
  })
}

test "a request to start printing, or a line that isn't a request, just closes the connection" {
  with_server(() => {
    expect request(1, "lp") == ""
    expect request(9, "lp") == ""
    expect request(3, "") == ""
  })
}
