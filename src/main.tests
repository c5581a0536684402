// These tests run the real main on a simulated network, disk and clock.
import server/scenarios { close, power_loss, set_disk_fault, start }
import ./clients { begin, is_acked, is_refused, request, send_control, send_data, submit }

with scenarios

fn with_server(scenario: fn()) { scenarios.run(main, settings: clients.settings, scenario) }

fn is_queued(count: Int) -> Bool {
  request(3, "lp") == if count == 0 { "no entries\n" } else { "{count} entries\n" }
}

test "a new queue is empty, and one that wasn't set up is unknown" {
  with_server(() => {
    expect request(3, "lp") == "no entries\n"
    expect request(4, "plotter") == "plotter: unknown queue\n"
  })
}

test "a request to start printing, or a line that isn't a request, just closes the connection" {
  with_server(() => {
    expect request(1, "lp") == ""
    expect request(9, "lp") == ""
    expect request(3, "") == ""
  })
}

// ## Receiving

test "a job is queued when its last file arrives, whichever that is" {
  with_server(() => {
    expect begin("a", "lp") and send_control("a", 1, "Pann\nfone\nftwo\n")
    expect send_data("a", "two", "2")
    expect is_queued(0)
    expect send_data("a", "one", "1")
    expect is_queued(1)

    expect send_data("a", "one", "1") and send_control("a", 2, "Pann\nfone\n")
    power_loss()
    start([])
    expect is_queued(2)
  })
}

test "a job can't be finished with another connection's file, or one from before an abort" {
  with_server(() => {
    expect submit("lp", 1, "Pann\nfdf\n", "whole")
    expect begin("a", "lp") and send_data("a", "df", "ann's")
    expect begin("b", "lp") and send_control("b", 2, "Pbob\nfdf\n")
    expect is_acked("a", "\u{1}\n") and send_control("a", 2, "Pann\nfdf\n")
    for client in ["a", "b"] { close(client) }
    expect is_queued(1)
  })
}

test "a file that's cut short or badly ended isn't printed" {
  with_server(() => {
    for client in ["cut", "bad"] {
      expect begin(client, "lp") and send_control(client, 1, "Pann\nfdf\n")
      expect is_acked(client, "\u{3}4 df\n")
    }

    expect not is_acked("cut", "abc")
    close("cut")
    expect is_refused("bad", "abcd\u{1}")
    expect is_queued(0)
  })
}

test "a file of unknown size ends when the connection does" {
  with_server(() => {
    expect begin("a", "lp") and send_control("a", 1, "Pann\nfdf\n")
    expect is_acked("a", "\u{3}0 df\n") and not is_acked("a", "some\u{0}text")
    expect is_queued(0)
    close("a")
    expect is_queued(1)
  })
}

test "an unknown queue, a bad line and a file that's too large are refused" {
  with_server(() => {
    expect is_refused("a", "\u{2}plotter\n")
    for line in [
      "\u{7}\n",
      "\u{3}-1 df\n",
      "\u{3}5\n",
      "\u{2}65537 cfA001pc\n",
      "\u{3}67108865 df\n",
      "\u{3}18446744073709551615 df\n",
    ] {
      expect begin("a", "lp") and is_refused("a", line)
    }

    expect begin("a", "lp") and is_acked("a", "\u{2}4 cfA001pc\n")
    expect is_refused("a", "Hpc\n\u{0}")
  })
}

test "a job that can't be saved is refused" {
  with_server(() => {
    set_disk_fault(:full)
    expect not submit("lp", 1, "Pann\nfdf\n", "text")
    expect is_queued(0)
    set_disk_fault(:ok)
    expect submit("lp", 1, "Pann\nfdf\n", "text")
  })
}
