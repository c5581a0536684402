// Jobs for the tests that need no server.
import addr
import ./assembly { Assembly }
import ./control
import ./jobs { JobId }
import ./queues { Queue }
import ./state { State }

// An address on the office's network.
pub fn desk(number: u8) -> addr.Addr { :v4(0x0a00_0000 + u32(number)) }

// Adds a job whose one data file is "df". `queue` is written as it is on the command line.
pub fn add_job(
  edit spool: State,
  queue: Str = "lp=a4",
  lines: Str = "Pann\nfdf\n",
  number: Int = 1,
  sender: addr.Addr = desk(1),
  contents: [u8] = "text",
  has_exact_owner: Bool = true,
) -> JobId {
  var arrived = Assembly()
  arrived.add_file("df", Frozen.of(copy contents))
  var parsed = control.parse("cfA{number.zero_pad(3)}pc", "Hpc\n{lines}")
  if not has_exact_owner { parsed.exact_owner = none }
  arrived.add_control(parsed)
  job = arrived.take_job() else panic("the sample names another file")
  spool.accept(job, Queue.read(queue) else panic("the sample's queue is malformed"), sender)
}
