// Parses the lines that an LPD client sends (RFC 1179, sections 5 and 6).

// A connection begins with one of these, and each names a queue.
pub type Request = print_waiting | list(queue: Text)

pub fn parse_request(line: [u8]) -> Request? {
  code = try line.first()
  words = line[1..].words().map(word => word.utf8_lossy())
  queue = try words.first()
  match code {
    1 => :print_waiting
    3 | 4 => :list(queue)
    else => none
  }
}
