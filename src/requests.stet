// Parses the lines that an LPD client sends (RFC 1179, sections 5 and 6).
import ./control { FileName }
import ./legacy_text
import ./listing { Detail }

// A connection begins with one of these.
pub data Request { queue: Text, action: Action }

// Operands are left for selection.stet, since only the spool's jobs can say where a name ends.
pub type Action =
  | print_waiting
  | receive
  | list(Detail, operands: List<u8>)
  | remove(operands: List<u8>)

// After `receive`, the client sends any number of these.
pub type Subcommand =
  | abort
  | control_file(size: u64, name: List<u8>)
  | data_file(size: u64, name: FileName)  // The size is 0 or huge if the client doesn't know it.

pub spec fn is_word(bytes: [u8]) -> Bool {
  bytes.size > 0 and every byte in bytes { not byte.is_space() }
}

pub fn parse_request(line: [u8]) -> Request? {
  // A removal request is passed on with its queue and all of its operands.
  claim every end in 1..line.size - 1 {
    spec operands = line[end + 1..]
    if line[0] == 5
        and is_word(line[1..end])
        and line[end] == ' '
        and not operands[0].is_space()
        and not line[line.size - 1].is_space() {
      result is some(request)
        and request.queue == legacy_text.decode(line[1..end])
        and request.action is :remove(given)
        and given == operands
    }
  }

  code = try line.first()
  (queue, operands) = cut_word(line[1..])
  if queue.is_empty() { return none }
  action: Action = match code {
    1 => :print_waiting
    2 => :receive
    3 => :list(:short, copy operands)
    4 => :list(:long, copy operands)
    5 if not operands.trim().is_empty() => :remove(copy operands.trim())
    else => return none
  }

  Request { queue: legacy_text.decode(queue), action }
}

// Returns the first word, and all that follows it.
pub fn cut_word(bytes: [u8]) -> ([u8], [u8]) {
  text = bytes.trim_start()
  end = text.find_where(byte => byte.is_space()) else text.size
  (text[..end], text[end..])
}

pub fn parse_subcommand(line: [u8]) -> Subcommand? {
  code = try line.first()
  (size, name) = line[1..].cut(' ')
  match code {
    1 => :abort
    2 => :control_file(try size.to_u64(), copy try name)
    3 => :data_file(try size.to_u64(), try control.file_name(try name))
    else => none
  }
}
