// Parses the lines that an LPD client sends (RFC 1179, sections 5 and 6).
import ./control { FileName }
import ./jobs { Selector }
import ./legacy_text
import ./listing { Detail }

// A connection begins with one of these.
pub data Request { queue: Text, action: Action }

pub type Action =
  | print_waiting
  | receive
  | list(Detail, List<Selector>)
  | remove(user: Text, selectors: List<Selector>)

// After `receive`, the client sends any number of these.
pub type Subcommand =
  | abort
  | control_file(size: u64, name: List<u8>)
  | data_file(size: u64, name: FileName)  // A size of 0 means that the client doesn't know it.

pub fn parse_request(line: [u8]) -> Request? {
  code = try line.first()
  words = line[1..].words().map(word => legacy_text.decode(word))
  queue = try words.first()
  action: Action = match code {
    1 => :print_waiting
    2 => :receive
    3 => :list(:short, parse_selectors(words[1..]))
    4 => :list(:long, parse_selectors(words[1..]))
    5 => :remove(try words.get(1), parse_selectors(words[2..]))
    else => return none
  }

  Request { queue, action }
}

fn parse_selectors(words: [Text]) -> List<Selector> {
  words.map(word => if word.to_u64() is some(number) {
    Selector.number(number)
  } else {
    Selector.owner(word)
  })
}

pub fn parse_subcommand(line: [u8]) -> Subcommand? {
  code = try line.first()
  (size, name) = line[1..].cut(' ')
  match code {
    1 => :abort
    2 => :control_file(try size.to_u64(), copy try name)
    3 => :data_file(try size.to_u64(), try control.file_name(try name))
    else => none
  }
}
