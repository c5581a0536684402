// Converts FORTRAN output, whose first column says how to move the paper, to plain text.
import ./rows { wording }

// What comes between the line before and a line that begins with this byte.
table movement(control: u8) -> Str? {
  ' '  => "\n"
  '0'  => "\n\n"
  '-'  => "\n\n\n"
  '1'  => "\n\u{c}"
  '+'  => "\r"
  else => none
}

// What a reader would miss if it were dropped: each line's text, after the line ends that its
// carriage control asks for.
pub spec fn wording_of(output: [u8]) -> [u8] {
  if output.size == 0 { return [] }
  lines = (if output.last() == some('\n') { output[..output.size - 1] } else { output }).parts('\n')
  wording_of_lines(lines) + ['\n']
}

// The first line has no line before it to end.
spec fn wording_of_lines(lines: [[u8]]) -> [u8] {
  last = lines.last() else return []
  earlier = lines[..lines.size - 1]
  ends: [u8] = match (last.first(), earlier.size == 0) {
    (some('+'), _) => []
    (some('0'), true) => ['\n']
    (some('0'), false) | (some('-'), true) => ['\n', '\n']
    (some('-'), false) => ['\n', '\n', '\n']
    (_, true) => []
    (_, false) => ['\n']
  }

  has_control = last.first() is some(' ' | '0' | '-' | '1' | '+')
  wording_of_lines(earlier) + ends + wording(if has_control { last[1..] } else { last })
}

// A line that doesn't begin with a carriage control is printed whole, so that no text is lost.
pub fn to_plain(output: [u8]) -> List<u8> {
  // **Rule 4.** Each line comes out once, and in order.
  claim wording(result) == wording_of(output)
  claim (result.size == 0) == (output.size == 0)

  var plain = List<u8>()
  if output.is_empty() { return plain }

  body = output.strip_suffix("\n") else output
  spec lines = body.parts('\n')
  for number, line in body.split('\n') {
    invariant number <= lines.size and _rest.remaining() == lines[number..]
    invariant wording(plain) == wording_of_lines(lines[..number])

    control = line.first() else '\n'
    move = movement(control) else "\n"
    if number > 0 {
      plain.extend(move)
    } else if control != '1' {
      plain.extend(move[1..])  // The paper starts at the top of a page, with no line to end.
    }

    plain.extend(if movement(control) is none { line } else { line[1..] })
  }

  plain.push('\n')
  plain
}

expect to_plain("1title\n+_____\n a\n0b\n-c\n1next\n") == "title\r_____\na\n\nb\n\n\nc\n\u{c}next\n"
expect to_plain("0a\n\n42") == "\na\n\n42\n"
expect to_plain("") == ""
