// Converts FORTRAN output, whose first column says how to move the paper, to plain text.

// What comes between the line before and a line that begins with this byte.
table movement(control: u8) -> Str? {
  ' '  => "\n"
  '0'  => "\n\n"
  '-'  => "\n\n\n"
  '1'  => "\n\u{c}"
  '+'  => "\r"
  else => none
}

// A line that doesn't begin with a carriage control is printed whole, so that no text is lost.
pub fn to_plain(output: [u8]) -> List<u8> {
  var plain = List<u8>()
  if output.is_empty() { return plain }

  for number, line in (output.strip_suffix("\n") else output).split('\n') {
    control = line.first() else '\n'
    move = movement(control) else "\n"
    if number > 0 {
      plain.extend(move)
    } else if control != '1' {
      plain.extend(move[1..])  // The paper starts at the top of a page, with no line to end.
    }

    plain.extend(if movement(control) is none { line } else { line[1..] })
  }

  plain.push('\n')
  plain
}

expect to_plain("1title\n+_____\n a\n0b\n-c\n1next\n") == "title\r_____\na\n\nb\n\n\nc\n\u{c}next\n"
expect to_plain("0a\n\n42") == "\na\n\n42\n"
expect to_plain("") == ""
