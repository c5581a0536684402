// Lays out one row of plain text, as a line printer's carriage would.
import ./queues { Columns }

pub const form_feed: u8 = 0x0c
const backspace: u8 = 0x08
const tab_size = 8

// Overprinting takes no width, so without this limit a row could be as large as its file.
const max_row_source = 2_048

// `width` is the number of columns after the indent. If `is_utf8` is false, each byte is a
// character.
pub data Layout { indent: Size, width: Size, is_utf8: Bool } where width >= 1

// A job's width includes its indent. Both are reduced if they don't suit the paper.
pub fn Layout.fit(columns: Columns, width: Size, indent: Size, is_utf8: Bool) -> Layout {
  claim result.indent + result.width <= columns

  whole = if width == 0 { columns } else { min(width, columns) }
  margin = min(indent, whole / 2)
  Layout { indent: margin, width: whole - margin, is_utf8 }
}

// `printed` has no line feed. `ends_line` is true if the text had one here, and false if the row
// ends for another reason, such as that it's full. `next_start` is how many columns along its line
// the next row begins.
pub data Row { printed: List<u8>, ends_line: Bool, next_start: Size = 0 }

// What a reader would miss if it were dropped: everything that leaves ink, and the ends of lines.
pub spec fn wording(bytes: [u8]) -> [u8] {
  bytes.filter(byte => byte == '\n' or (byte > ' ' and byte != 0x7f))
}

pub spec fn wording_of_row(row: Row) -> [u8] {
  wording(row.printed) + if row.ends_line { ['\n'] } else { [] }
}

// Returns the row that `text` begins with, and how many bytes of it that took. The row stops before
// a form feed, and a line that's too wide goes on in the next row. So does anything that would
// overprint an earlier row of its line. `start` is the `next_start` of the row before.
pub fn first_row(text: [u8], layout: Layout, start: Size) -> (Row, Size) {
  require text.size > 0 and text[0] != form_feed

  claim 0 < result.1 <= text.size
  claim wording_of_row(result.0) == wording(text[..result.1])
  claim not result.0.printed.has('\n') and not result.0.printed.has(form_feed)

  // `column` is negative while the carriage is back in an earlier row.
  var printed = List<u8>(), column = 0, is_indented = false
  for at, byte in text {
    invariant wording(printed) == wording(text[..at])

    if byte == '\n' { return (Row { printed, ends_line: true }, at + 1) }
    if byte == form_feed { return (Row { printed, ends_line: false }, at) }

    takes_room = byte == '\t' or is_character_start(byte, layout)
    is_off_row = takes_room and not 0 <= column < layout.width
    is_too_long = at >= max_row_source and not continues_character(byte, layout)
    if is_off_row or is_too_long {
      return (Row { printed, ends_line: false, next_start: start + column }, at)
    }

    if takes_room and not is_indented {
      add_spaces(edit printed, layout.indent)
      is_indented = true
    }

    match byte {
      '\t' => {
        stop = min((column + 1).round_up(tab_size), layout.width)
        add_spaces(edit printed, stop - column)
        column = stop
      }
      '\r' if start > 0 => column = -start
      // What follows a carriage return is printed over the row, unless the line ends there.
      '\r' => if is_indented and text.get(at + 1) != some('\n') {
        printed.push(byte)
        column = 0
        is_indented = false
      }
      rows.backspace => {
        if column > 0 { printed.push(byte) }
        if start + column > 0 { column -= 1 }
      }
      0..=0x1f | 0x7f => {}
      else => {
        printed.push(byte)
        if takes_room { column += 1 }
      }
    }
  }

  (Row { printed, ends_line: false }, text.size)
}

fn continues_character(byte: u8, layout: Layout) -> Bool { layout.is_utf8 and byte is 0x80..=0xbf }

fn is_character_start(byte: u8, layout: Layout) -> Bool {
  byte >= ' ' and byte != 0x7f and not continues_character(byte, layout)
}

fn add_spaces(edit printed: List<u8>, count: Size) {
  claim wording(printed) == wording(old printed)
  claim every byte in printed { byte == ' ' or (old printed).has(byte) }

  printed.grow_by(count, ' ')
}
