fn paginate(text: [u8], width: Size = 10, indent: Size = 0) -> List<Text> {
  layout = Layout.fit(20, width, indent, is_utf8: text.utf8() is not none)
  Pages(text, layout, 3).map(page => page.bytes().utf8_lossy())
}

test "a page ends when it's full, or at a form feed" {
  expect paginate("") == []
  expect paginate("1\n2\n3\n") == ["1\n2\n3\n"]
  expect paginate("1\n\n3\n4") == ["1\n\n3\n", "4\n"]
  expect paginate("1\n\u{c}2\u{c}3\u{c}") == ["1\n", "2\n", "3\n"]
  expect paginate("1\n2\n3\n\u{c}4\n") == ["1\n2\n3\n", "4\n"]
  expect paginate("1\u{c}\u{c}2") == ["1\n", "", "2\n"]
}

test "a wide line is folded, even across pages, and one that just fits isn't" {
  expect paginate("0123456789\r\nx\r\n") == ["0123456789\nx\n"]
  expect paginate("\n\n0123456789abc\n") == ["\n\n0123456789\n", "abc\n"]
  expect paginate("abc", width: 1, indent: 5) == ["a\nb\nc\n"]
}

test "a width and an indent are reduced to suit the paper" {
  expect paginate("x".repeat(21), width: each(0, 20, 132)) == ["{"x".repeat(20)}\nx\n"]
  expect paginate("0123456789\n\n", indent: 2) == ["  01234567\n  89\n\n"]
  expect paginate("012345", indent: 99) == ["     01234\n     5\n"]
}

test "tabs become spaces, overprinting is kept, and other control characters are discarded" {
  expect paginate("a\tb\tc") == ["a       b \nc\n"]
  expect paginate("\u{8}_\u{8}a\u{1b}\u{0}\u{7f}123456789") == ["_\u{8}a123456789\n"]
  expect paginate("bold\rbold\n", indent: 1) == [" bold\r bold\n"]
}

test "what would overprint an earlier row gets a row of its own, even on a new page" {
  expect paginate("\n\n0123456789ab\r__\r==\n") == ["\n\n0123456789\n", "ab\n__\r==\n"]
  expect paginate("01234567word\u{8}\u{8}\u{8}\u{8}bold") == ["01234567wo\nrd\u{8}\u{8}\nbold\n"]
  expect paginate("0123456789a\u{8}_\r\r\nb\r_") == ["0123456789\na\u{8}_\nb\r_\n"]
  expect paginate("0123456789a\u{c}b\r_") == ["0123456789\na\n", "b\r_\n"]
}

test "a character takes one column, in UTF-8 or in an older encoding" {
  expect paginate("é€😀x", width: 3) == ["é€😀\nx\n"]
  expect paginate([0xa3, 0xa3, 0xa3], width: 2) == ["\u{fffd}\u{fffd}\n\u{fffd}\n"]
}

test "endless overprinting is folded too" {
  expect paginate("a\r".repeat(1_025)) == ["{"a\r".repeat(1_024)}\na\r\n"]
}

type Small = Size where 1 <= it <= 25

test "numbered lines come out once each, in order, on full pages" (sizes: List<Small>) {
  lines = List.filled_by(sizes.size, i => "{i}.".pad_end(sizes[i], 'x'))
  folded = lines.flat_map(line => line.bytes.chunks(10).map(part => "{part.utf8_lossy()}\n"))
  expect paginate(lines.join("\n")) == folded.chunks(3).map(page => page.join(""))
}

// The proofs leave spaces out, since an indent or a tab adds some.
test "spaces are kept, even at a fold" (lines: List<List<Bool>>) {
  texts = lines.map(line => line.map(is_blank => if is_blank { " " } else { "x" }).join(""))
  printed = paginate(texts.join("\n"), width: 3).join("")
  expect printed.replace("\n", "") == texts.join("")
}

type Key = letter | space | tab | enter | back | carriage | eject | escape

test "the carriage stays between the indent and the edge" (
  keys: List<Key>,
  width: Small,
  indent: Small,
) {
  text = keys.map(key => "x \t\n\u{8}\r\u{c}\u{1b}"[Int(key)])
  margin = min(indent, min(width, 20) / 2)
  for page in paginate(text, width, indent) {
    var column = 0
    for byte in page.bytes {
      expect byte != 'x' or column >= margin
      column = match byte {
        '\n' | '\r' => 0
        8 => column - 1
        else => column + 1
      }

      expect 0 <= column <= min(width, 20)
    }
  }
}

type Stroke = letter | word | back | carriage | enter
type Narrow = Size where 1 <= it <= 6

// Each letter is chosen by its column on an endlessly wide sheet, so that the same ones overprint.
test "letters are printed over each other only if the text has them in the same column" (
  strokes: List<Stroke>,
  width: Narrow,
) {
  var text = List<u8>(), column = 0
  for key in strokes
      .map(stroke => ["x", "xxxxx", "\u{8}", "\r", "\n"][Int(stroke)])
      .join("").bytes {
    text.push(if key == 'x' { 'a' + u8(column % 26) } else { key })
    column = column_after(column, key)
  }

  for row in paginate(text, width).join("").lines() {
    var ink = Map<Int, u8>(), at = 0
    for byte in row.bytes {
      if byte.is_letter() { expect ink.get_or_insert(at, byte) == byte }
      at = column_after(at, byte)
    }
  }
}

fn column_after(column: Int, byte: u8) -> Int {
  match byte {
    '\n' | '\r' => 0
    8 => max(column - 1, 0)
    else => column + 1
  }
}
