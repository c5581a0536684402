// Reads names from systems of any age, so that they're safe to show, and writes them back.

// Bytes that aren't UTF-8 are taken for Latin-1.
pub fn chars(bytes: [u8]) -> List<Char> {
  if bytes.utf8() is some(text) { text.char_list() } else { bytes.map(byte => Char(byte)) }
}

// A character that could control a terminal or a printer becomes a question mark.
pub fn decode(bytes: [u8]) -> Text {
  var shown = ""
  for char in chars(bytes) {
    shown.push_char(if Int(char) < ' ' or char.is_unsafe_to_print() { '?' } else { char })
  }

  shown
}

// The text in UTF-8, or else in Latin-1, with a question mark for each character that it lacks.
pub fn encode(text: Str, is_utf8: Bool) -> List<u8> {
  if is_utf8 { return copy text.bytes }
  text.char_list().map(char => u8.of(Int(char)) else '?')
}

// Cuts or pads a text to exactly this many characters.
pub fn fit(text: Str, columns: Size) -> Text {
  text.char_list().first_items(columns).map(char => "{char}").join("").pad_end(columns)
}

expect fit("Zoë", 4) == "Zoë " and fit("Zoë B", 3) == "Zoë"
expect decode("Zoë") == "Zoë"
expect decode(['Z', 'o', 0xeb]) == "Zoë"
expect decode([0x1b, '[', 0x0c, '\t', '\r', 0x7f, 0x9b]) == "?[?????"
