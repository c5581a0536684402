// Reads the names that clients and agents send, and tells users apart.
import ./legacy_text

// The longest name that the RFC allows is a source file's.
pub const max_name_size = 131

// A name as the spool shows it, which is trimmed, safe to print and cut short. Hosts, titles and
// rejections' reasons are all read this way. To compare users' names, make each a `User`.
pub fn shown_name(bytes: [u8]) -> Text {
  legacy_text.decode(bytes.trim()).first_bytes(max_name_size)
}

// A user's name, from a control file or a request. Two names may be shown alike and still be
// different people's. `exact` has the characters that `shown` has question marks for, so it isn't
// safe to show.
pub type User { pub readonly exact: Text, pub readonly shown: Text }

pub fn User.new(bytes: [u8]) -> User {
  shown = shown_name(bytes)

  // A question mark may take fewer bytes than the character that it stands for. So `exact` is cut
  // by counting characters, which makes it end just where the name in a listing does.
  var exact = ""
  for char in legacy_text.chars(bytes.trim()).first_items(shown.char_count()) {
    exact.push_char(char)
  }

  User { exact, shown }
}

pub fn User.is_root(self) -> Bool { @exact == "root" }
