// Tells users apart. Two names may be shown alike and still be different people's.
import ./control { label }
import ./legacy_text

// A name as a client gave it. `exact` has the characters that `shown` has question marks for, so it
// isn't safe to show.
pub type User { pub readonly exact: Text, pub readonly shown: Text }

pub fn User.new(operand: [u8]) -> User {
  shown = label(operand)
  var exact = ""
  for char in legacy_text.chars(operand.trim()).first_items(shown.char_count()) {
    exact.push_char(char)
  }

  User { exact, shown }
}

pub fn User.is_root(self) -> Bool { @exact == "root" }

// What's known of a job's owner. The spool used to keep only how a name is shown.
pub type Owner = exactly(Text) | shown_as(Text)

pub fn User.matches(self, owner: Owner) -> Bool {
  match owner {
    :exactly(name) => name == @exact
    :shown_as(name) => name == @shown
  }
}

pub fn User.is_among(self, owners: Set<Owner>) -> Bool {
  owners.has(:exactly(@exact)) or owners.has(:shown_as(@shown))
}
