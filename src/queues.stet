// The queues that the operator sets up, and the paper that each one prints on.

// Queues and papers are named in lines of words, so a name is one plain word.
pub type Name = Text where is_name(it)

fn is_name(text: Str) -> Bool {
  1 <= text.size <= 64
    and text.bytes.all(byte => byte is 'a'..='z' | 'A'..='Z' | '0'..='9' | '-' | '_' | '.')
}

// The smallest sheet still has room for a cover sheet, or for a heading and some text.
pub type Columns = Int where 20 <= it <= 255
pub type Lines = Int where 10 <= it <= 255

// `columns` and `lines` say how much plain text fits on a sheet.
pub data Paper { name: Name, columns: Columns, lines: Lines }

// These are at ten characters and six lines to the inch, inside a printer's margins.
table StandardPaper | columns: Columns | lines: Lines {
  a4                | 78               | 64
  a3                | 112              | 93
  letter            | 80               | 60
  legal             | 80               | 78
  fanfold           | 132              | 60
}

pub data Queue { name: Name, paper: Paper }

pub Queue is Shown {
  fn text(self) -> Text { "{@name}={@paper.name}:{@paper.columns}x{@paper.lines}" }
}

pub Queue is FromText {
  misfit = "must be NAME=PAPER for a4, a3, letter, legal or fanfold, or else NAME=PAPER:COLUMNSxLINES, from 20x10 to 255x255"

  fn read(text: Str) -> Queue? {
    (name, paper) = text.cut('=')
    Queue { name: try Name.of(name), paper: try parse_paper(try paper) }
  }
}

fn parse_paper(text: Str) -> Paper? {
  (word, size) = text.cut(':')
  name = try Name.of(word)
  if size is some(given) {
    (columns, lines) = given.cut('x')
    return Paper {
      name,
      columns: try Columns.of(try columns.parse_digits(10)),
      lines: try Lines.of(try (try lines).parse_digits(10)),
    }
  }

  standard = try StandardPaper.from_name(name)
  Paper { name, columns: standard.columns, lines: standard.lines }
}

pub fn have_different_names(queues: [Queue]) -> Bool {
  queues.all(queue => queues.count(other => other.name == queue.name) == 1)
}

pub fn find(queues: [Queue], name: Str) -> read Queue? {
  queues.first_where(queue => queue.name == name)
}
