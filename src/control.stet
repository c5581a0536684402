// Reads a job's control file (RFC 1179, section 7).
import ./names { shown_name, User }

const max_documents = 100
const default_width = 132

// How a data file is to be printed, and the letter that asks for that.
pub table Format | letter: u8 {
  text           | 'f'
  headed_text    | 'p'
  fortran        | 'r'
  raw            | 'l'
  postscript     | 'o'
  cif            | 'c'
  dvi            | 'd'
  plot           | 'g'
  ditroff        | 'n'
  troff          | 't'
  raster         | 'v'
}

// A data file's name is only a label, which the control file refers to. It's never used as a path.
pub type FileName = Text

// One instruction to print a data file.
pub data Document {
  file: FileName,
  format: Format,
  copies: Size = 1,
  source: Text = "",  // what the user calls the file
  title: Text = "",
  width: Size = default_width,
  indent: Size = 0,
}

// `owner` and `exact_owner` are the two halves of the `User` who sent the job. They're saved apart,
// since older jobs have only the first. To tell whose a job is, ask `Job.is_owned_by`.
pub data Control {
  number: Size,  // the client's number for the job, which other jobs may have too
  host: Text,
  owner: Text,  // as it's shown
  job_name: Text = "",
  class: Text = "",
  cover_for: Text? = none,  // the name on the cover sheet, if one was asked for
  documents: List<Document>,
  exact_owner: Text? = none,  // none if the job is from before the spool kept this
}

pub type Malformed =
  | bad_name
  | no_host
  | no_owner
  | nothing_to_print
  | unknown_format
  | bad_file_name
  | bad_number
  | too_many_documents

// Each byte becomes one character, so two names are equal only if their bytes are.
pub fn file_name(bytes: [u8]) -> FileName? {
  if not 1 <= bytes.size <= 300 { return none }
  bytes.map(byte => "{Char(byte)}").join("")
}

// `name` is the control file's own name, such as "cfA123host".
pub fn parse(name: [u8], contents: [u8]) -> Control fails Malformed {
  number = job_number(name) else fail Malformed.bad_name
  var control = Control { number, host: "", owner: "", documents: [] }
  var sources = List<Source>(), printed = List<FileName>()
  var title = "", width: Size = default_width, indent: Size = 0
  for whole_line in contents.split('\n') {
    line = whole_line.strip_suffix("\r") else whole_line
    command = line.first() else continue
    operand = line[1..]
    match command {
      'H' => control.host = shown_name(operand)
      'P' => {
        user = User(operand)
        control.owner = user.shown
        control.exact_owner = user.exact
      }
      'J' => control.job_name = shown_name(operand)
      'C' => control.class = shown_name(operand)
      'L' => control.cover_for = shown_name(operand)
      'N' => sources.push(Source { name: shown_name(operand), after: printed.size })
      'T' => title = shown_name(operand)
      'W' => width = count(operand)
      'I' => indent = count(operand)
      'a'..='z' => {
        format =
          Format.all.first_where(each => each.letter == command) else fail Malformed.unknown_format
        file = file_name(operand) else fail Malformed.bad_file_name
        printed.push(file)
        control.add(Document { file, format, title, width, indent })
      }
      // The rest are about mail, fonts or files on the client, or are some vendor's own.
      else => {}
    }
  }

  if control.host.is_empty() { fail Malformed.no_host }
  if control.owner.is_empty() { fail Malformed.no_owner }
  if control.documents.is_empty() { fail Malformed.nothing_to_print }
  control.name_sources(sources, printed)
  control
}

// After "cf" comes a letter, which is usually A, and then three digits.
fn job_number(name: [u8]) -> Size? {
  if not name.starts_with("cf") { return none }
  Size.of(try (try name.slice(3, 6)).parse_digits(10))
}

fn count(operand: [u8]) -> Size fails Malformed {
  number = operand.trim().parse_digits(10) else fail Malformed.bad_number
  Size.of(number) else fail Malformed.bad_number
}

// A client asks for copies by repeating an instruction.
fn Control.add(edit self, take document: Document) fails Malformed {
  if edit @documents.last() is some(last) and document == (Document { ..last, copies: 1 }) {
    last.copies += 1
    return
  }

  if @documents.size >= max_documents { fail Malformed.too_many_documents }
  @documents.push(document)
}

// An N line, and the number of instructions that came before it.
data Source { name: Text, after: Size }

// Some clients put a file's N line before its instruction and some after, and the first one shows
// which. N lines that come together go by their order. `printed` has each instruction's file.
fn Control.name_sources(edit self, sources: [Source], printed: [FileName]) {
  come_first = sources.first()?.after == 0
  come_together = Set.of(sources.map(source => source.after)).size < sources.size
  files = @file_names()
  var names = Map<FileName, Text>()
  for position, source in sources {
    beside = if come_first and source.after < printed.size {
      source.after
    } else {
      source.after - 1
    }

    file = if come_together { files.get(position) else break } else { printed[beside] }
    if not names.has(file) { names[file] = source.name }
  }

  for edit document in @documents { document.source = names.get(document.file) else "" }
}

// Each data file that the job prints, once, in the order that they're first named.
pub fn Control.file_names(self) -> List<FileName> {
  var names = List<FileName>()
  for document in @documents { names.push_unique(document.file) }
  names
}
