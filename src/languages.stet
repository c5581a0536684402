// The languages that printers speak, and which of them a file is in.
import ./assembly { Files }
import ./control { Document, Format }

// No more of a file than this is looked at.
const head_size = 16_384

const pjl_command = "@PJL ENTER LANGUAGE"
const padding = ascii_set(" \r")

pub type Language =
  | text
  | pdf
  | pcl
  | pclxl
  | zpl
  | raw
  | postscript
  | cif
  | dvi
  | plot
  | ditroff
  | troff
  | raster

// ## What a file is in

// The language that a file is sent in if it isn't recognized.
pub table of_format(format: Format) -> Language {
  :text or :headed_text or :fortran => :text
  :raw                              => :raw
  :postscript                       => :postscript
  :cif                              => :cif
  :dvi                              => :dvi
  :plot                             => :plot
  :ditroff                          => :ditroff
  :troff                            => :troff
  :raster                           => :raster
}

pub spec fn is_recognized(format: Format, contents: [u8]) -> Bool {
  format.letter is 'f' | 'l'
    and (contents.starts_with("%!")
      or contents.starts_with("\u{4}%!")
      or contents.starts_with("%PDF-")
      or contents.starts_with("\u{1b}E")
      or contents.starts_with("^XA")
      or contents.starts_with("\u{1b}%-12345X"))
}

// Clients mark almost everything `f` or `l`, so such a file's first bytes say what it really is.
pub fn recognize(format: Format, contents: [u8]) -> Language? {
  claim (result is not none) == is_recognized(format, contents)
  claim if result is some(language) {
    match (contents[0], contents[1]) {
      ('%', '!') | (0x04, _) => language is :postscript
      ('%', _) => language is :pdf
      (0x1b, 'E') => language is :pcl
      ('^', _) => language is :zpl
      else => language is :postscript | :pdf | :pcl | :pclxl | :raw
    }
  }

  if format is not (:text | :raw) { return none }
  if contents.starts_with("%!") or contents.starts_with("\u{4}%!") { return :postscript }
  if contents.starts_with("%PDF-") { return :pdf }
  if contents.starts_with("\u{1b}E") { return :pcl }
  if contents.starts_with("^XA") { return :zpl }
  if contents.starts_with("\u{1b}%-12345X") { return pjl_language(contents.first_items(head_size)) }
  none
}

// PJL is a few lines of settings, one of which names the language of what follows them.
fn pjl_language(head: [u8]) -> Language {
  end = head.find_last('\n') else return :raw
  for line in head[..end].split('\n') {
    name = entered_name(line) else continue
    language = Language.from_name(name.utf8_lossy().lower_ascii()) else return :raw
    return if language is :postscript | :pdf | :pcl | :pclxl { language } else { :raw }
  }

  :raw
}

// The name, if this line ends with "@PJL ENTER LANGUAGE=NAME".
fn entered_name(line: [u8]) -> [u8]? {
  (before, after) = line.cut_last('=')
  value = try after
  command = before.trim_chars(" ").last_items(pjl_command.size)
  if not command.equals_no_case_ascii(pjl_command) { return none }

  rest = value[value.skip(0, " ")..]
  end = rest.find_in(padding) else rest.size
  if end > 0 and rest.skip(end, padding) == rest.size { rest[..end] } else { none }
}

// ## What a job needs

// An empty file that's paginated prints no sheet, so it needs no language.
pub fn needed_for(format: Format, contents: [u8]) -> Language? {
  claim (result is none) == (format.letter is 'f' | 'p' | 'r' and contents.size == 0)
  claim (result == some(:text))
    == (format.letter is 'f' | 'p' | 'r'
      and contents.size > 0
      and not is_recognized(format, contents))

  language = recognize(format, contents) else of_format(format)
  if language is :text and contents.is_empty() { none } else { language }
}

pub spec fn is_needed(language: Language, documents: [Document], files: Files) -> Bool {
  any document in documents {
    files.get(document.file) is some(contents)
      and needed_for(document.format, contents) == some(language)
  }
}

// Each language that these documents need, once.
pub fn needed_by(documents: [Document], files: Files) -> List<Language> {
  claim every language: Language {
    result.has(language) == is_needed(language, documents, files)
  }

  var needs = List<Language>()
  for document in documents {
    contents = files.get(document.file) else panic("a job has every file that it names")
    if needed_for(document.format, contents) is some(language) { needs.push_unique(language) }
  }

  needs
}

// ## What a printer speaks

// An agent that hasn't said what it speaks is offered jobs in any language.
pub type Spoken = unstated | only(List<Language>)

pub fn Spoken.has(self, language: Language) -> Bool {
  claim result == if self is :only(stated) { stated.has(language) } else { true }

  :only(stated) = self else return true
  stated.has(language)
}

// `needs` is none if they aren't known yet.
pub fn Spoken.covers(self, needs: List<Language>?) -> Bool {
  self is :unstated or (needs is some(known) and known.all(language => @has(language)))
}
