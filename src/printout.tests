import ./samples { add_job }
import ./state { State }

// Returns the pages of a job on paper of this size.
fn pages_of(size: Str, lines: Str, contents: Str) -> List<Text> {
  sheets_of(size, lines, contents).map(sheet => sheet.utf8_lossy())
}

fn sheets_of(size: Str, lines: Str, contents: [u8]) -> List<List<u8>> {
  var spool = State(), printed = List<List<u8>>()
  id = add_job(edit spool, "lp=plain:{size}", "Pann\n{lines}", number: 42, contents: contents)
  job = spool.jobs.get(id) else panic("it was just added")
  files = spool.files(id) else panic("it was just added")
  _ = print(job, files, :unstated, Moment.epoch() + 9h + 5m, fed => printed.push(match fed.part {
    :cover(text) => copy text.bytes
    :page(top, body) => concat([top, body.bytes()])
    :file(_, _) => panic("plain text is sent as pages")
  }))

  printed
}

test "a job that asks for a cover sheet gets one, however many copies it has" {
  cover = """
    ################################

      Ann Lee

      Job:     Budget for the next t
      Class:   Finance
      From:    ann@pc
      Number:  042 on lp
      Printed: 1970-01-01 09:05 UTC
    ################################

    """
  lines = "JBudget for the next ten years\nCFinance\nLAnn Lee\nfdf\nfdf\n"
  expect pages_of("32x10", lines, "text") == [cover, "text\n", "text\n"]
  expect pages_of("32x10", "L\nfdf\n", "")[0].contains("\n  ann\n\n  From:")
}

test "each page of headed text has the date, the title and its number" {
  pages = pages_of("40x10", "I4\nTMinutes\npdf\nNminutes.txt\n", "x\n".repeat(9))
  expect pages == [
    "1970-01-01 09:05 UTC  Minutes     Page 1\n\n{"x\n".repeat(8)}",
    "1970-01-01 09:05 UTC  Minutes     Page 2\n\nx\n",
  ]
  expect pages_of("40x10", "pdf\nNminutes.txt\n", "x")[0].contains("UTC  minutes.txt Page 1")
}

test "read as its file is, each heading has all of its title that the file's encoding has" (
  title: Text,
  is_source_name: Bool,
  last_line: List<u8>,
) {
  lines = "L\n{if is_source_name { "N" } else { "T" }}ë{title.replace("\n", " ")}Ł\npdf\n"
  first_page = "x\n".repeat(8)
  in_ascii = pages_of("40x10", lines, first_page + "x")
  contents = concat([first_page, "x", last_line])
  sheets = sheets_of("40x10", lines, contents)
  expect sheets[0] == in_ascii[0]  // The cover is always in UTF-8.

  for page in 1..=2 {
    (heading, wanted) = (sheets[page].cut('\n').0, in_ascii[page].cut('\n').0)
    if contents.utf8() is none {
      expect heading.map(byte => Char(byte))
        == wanted.char_list().map(char => if char is '\u{0}'..='ÿ' { char } else { '?' })
    } else {
      expect heading == wanted
    }
  }
}

test "a width and an indent apply to the instructions after them" {
  expect pages_of("20x10", "fdf\nW4\nI1\nfdf\nrdf\n", " abcde")
    == [" abcde\n", "  ab\n cde\n", "abcde\n"]
}

test "FORTRAN output is paginated by its first column" {
  expect pages_of("20x10", "rdf\n", "1one\r\n0two\r\n1three\r\n") == ["one\n\ntwo\n", "three\n"]
}

test "a wide line's bold type isn't printed over the rest of that line" {
  expect pages_of("20x10", "rdf\n", " ACCOUNT 1234        PAID IN FULL\n+ACCOUNT 1234\n next\n")
    == ["ACCOUNT 1234        \nPAID IN FULL\nACCOUNT 1234\nnext\n"]
}

test "a long file of numbered lines comes out whole, in each paginated format" {
  format = each("f", "p", "r")
  lines = List.filled_by(3_000, i => "line {i}")
  indent = if format == "r" { " " } else { "" }
  pages = pages_of("20x10", "{format}df\n", lines.map(line => "{indent}{line}\n").join(""))

  top = if format == "p" { 2 } else { 0 }
  expect pages.map(page => page.lines()[top..].join("\n"))
    == lines.chunks(10 - top).map(page => page.join("\n"))
}

test "every sheet fits the smallest paper" (name: Text, contents: Text) {
  label = name.replace("\n", " ")
  as_text = if languages.recognize(:text, contents) is none { "fdf\n" } else { "" }
  for page in pages_of(
    "20x10",
    "J{label}\nC{label}\nL{label}\nT{label}\n{as_text}pdf\nrdf\n",
    contents,
  ) {
    expect page.count("\n") <= 10
    expect page.lines().all(row => row.has('\r') or row.has(8) or row.char_count() <= 20)
  }
}
