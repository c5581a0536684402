// Turns a job into what a printer is sent.
import time
import ./assembly { Files }
import ./control { Document, Format }
import ./feed { Fed, Feed }
import ./fortran
import ./jobs { Job }
import ./languages { Spoken }
import ./legacy_text { fit }
import ./pages { Pages }
import ./queues { Paper }
import ./rows { Layout, wording }

const heading_rows = 2

// What a printer has to be fed for one copy of a document.
spec fn text_of_copy(format: Format, contents: [u8]) -> [u8] {
  if languages.is_recognized(format, contents) { return contents }
  match format {
    :text | :headed_text => wording(contents)
    :fortran => fortran.wording_of(contents)
    else => contents
  }
}

spec fn repeated(text: [u8], times: Int) -> [u8] {
  if times <= 0 { [] } else { repeated(text, times - 1) + text }
}

spec fn text_of_documents(documents: [Document], files: Files) -> [u8] {
  documents.flat_map(document => match files.get(document.file) {
    some(contents) => repeated(text_of_copy(document.format, contents), document.copies)
    none => []
  })
}

// Passes each part to `emit`, in the order that they're to be printed.
pub fn print<E>(job: Job, files: Files, spoken: Spoken, now: Moment, emit: fn(Fed) fails E) -> Feed
    fails E {
  // **Rule 9.** That goes for the cover too.
  claim before Feed.put(_, part) {
    if spoken is :only(stated) { stated.has(feed.language_of(part)) }
  }

  // **Rules 4 and 10.** The printer is fed every copy of every document, in order, and no other
  // text.
  claim if succeeds {
    result.text == text_of_documents(job.control.documents, files)
  }

  claim Feed.new.calls.size <= 1

  // No line is lost off the bottom of a sheet, even under a heading.
  claim before Feed.put(_, part) {
    if part is :page(top, body) {
      body.rows.size + (if top.is_empty() { 0 } else { 2 }) <= job.paper.lines
    }
  }

  needs = languages.needed_by(job.control.documents, files)
  if not spoken.covers(needs) {
    panic("a job is offered only to a printer that speaks its languages")
  }

  var out = Feed()
  if job.control.cover_for is some(name) and spoken.has(:text) {
    out.put(:cover(cover_sheet(job, name, now)), emit)
  }

  for done, document in job.control.documents {
    invariant out.text == text_of_documents(job.control.documents[..done], files)

    contents = files.get(document.file) else panic("a job has every file that it names")
    spec earlier = out.text
    for copies in 0..document.copies {
      invariant out.text == earlier + repeated(text_of_copy(document.format, contents), copies)

      print_document(edit out, document, contents, job.paper, spoken, now, emit)
    }
  }

  out
}

// As in the RFC, an indent applies only to `:text`, and a width doesn't apply to `:fortran`.
fn print_document<E>(
  edit out: Feed,
  document: Document,
  contents: [u8],
  paper: Paper,
  spoken: Spoken,
  now: Moment,
  emit: fn(Fed) fails E,
) fails E {
  claim if succeeds {
    out.text == old out.text + text_of_copy(document.format, contents)
  }

  claim before Feed.put(_, part) {
    spoken is :unstated
      or languages.needed_for(document.format, contents) == some(feed.language_of(part))
  }

  claim before Feed.put(_, part) {
    if part is :page(top, body) {
      body.rows.size + (if top.is_empty() { 0 } else { 2 }) <= paper.lines
    }
  }

  // **Rule 10.** A recognized file is one part, with all of its bytes.
  claim if succeeds and languages.is_recognized(document.format, contents) {
    Feed.put.calls.size == 1
  }

  claim before Feed.put(_, part) {
    if languages.is_recognized(document.format, contents) {
      part is :file(language, bytes)
        and bytes == contents
        and if spoken is :unstated {
          language is :raw
        } else {
          languages.recognize(document.format, contents) == some(language)
        }
    }
  }

  if languages.recognize(document.format, contents) is some(language) {
    // An agent that hasn't said what it speaks may not know the language's name.
    return out.put(:file(if spoken is :unstated { :raw } else { language }, contents), emit)
  }

  match document.format {
    :text => {
      layout = layout_for(contents, paper, document.width, document.indent)
      print_pages(edit out, Pages(contents, layout, paper.lines), _ => [], emit)
    }
    :headed_text => {
      layout = layout_for(contents, paper, document.width)
      title = if document.title.is_empty() { document.source } else { document.title }
      body = Pages(contents, layout, paper.lines - heading_rows)
      print_pages(
        edit out,
        body,
        number => legacy_text.encode(heading(title, number, paper, now), layout.is_utf8),
        emit,
      )
    }
    :fortran => {
      plain = fortran.to_plain(contents)
      layout = layout_for(plain, paper, paper.columns)
      print_pages(edit out, Pages(plain, layout, paper.lines), _ => [], emit)
    }
    :raw | :postscript | :cif | :dvi | :plot | :ditroff | :troff | :raster =>
      out.put(:file(languages.of_format(document.format), contents), emit)
  }
}

// `heading_for` is given each page's number, from 1.
fn print_pages<E>(
  edit out: Feed,
  body: Pages,
  heading_for: fn(Int) -> List<u8>,
  emit: fn(Fed) fails E,
) fails E {
  claim if succeeds { out.text == old out.text + wording(body.rest) }

  spec whole = out.text + wording(body.rest)
  for index, page in copy body {
    invariant out.text + wording(_rest.rest) == whole

    out.put(:page(heading_for(index + 1), page), emit)
  }
}

fn layout_for(text: [u8], paper: Paper, width: Size, indent: Size = 0) -> Layout {
  Layout.fit(paper.columns, width, indent, is_utf8: text.utf8() is not none)
}

fn heading(title: Str, page_number: Int, paper: Paper, now: Moment) -> Text {
  page = " Page {page_number}"
  "{fit("{stamp(now)}  {title}", paper.columns - page.size)}{page}\n\n"
}

// Its rows are cut to the paper's width, so that it's always a single sheet.
fn cover_sheet(job: Job, name: Str, now: Moment) -> Text {
  control = job.control
  bar = "#".repeat(job.paper.columns)
  details = [
    ("Job", control.job_name),
    ("Class", control.class),
    ("From", "{control.owner}@{control.host}"),
    ("Number", "{control.number.zero_pad(3)} on {job.queue}"),
    ("Printed", stamp(now)),
  ]

  var sheet: List<Text> = [bar, "", "  {if name.is_empty() { control.owner } else { name }}", ""]
  for (label, value) in details {
    if not value.is_empty() { sheet.push("  {"{label}:".pad_end(9)}{value}") }
  }

  sheet.push(bar)
  sheet.map(row => "{fit(row, job.paper.columns).trim_end()}\n").join("")
}

fn stamp(now: Moment) -> Text {
  clock = time.time_of_day(now)
  "{time.date(now)} {clock.hour.zero_pad(2)}:{clock.minute.zero_pad(2)} UTC"
}
