// Turns a job into what a printer is sent.
import time
import ./assembly { Files }
import ./control { Document, Format }
import ./fortran
import ./jobs { Job }
import ./legacy_text { fit }
import ./pages { Pages }
import ./queues { Paper }
import ./rows { Layout }

const heading_rows = 2

// A page is one sheet of plain text. A file is in a printer's own language, and is left as it came.
pub type Part = page(List<u8>) | file(Format, [u8])

// Passes each part to `emit`, in the order that they're to be printed.
pub fn print<E>(job: Job, files: Files, now: Moment, emit: fn(Part) fails E) fails E {
  if job.control.cover_for is some(name) { emit(:page(cover_sheet(job, name, now).into_bytes())) }
  for document in job.control.documents {
    contents = files.get(document.file) else panic("a job has every file that it names")
    for _ in 0..document.copies { print_document(document, contents, job.paper, now, emit) }
  }
}

// As in the RFC, an indent applies only to `:text`, and a width doesn't apply to `:fortran`.
fn print_document<E>(
  document: Document,
  contents: [u8],
  paper: Paper,
  now: Moment,
  emit: fn(Part) fails E,
) fails E {
  match document.format {
    :text => {
      layout = layout_for(contents, paper, document.width, document.indent)
      for page in Pages(contents, layout, paper.lines) { emit(:page(page.bytes())) }
    }
    :headed_text => {
      layout = layout_for(contents, paper, document.width)
      title = if document.title.is_empty() { document.source } else { document.title }
      for index, page in Pages(contents, layout, paper.lines - heading_rows) {
        emit(:page(concat([heading(title, index + 1, paper, now), page.bytes()])))
      }
    }
    :fortran => {
      plain = fortran.to_plain(contents)
      layout = layout_for(plain, paper, paper.columns)
      for page in Pages(plain, layout, paper.lines) { emit(:page(page.bytes())) }
    }
    :raw | :postscript | :cif | :dvi | :plot | :ditroff | :troff | :raster =>
      emit(:file(document.format, contents))
  }
}

fn layout_for(text: [u8], paper: Paper, width: Size, indent: Size = 0) -> Layout {
  Layout.fit(paper.columns, width, indent, is_utf8: text.utf8() is not none)
}

fn heading(title: Str, page_number: Int, paper: Paper, now: Moment) -> Text {
  page = " Page {page_number}"
  "{fit("{stamp(now)}  {title}", paper.columns - page.size)}{page}\n\n"
}

// Its rows are cut to the paper's width, so that it's always a single sheet.
fn cover_sheet(job: Job, name: Str, now: Moment) -> Text {
  control = job.control
  bar = "#".repeat(job.paper.columns)
  details = [
    ("Job", control.job_name),
    ("Class", control.class),
    ("From", "{control.owner}@{control.host}"),
    ("Number", "{control.number.zero_pad(3)} on {job.queue}"),
    ("Printed", stamp(now)),
  ]

  var sheet: List<Text> = [bar, "", "  {if name.is_empty() { control.owner } else { name }}", ""]
  for (label, value) in details {
    if not value.is_empty() { sheet.push("  {"{label}:".pad_end(9)}{value}") }
  }

  sheet.push(bar)
  sheet.map(row => "{fit(row, job.paper.columns).trim_end()}\n").join("")
}

fn stamp(now: Moment) -> Text {
  clock = time.time_of_day(now)
  "{time.date(now)} {clock.hour.zero_pad(2)}:{clock.minute.zero_pad(2)} UTC"
}
