// Turns a job into what a printer is sent.
import ./assembly { Files }
import ./control { Document, Format }
import ./jobs { Job }
import ./pages { Pages }
import ./queues { Paper }
import ./rows { Layout }

// A page is one sheet of plain text. A file is in a printer's own language, and is left as it came.
pub type Part = page(List<u8>) | file(Format, [u8])

// Passes each part to `emit`, in the order that they're to be printed.
pub fn print<E>(job: Job, files: Files, emit: fn(Part) fails E) fails E {
  for document in job.control.documents {
    contents = files.get(document.file) else panic("a job has every file that it names")
    for _ in 0..document.copies { print_document(document, contents, job.paper, emit) }
  }
}

fn print_document<E>(document: Document, contents: [u8], paper: Paper, emit: fn(Part) fails E)
    fails E {
  match document.format {
    :text | :headed_text | :fortran => {
      is_utf8 = contents.utf8() is not none
      layout = Layout.fit(paper.columns, document.width, document.indent, is_utf8)
      for page in Pages(contents, layout, paper.lines) { emit(:page(page.bytes())) }
    }
    :raw | :postscript | :cif | :dvi | :plot | :ditroff | :troff | :raster =>
      emit(:file(document.format, contents))
  }
}
