// Describes a queue, in the layout that BSD's lpq made familiar.
import ./control { Document }
import ./jobs { Job, JobId, Selector }
import ./languages { Language }
import ./legacy_text { fit }
import ./state { State }

pub type Detail = short | long

const short_heading = "Rank   Owner      Job  Files                                 Total Size\n"

// Passes the listing to `emit`, a job at a time. With no selectors, it shows every job.
pub fn list<E>(
  spool: State,
  queue: Str,
  selectors: [Selector],
  detail: Detail,
  now: Moment,
  emit: fn(Str) fails E,
) fails E {
  var place = 0, is_first = true
  for row in spool.jobs.all() {
    job = row.value()
    if job.queue != queue { continue }
    printer = spool.active_printer(row.key(), now)
    if printer is none { place += 1 }
    if not selectors.is_empty() and not job.is_selected_by(selectors) { continue }

    rank = if printer is none { ordinal(place) } else { "active" }
    match detail {
      :short => emit("{if is_first { short_heading } else { "" }}{short_entry(job, rank)}")
      :long => emit(long_entry(spool, row.key(), job, rank, printer))
    }

    is_first = false
  }

  if is_first { emit("no entries\n") }
}

fn short_entry(job: Job, rank: Str) -> Text {
  files = job.control.documents.map(document => name_of(document)).join(", ")
  number = job.control.number.zero_pad(3)
  "{rank.pad_end(6)} {job.control.owner.pad_end(10)} {number}  {fit(files, 37)} {job.size()} bytes\n"
}

fn long_entry(spool: State, id: JobId, job: Job, rank: Str, printer: Text?) -> Text {
  status = if printer is some(name) {
    "on {name}"
  } else if spool.is_damaged(id) {
    "damaged"
  } else {
    "waiting for {job.paper.name}{language_note(spool.needs(id, job))}"
  }

  summary = "{job.control.owner}: {rank}, {status}"
  var entry = "\n{summary.pad_end(40)} [job {job.number_and_host()}]\n"
  for document in job.control.documents {
    copies = if document.copies > 1 { "{document.copies} copies of " } else { "" }
    name = "{copies}{name_of(document)}"
    entry.add("        {name.pad_end(32)} {job.file_sizes[document.file]} bytes\n")
  }

  for (name, reason) in spool.rejections_of(id) {
    entry.add("        rejected by {name}: {reason}\n")
  }

  entry
}

// Nothing is said about a job that needs only text.
fn language_note(needs: List<Language>?) -> Text {
  known = needs else return ""
  if known.all(language => language is :text) { return "" }
  " ({known.map(language => language.name).sorted().join(", ")})"
}

// A client leaves the name blank when it prints from a pipe.
fn name_of(document: Document) -> Text {
  if document.source.is_empty() { "(standard input)" } else { document.source }
}

fn ordinal(place: Int) -> Text {
  suffix = match (place / 10 % 10, place % 10) {
    (1, _) => "th"
    (_, 1) => "st"
    (_, 2) => "nd"
    (_, 3) => "rd"
    else => "th"
  }

  "{place}{suffix}"
}

expect [1, 2, 3, 4, 11, 21, 112].map(place => ordinal(place)).join(" ")
  == "1st 2nd 3rd 4th 11th 21st 112th"
