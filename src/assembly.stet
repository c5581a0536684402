// Puts a job together from its control file and its data files, which arrive in any order.
import ./control { Control, FileName }

pub const max_job_size = 64 << 20
const max_files = 100

pub type Files = Map<FileName, Frozen<List<u8>>>

// A whole job. Only this module can make one, and the spool accepts nothing else.
pub type Submission { pub readonly control: Control, pub readonly files: Files }
  // **Rule 1.** Every file that the job names is there.
  claim every document in @control.documents { @files.has(document.file) }

pub fn Submission.file_sizes(self) -> Map<FileName, Size> {
  claim every name: FileName { result.get(name) == @files.get(name)?.size }
  claim result.values().sum() == @files.values().sum(file => file.size)

  var sizes = Map<FileName, Size>()
  for name, contents in @files { sizes[name] = contents.size }
  sizes
}

// What has arrived on one connection, and isn't part of a whole job yet.
pub type Assembly { pub readonly control: Control? = none, pub readonly files: Files = Map() }

pub type Refusal = job_unfinished | too_many_files | too_large

pub fn Assembly.new() -> Assembly { Assembly {} }

pub fn Assembly.is_empty(self) -> Bool { @control is none and @files.is_empty() }

pub fn Assembly.size(self) -> Int { @files.values().sum(contents => contents.size) }

// The largest data file that may arrive next under this name.
pub fn Assembly.room_for(self, name: FileName) -> Int {
  max_job_size - @size() + (@files.get(name)?.size else 0)
}

pub fn Assembly.add_control(edit self, take control: Control) fails Refusal {
  claim succeeds == (old @control is none)
  claim if succeeds { @control == some(old control) }
  claim identical(@files, old @files)

  if @control is not none { fail Refusal.job_unfinished }
  @control = control
}

// Whether these files come to at most 64 MiB, once the one with this name has this size.
pub spec fn would_fit(files: Files, name: FileName, size: Int) -> Bool {
  files.values().sum(file => file.size) - (files.get(name)?.size else 0) + size <= 64 << 20
}

// A file that's sent again replaces the first one.
pub fn Assembly.add_file(edit self, name: FileName, take contents: Frozen<List<u8>>) fails Refusal {
  // It's refused only if the job would have over 64 MiB or 100 files.
  claim succeeds
    == (would_fit(old @files, name, old contents.size)
      and (old @files.size < 100 or (old @files).has(name)))

  claim if succeeds { @files.values().sum(file => file.size) <= 64 << 20 }
  claim if succeeds { @files.get(name) == some(old contents) }
  claim every other: FileName {
    if other != name { @files.get(other) == (old @files).get(other) }
  }

  claim @control == old @control

  if contents.size > @room_for(name) { fail Refusal.too_large }
  if @files.size >= max_files and not @files.has(name) { fail Refusal.too_many_files }
  @files[name] = contents
}

// Takes the job out if it's whole. Files that it doesn't name stay, for a later control file.
pub fn Assembly.take_job(edit self) -> Submission? {
  // A job is whole exactly when its control file and each file that it names have arrived.
  claim (result is not none)
    == (old @control is some(waiting)
      and waiting.documents.all(document => (old @files).has(document.file)))

  // It's made of what arrived, and can't be taken a second time.
  claim if result is some(job) {
    old @control == some(job.control)
      and @control is none
      and every document in job.control.documents {
        job.files.get(document.file) == (old @files).get(document.file)
      }
  }

  claim if result is none { identical(self, old self) }

  control = try copy @control
  if not control.documents.all(document => @files.has(document.file)) { return none }

  var files = copy @files
  files.retain((name, _) => control.documents.any(document => document.file == name))
  @files.retain((name, _) => not files.has(name))
  @control = none
  Submission { control, files }
}
