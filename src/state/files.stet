// Keeps each job's data files, in chunks.
part of state

const chunk_size = 64 << 10

fn chunk_count(size: Size) -> Size { size.ceil_div(chunk_size) }

// Whether the spool has this file for this job, byte for byte.
pub spec fn State.has_file(self, id: JobId, name: FileName, contents: [u8]) -> Bool {
  @jobs.row(id) is some(job)
    and job.file_sizes.get(name) is some(size)
    and size == contents.size
    and @has_chunks(id, name, contents)
}

spec fn State.has_chunks(self, id: JobId, name: FileName, contents: [u8]) -> Bool {
  every position in 0..contents.size.ceil_div(chunk_size) {
    @chunks.row((id, name, position)) is some(chunk) and chunk.bytes == piece(contents, position)
  }
}

spec fn piece(contents: [u8], position: Int) -> [u8] {
  require 0 <= position * chunk_size <= contents.size

  contents[position * chunk_size..min((position + 1) * chunk_size, contents.size)]
}

fn State.save_file(edit self, id: JobId, name: FileName, contents: [u8]) {
  claim @has_chunks(id, name, contents)
  claim every key: ChunkKey {
    if key.0 != id or key.1 != name { @chunks.row(key) == (old @chunks).row(key) }
  }

  claim identical(self, State { ..old self, chunks: @chunks })

  for position in 0..chunk_count(contents.size) {
    invariant every earlier in 0..position {
      @chunks.row((id, name, earlier)) is some(chunk) and chunk.bytes == piece(contents, earlier)
    }

    bytes = contents[position * chunk_size..].first_items(chunk_size)
    @chunks.insert((id, name, position), Chunk { bytes })
  }
}

fn State.read_file(self, id: JobId, name: FileName, size: Size) -> List<u8> {
  claim every saved: List<u8> {
    if saved.size == size and @has_chunks(id, name, saved) { result == saved }
  }

  var contents = List<u8>()
  contents.reserve(size)
  for position in 0..chunk_count(size) {
    invariant every saved: List<u8> {
      if saved.size == size and @has_chunks(id, name, saved) {
        contents == saved[..min(position * chunk_size, size)]
      }
    }

    chunk = @chunks.get((id, name, position)) else panic("a job's files are saved whole")
    contents.extend(chunk.bytes)
  }

  if contents.size != size { panic("a job's files are saved whole") }
  contents
}

// Reads a job's files from the disk, or returns none if the job is gone.
pub fn State.files(self, id: JobId) -> Files? {
  claim (result is none) == (@jobs.row(id) is none)

  // **Rule 3.** Each file comes back just as `accept` saved it.
  claim every name: FileName {
    every saved: List<u8> {
      if result is some(files) and @has_file(id, name, saved) {
        files.get(name) is some(contents) and contents[..] == saved
      }
    }
  }

  job = try @jobs.get(id)
  var files = Files()
  for name, size in job.file_sizes { files[name] = Frozen.of(@read_file(id, name, size)) }
  files
}
