// Reads one file from an LPD client, whether or not the client has said how large it is.
import tasks
import server/listener
import ./assembly

const min_uncounted_size = 1_000_000_000_000
const silence_after_empty_file = 2s

// What the size that a client announces says about its data file.
pub type Length = counted(Size) | uncounted(may_be_empty: Bool)

// A client that doesn't count its bytes announces a huge size or 0, which is also an empty file's.
pub fn length_of(announced: u64) -> Length {
  if announced == 0 { return :uncounted(may_be_empty: true) }
  if announced >= min_uncounted_size { return :uncounted(may_be_empty: false) }
  :counted(Int(announced))
}

pub data BadEndOfFile {}

// A client that couldn't read all of its file sends something other than 0 after it.
pub fn read_file(edit connection: listener.Connection, size: Size) -> List<u8> {
  // The file is exactly the next `size` bytes from the client, however they were split up.
  claim if succeeds {
    result.size == size and connection.consumed == old connection.consumed + result + [0]
  }

  contents = connection.read_exact(size)
  if connection.read_exact(1) != [0] { fail BadEndOfFile {} }
  contents
}

// Reads a file whose size isn't known. If it may be empty, a lone 0 is the mark at its end.
pub fn read_to_end(
  edit connection: listener.Connection,
  max_size: Int,
  may_be_empty: Bool,
) -> List<u8> {
  // **Rules 1 and 7.** Only the client's close ends the file, and it keeps every byte. After a
  // reset, a silence or a shutdown, the rest of it is missing. The one exception is an empty file's
  // lone 0.
  claim if succeeds {
    (connection.consumed == old connection.consumed + result
        and listener.Connection.read_some failed :closed)
      or (may_be_empty
        and result.size == 0
        and connection.consumed == old connection.consumed + [0]
        and last sends_no_more returned true)
  }

  // A lone 0 is kept as data only if the client was seen to send more.
  claim if succeeds and may_be_empty and result == [0] { sends_no_more returned false }

  var contents = List<u8>()
  loop {
    more = connection.read_some(64 << 10) catch :closed { return contents }
    is_first_zero = contents.is_empty() and more == [0]
    if may_be_empty and is_first_zero and sends_no_more(edit connection) { return [] }
    if more.size > max_size - contents.size { fail assembly.Refusal.too_large }
    contents.extend(more)
  }
}

// Whether the client closes the connection or stays silent, as it does after an empty file.
fn sends_no_more(edit connection: listener.Connection) -> Bool {
  claim connection.consumed == old connection.consumed
  claim if succeeds {
    result
      == (listener.Connection.wait_for_input_or(timeout: 2s) returned :timed_out
        or listener.Connection.wait_for_input_or failed :closed)
  }

  outcome = connection.wait_for_input_or(
    tasks.Notify(),
    silence_after_empty_file,
    () => false,
  ) catch :closed {
    return true
  }

  // The end of a large job's time looks like silence, but may cut it short.
  if tasks.is_canceled() { fail listener.EndReason.idle }
  outcome is :timed_out
}
