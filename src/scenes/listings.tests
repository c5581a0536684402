// Reads the listings of the queue lp. `list` picks jobs, as it does in the request.
import ./clients { request }

// One job in a long listing. `status` is all that comes before its number, as in "ann: 1st,
// damaged".
pub data Entry { status: Text, number: Int }

pub fn long_listing(list: [u8] = "") -> List<Entry> {
  request(4, concat(["lp ", list])).lines().filter_map(line => {
    (status, rest) = line.cut_text("[job ")
    Entry { status: status.trim(), number: job_number(try rest) }
  })
}

// The owner and number of each job in a short listing.
pub fn short_listing(list: [u8] = "") -> List<(Text, Int)> {
  rows = request(3, concat(["lp ", list])).lines()[1..]
  rows.map(row => (copy row[7..17].trim_end(), job_number(row[18..])))
}

fn job_number(text: Str) -> Int { text[..3].parse_digits(10) else panic("it has three digits") }

pub fn statuses() -> List<Text> { long_listing().map(entry => entry.status) }

pub fn listed_numbers(list: [u8] = "") -> List<Int> {
  long_listing(list).map(entry => entry.number)
}

pub fn is_queued(count: Int) -> Bool { long_listing().size == count }
