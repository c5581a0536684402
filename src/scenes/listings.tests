// Reads a queue's listing.
import ./clients { request }

pub fn is_queued(count: Int) -> Bool { request(4, "lp").count("[job ") == count }

pub fn is_listed(status: Str) -> Bool { request(4, "lp").contains("ann: {status} ") }

pub fn status_lines() -> List<Text> {
  request(4, "lp")
    .lines()
    .filter(line => line.contains("[job "))
    .map(line => copy line.cut('[').0.trim())
}

// The owner and number of each job in a short listing.
pub fn listed_for(list: [u8]) -> List<Text> {
  request(3, concat(["lp ", list])).lines()[1..].map(line => line.words().list()[1..3].join(" "))
}

pub fn numbers_listed_for(list: [u8]) -> List<Text> {
  request(4, concat(["lp ", list])).split_text("[job ").list()[1..].map(rest => copy rest[..3])
}
