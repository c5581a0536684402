// Damages the spool's files.
import random
import sim
import server/scenarios { send_sigterm, start, wait }
import ./clients { pdf, submit }
import ./printers { large }

// Replaces a text in the store's tables with another of the same size.
pub fn edit_tables(text: [u8], replacement: [u8]) {
  expect scenarios.main_host().edit_disk(disk => {
    var was_found = false
    for path, edit contents in disk.files {
      at = contents.find_bytes(text) else continue
      if not path.ends_with(".table") { continue }
      for offset, byte in replacement { contents[at + offset] = byte }
      was_found = true
    }

    was_found
  })
}

pub fn garbled(text: Str) -> Text { "!{text[1..]}" }

// Stops the spool, changes a byte of each of these texts in the store's tables, and starts it.
pub fn damage_on_disk(texts: [Text]) {
  // The store stops a task that reads a damaged row with a panic, and the spool keeps trying them.
  if not texts.is_empty() { sim.allow_panics(100) }

  // This job pushes the others' files out of the log, and into the tables.
  expect submit("tags", 999, "Pcy\nldf\n", large())
  wait(1m)
  send_sigterm()
  for text in texts { edit_tables(text, garbled(text)) }
  start([])
}

// Smaller files share a block of the store's, and are damaged together. This one won't compress, so
// its text can be found there.
pub fn text_of_job(id: Int) -> Text {
  var rng = random.new(u64(id)), text = ""
  for _ in 0..5_000 { text.push_char(Char(u8('#' + rng.below(90)))) }
  text
}

pub fn submit_damaged_pdf_and_two_more() {
  expect submit("lp", 1, "Pann\nfdf\n", "{pdf}{large()}the middle{large()}")
  for number in 2..=3 { expect submit("lp", number, "Pbob\nfdf\n", "hello\n") }
  damage_on_disk(["the middle"])
}
