// These tests run the real main on a simulated network, disk and clock. scenes/ has their helpers.
import server/scenarios {
  checkpoint, close, connect_to, kill, power_loss, send_sigterm, set_disk_fault, start, wait,
  write_bytes,
}
import ./scenes/clients {
  announce, begin, hang_up, is_acked, is_refused, pdf, request, send_control, send_data,
  stays_silent, submit, submit_as, submit_files,
}
import ./scenes/disk {
  damage_on_disk, edit_tables, garbled, submit_damaged_pdf_and_two_more, text_of_job,
}
import ./scenes/listings { is_queued, listed_numbers, short_listing, statuses }
import ./scenes/printers {
  ask_without_reading, begin_large_job, collect_for_14_minutes, large, next_job, read_on, say,
  sign_in, sign_in_hall_again, sign_in_speaking,
}
import ./scenes/replies { file_part, job_reply, one_line, raw_job }

with scenarios

const settings: List<Str> = [
  "PRINTERS=hall:hall-0123456789abcdef,attic:attic-0123456789abcdef", "--listen", "127.0.0.1:8090",
  "--agents", "127.0.0.1:9515", "--queue", "lp=a4", "--queue", "tags=labels:20x10",
]

fn with_server(scenario: fn()) { scenarios.run(main, settings: settings, scenario) }

// The program wrote this folder before it knew languages, and only its spare room is left out. Job
// 1 prints the PDF on lp, and job 2 prints "^XA^XZ" and "hello\n" on tags, all as `f`.
const old_data = embed "old_data/"

// The build that wrote `old_data` wrote this folder too. In this one, jobs 1 and 2 each print a PDF
// on lp, and job 1's has 5 KB.
const old_long_pdf = embed "old_long_pdf/"

fn with_data(folder: [(Str, [u8])], scenario: fn()) {
  paths = folder.map(((name, _)) => "data/{name}")
  var files = List<(Str, [u8])>()
  for position, (_, bytes) in folder { files.push((paths[position], bytes)) }
  scenarios.run(main, settings: settings, files: files, scenario)
}

fn has_restarted(since: scenarios.Checkpoint) -> Bool { since.output().contains("listening") }

const every_language = "text pdf pcl pclxl zpl raw postscript cif dvi plot ditroff troff raster"

test "a new queue is empty, and one that wasn't set up is unknown" {
  with_server(() => {
    expect request(3, "lp") == "no entries\n"
    expect request(4, "plotter") == "plotter: unknown queue\n"
  })
}

test "a request to start printing, or a line that isn't a request, just closes the connection" {
  with_server(() => {
    expect request(1, "lp") == ""
    expect request(9, "lp") == ""
    expect request(3, "") == ""
  })
}

// ## Receiving

test "a job is queued when its last file arrives, whichever that is" {
  with_server(() => {
    expect begin("a", "lp") and send_control("a", 1, "Pann\nfone\nftwo\n")
    expect send_data("a", "two", "2")
    expect is_queued(0)
    expect send_data("a", "one", "1")
    expect is_queued(1)

    expect send_data("a", "one", "1") and send_control("a", 2, "Pann\nfone\n")
    power_loss()
    start([])
    expect is_queued(2)
  })
}

test "a job of 100 files is printed whole after a power failure" {
  with_server(() => {
    names = List.filled_by(100, i => "df{i}")
    expect begin("a", "lp")
    for name in reverse names { expect send_data("a", name, "<{name}>") }
    expect send_control("a", 1, "Pann\n{names.map(name => "l{name}\n").join("")}")
    power_loss()
    start([])

    sign_in("hall")
    parts = names.map(name => "FILE raw {name.size + 2}\n<{name}>")
    expect say("hall", "NEXT a4") == "JOB 1 a4\n{parts.join("")}END\n"
  })
}

test "a job can't be finished with another connection's file, or one from before an abort" {
  with_server(() => {
    expect submit("lp", 1, "Pann\nfdf\n", "whole")
    expect begin("a", "lp") and send_data("a", "df", "ann's")
    expect begin("b", "lp") and send_control("b", 2, "Pbob\nfdf\n")
    expect is_acked("a", "\u{1}\n") and send_control("a", 2, "Pann\nfdf\n")
    for client in ["a", "b"] { close(client) }
    expect is_queued(1)
  })
}

test "an abort drops the unfinished job, and not one that was already acknowledged" {
  with_server(() => {
    expect begin("a", "lp") and send_control("a", 1, "Pann\nfdf\n") and send_data("a", "df", "one")
    expect send_control("a", 2, "Pann\nfdf\n") and is_acked("a", "\u{1}\n")
    expect send_data("a", "df", "two")
    hang_up("a")
    expect listed_numbers() == [1]
  })
}

test "a data file belongs to the first job that's completed with it" {
  with_server(() => {
    expect begin("a", "lp") and send_data("a", "df", "text")
    for number in 1..=2 { expect send_control("a", number, "Pann\nfdf\n") }
    since = checkpoint()
    hang_up("a")
    expect listed_numbers() == [1]
    expect since.was_logged("dropped an unfinished job for lp")
  })
}

test "a file that's cut short or badly ended isn't printed" {
  with_server(() => {
    for client in ["cut", "bad"] {
      expect begin(client, "lp") and send_control(client, 1, "Pann\nfdf\n")
      expect is_acked(client, "\u{3}4 df\n")
    }

    expect not is_acked("cut", "abc")
    close("cut")
    expect is_refused("bad", "abcd\u{1}")
    expect is_queued(0)
  })
}

test "a file of unknown size ends when the connection does" {
  with_server(() => {
    expect begin("a", "lp") and send_control("a", 1, "Pann\nfdf\n")
    expect is_acked("a", "\u{3}0 df\n") and not is_acked("a", "some\u{0}text")
    expect is_queued(0)
    close("a")
    sign_in("hall")
    expect say("hall", "NEXT a4") == "JOB 1 a4\nPAGE 9\nsometext\nEND\n"
  })
}

test "a file of unknown size isn't ended by its client's silence, or by a shutdown" {
  is_shutdown = each(false, true)
  with_server(() => {
    expect begin("a", "lp") and send_control("a", 1, "Pann\nfdf\n")
    expect is_acked("a", "\u{3}0 df\n") and not is_acked("a", "the first half")
    if is_shutdown {
      send_sigterm()
      start([])
    } else {
      expect not write_bytes("a", "", 45s).is_closed()
      reply = write_bytes("a", "", 10s)
      expect reply.is_closed() and reply.bytes().is_empty()
    }

    expect is_queued(0)
  })
}

test "an empty file is acknowledged after two seconds, and its job is kept" {
  with_server(() => {
    expect begin("a", "lp") and is_acked("a", "\u{3}0 dfA001pc\n")
    expect write_bytes("a", [0], 1.9s).bytes().is_empty()
    expect write_bytes("a", "", 200ms).bytes() == [0]
    expect send_data("a", "dfB001pc", "real\n")
    expect send_control("a", 1, "Pann\nfdfA001pc\nfdfB001pc\n")
    power_loss()
    start([])

    expect is_queued(1) and request(3, "lp").ends_with(" 5 bytes\n")
    expect next_job() == one_line(1, "real")
  })
}

test "an empty file prints no sheet if it's text, and is otherwise a part of size 0" {
  (format, parts) = each(("f", ""), ("p", ""), ("r", ""), ("l", "FILE raw 0\n"))
  with_server(() => {
    announce("a", format, 0)
    stays_silent("a", [0], 100ms)
    close("a")
    expect next_job() == "JOB 1 a4\n{parts}END\n"
  })
}

test "a file of unknown size may begin and end with zeros" {
  with_server(() => {
    announce("a", "l", 0)
    stays_silent("a", [0, 0, 'A'], 3s)
    expect next_job() == "NONE\n"
    stays_silent("a", "B", 100ms)
    close("a")
    expect next_job() == raw_job(1, [0, 0, 'A', 'B']) and say("hall", "DONE 1") == "OK\n"

    announce("b", "l", 0)
    stays_silent("b", [0], 500ms)
    stays_silent("b", ['A', 0], 100ms)
    close("b")
    expect next_job() == raw_job(2, [0, 'A', 0])
  })
}

// A client sends a byte and then pauses for 200 ms, or is silent for three seconds.
type Beat = zero | letter | stall
type Beats = List<Beat> where it.size <= 6
type HugeSize = u64 where it >= 1_000_000_000_000

test "however its bytes are timed, a file is all that was sent, unless it's a lone 0" (
  beats: Beats,
  huge_size: HugeSize?,
) {
  with_server(() => {
    var sent = List<u8>()
    announce("a", "l", huge_size else 0)
    for beat in beats {
      if beat is not :stall {
        sent.push(if beat is :zero { 0 } else { 'A' })
        stays_silent("a", sent.last_items(1), 200ms)
      } else if sent == [0] and huge_size is none {
        expect write_bytes("a", "", 3s).bytes() == [0] and is_queued(1)
        break
      } else {
        stays_silent("a", "", 3s)
        expect is_queued(0)
      }
    }

    close("a")
    expect next_job() == raw_job(1, if sent == [0] and huge_size is none { [] } else { sent })
  })
}

test "a huge size means that the client doesn't count its bytes" {
  size: u64 = each(1_000_000_000_000, 125_899_906_843_000, 18_446_744_073_709_551_615)
  with_server(() => {
    announce("a", "f", size)
    stays_silent("a", "hello\n", 100ms)
    close("a")
    expect next_job() == one_line(1, "hello")
  })
}

test "after a huge size, a lone 0 isn't an empty file" {
  with_server(() => {
    announce("a", "l", 125_899_906_843_000)
    stays_silent("a", [0], 3s)
    stays_silent("a", "A", 100ms)
    close("a")
    expect next_job() == raw_job(1, [0, 'A'])
  })
}

test "an unknown queue, a bad line and a file that's too large are refused" {
  with_server(() => {
    expect is_refused("a", "\u{2}plotter\n")
    for line in [
      "\u{7}\n",
      "\u{3}-1 df\n",
      "\u{3}5\n",
      "\u{2}65537 cfA001pc\n",
      "\u{3}67108865 df\n",
      "\u{3}999999999999 df\n",
      "\u{3}18446744073709551616 df\n",
      "\u{2}1000000000000 cfA001pc\n",
    ] {
      expect begin("a", "lp") and is_refused("a", line)
    }

    expect begin("a", "lp") and is_acked("a", "\u{2}4 cfA001pc\n")
    expect is_refused("a", "Hpc\n\u{0}")
  })
}

test "a control file may have exactly 64 KiB" {
  with_server(() => {
    lines = "Pann\nfdf\nU".pad_end((64 << 10) - "Hpc\n".size, 'x')
    expect submit("lp", 1, lines, "text") and is_queued(1)
  })
}

test "a file of unknown size is refused at its line if the sender has no room for another job" {
  with_server(() => {
    expect begin("many", "lp")
    for number in 0..1_000 {
      expect send_control("many", number, "Pann\nfdf\n") and send_data("many", "df", "text")
    }

    for size in [125_899_906_843_000, 0] {
      since = checkpoint()
      expect begin("a", "lp") and send_control("a", 1, "Pann\nfdf\n")
      expect is_refused("a", "\u{3}{size} df\n") and since.was_logged("over_quota")
    }

    expect next_job() == one_line(1, "text") and say("hall", "DONE 1") == "OK\n"
    announce("a", "f", 125_899_906_843_000)
    stays_silent("a", "hello\n", 100ms)
    close("a")
    expect is_queued(1_000)

    // The room may also go while a file waits for its turn.
    expect next_job() == one_line(2, "text") and say("hall", "DONE 2") == "OK\n"
    for client in ["a", "b"] { announce(client, "l", 0) }
    expect begin("c", "lp") and not is_acked("c", "\u{3}0 df\n")
    expect submit("lp", 1, "Pann\nfdf\n", "text")
    expect begin("d", "lp") and is_refused("d", "\u{3}0 df\n")
    close("a")
    expect is_refused("c", "")
  })
}

test "a job that can't be saved is refused" {
  with_server(() => {
    set_disk_fault(:full)
    expect not submit("lp", 1, "Pann\nfdf\n", "text")
    expect is_queued(0)
    set_disk_fault(:ok)
    expect submit("lp", 1, "Pann\nfdf\n", "text")
  })
}

test "one sender's large jobs take turns, and don't hold up small ones" {
  unknown_size = each(0, 1_000_000_000_000)
  with_server(() => {
    for client in ["a", "b", "c", "d"] { expect begin(client, "lp") }
    expect is_acked("a", "\u{3}2000000 df\n") and is_acked("b", "\u{3}{unknown_size} df\n")
    expect not is_acked("c", "\u{3}2000000 df\n")
    expect submit("lp", 1, "Pann\nfdf\n", "small")

    close("a")
    expect is_acked("c", "")
    expect not is_acked("d", "\u{3}2000000 df\n")
    for client in ["b", "c"] { expect not is_acked(client, "more") }
    wait(30s)
    expect is_refused("d", "")
  })
}

test "a size that doesn't fit is refused at once, even while large jobs are taking turns" {
  size = each((64 << 20) + 1, 999_999_999_999)
  with_server(() => {
    for client in ["a", "b"] { announce(client, "l", 0) }
    expect begin("c", "lp") and is_refused("c", "\u{3}{size} df\n")
  })
}

test "a job is large once its files come to over 1 MiB, however small each is" {
  with_server(() => {
    for client in ["a", "b", "c"] { expect begin(client, "lp") }
    for client in ["a", "b"] { expect is_acked(client, "\u{3}0 df\n") }
    expect send_data("c", "one", "1") and send_data("c", "two", "2".repeat((1 << 20) - 1))
    expect not is_acked("c", "\u{3}1 three\n")
    close("a")
    expect is_acked("c", "")
  })
}

test "a large job that trickles in is cut off after ten minutes, and isn't printed" {
  with_server(() => {
    expect begin("a", "lp") and send_control("a", 1, "Pann\nfdf\n") and is_acked("a", "\u{3}0 df\n")
    for _ in 0..11 { expect not write_bytes("a", "x", 50s).is_closed() }
    expect write_bytes("a", "x", 55s).is_closed()
    expect is_queued(0)
  })
}

test "an empty file doesn't keep a large job's turn, or start its ten minutes" {
  with_server(() => {
    for client in ["a", "b", "c"] { expect begin(client, "lp") and send_data(client, "df", "") }
    for _ in 0..13 {
      wait(50s)
      expect send_data("a", "other", "text")
    }

    expect send_control("a", 1, "Pann\nfdf\nfother\n") and is_queued(1)
  })
}

test "a 0 isn't taken for an empty file when a large job's time runs out just after it" {
  with_server(() => {
    expect begin("b", "lp") and send_control("b", 2, "Pann\nlbig\nldf\n")
    expect is_acked("b", "\u{3}2000000 big\n")
    began = checkpoint()
    expect is_acked("b", concat(["x".repeat(2_000_000), [0]]))
    for _ in 0..11 {
      wait(50s)
      expect send_data("b", "other", "text")
    }

    expect is_acked("b", "\u{3}0 df\n")
    wait(10m - 1s - Duration.from_ms(checkpoint().at - began.at))
    stays_silent("b", [0], 500ms)
    reply = write_bytes("b", "", 3s)
    expect reply.is_closed() and reply.bytes().is_empty()
    expect is_queued(0)
  })
}

// ## Printing

test "a printer gets the oldest job for its paper" {
  with_server(() => {
    expect submit("tags", 1, "Pann\nfdf\n", "tag")
    expect submit("lp", 2, "Pann\nfdf\n", "first")
    expect submit("lp", 3, "Pann\nfdf\n", "second")

    sign_in("hall")
    expect say("hall", "NEXT letter") == "NONE\n"
    expect say("hall", "NEXT letter a4") == one_line(2, "first")
    expect say("hall", "DONE 2") == "OK\n"
    expect say("hall", "NEXT a4 labels") == one_line(1, "tag", "labels")
  })
}

test "text is paginated for the job's paper, other formats are untouched, and copies are repeated" {
  with_server(() => {
    expect submit("tags", 1, "Pann\nfdf\nldf\nldf\nodf\n", "x\n".repeat(10) + "\u{1b}E")
    sign_in("hall")
    text = "x\n".repeat(10)
    expect say("hall", "NEXT labels")
      == "JOB 1 labels\nPAGE 20\n{text}PAGE 2\nE\n"
        + "FILE raw 22\n{text}\u{1b}E".repeat(2)
        + "FILE postscript 22\n{text}\u{1b}EEND\n"
  })
}

test "a Ctrl-Z after a full page adds a blank sheet, and a lone carriage return ends no line" {
  full_page = "x\n".repeat(64)
  with_server(() => {
    expect submit("lp", 1, "Pann\nfdf\n", "{full_page}\u{1a}")
    expect next_job() == "JOB 1 a4\nPAGE 128\n{full_page}PAGE 1\n\nEND\n"
    expect say("hall", "DONE 1") == "OK\n"

    expect submit("lp", 2, "Pann\nfdf\n", "one\rtwo\r")
    expect next_job() == "JOB 2 a4\nPAGE 9\none\rtwo\r\nEND\n"
  })
}

test "a heading is in Latin-1 if its file isn't UTF-8, and otherwise in UTF-8" {
  (latin1, utf8) = (concat(["Zo", [0xeb]]), concat(["Zoë"]))
  polish = concat(["Łódź"])
  cases: List<(List<u8>, List<u8>, List<u8>)> = [
    (latin1, latin1, latin1),
    (polish, latin1, ['?', 0xf3, 'd', '?']),
    (latin1, utf8, utf8),
    (polish, utf8, polish),
    (latin1, concat(["hello"]), utf8),
    (polish, concat(["hello"]), polish),
  ]

  (title, line, shown) = each(cases)
  with_server(() => {
    expect submit("lp", 1, concat(["Pann\nT", title, "\npdf\n"]), concat([line, "\n"]))
    sign_in("hall")
    reply = write_bytes("hall", "NEXT a4\n", 10s).bytes()
    sheet = reply["JOB 1 a4\nPAGE 00\n".size..reply.size - "END\n".size]
    expect reply == concat(["JOB 1 a4\nPAGE {sheet.size}\n", sheet, "END\n"])
    expect sheet.contains(concat([" UTC  ", shown, " "]))
    expect sheet.ends_with(concat([" Page 1\n\n", line, "\n"]))
  })
}

test "a job stays with its printer through a power failure, until it's confirmed" {
  with_server(() => {
    expect submit("lp", 1, "Pann\nfdf\n", "text")
    sign_in("hall")
    expect say("hall", "NEXT a4") == one_line(1, "text")
    power_loss()
    start([])

    for printer in ["hall", "attic"] { sign_in(printer) }
    expect say("attic", "NEXT a4") == "NONE\n"
    expect say("attic", "DONE 1") == "ERR not_yours\n"
    expect say("hall", "NEXT a4") == one_line(1, "text")
    expect say("hall", "DONE 1") == "OK\n"
    expect say("hall", "DONE 1") == "ERR gone\n"
    expect is_queued(0)
  })
}

test "another printer gets a job whose printer fell silent, or changed its paper" {
  with_server(() => {
    expect submit("lp", 1, "Pann\nfdf\n", "text")
    for printer in ["hall", "attic"] { sign_in(printer) }
    expect say("hall", "NEXT a4") == one_line(1, "text")
    wait(5m)
    expect say("hall", "BUSY 1") == "OK\n"
    wait(9m)
    expect say("attic", "NEXT a4") == "NONE\n"
    wait(1m)
    expect say("attic", "NEXT a4") == one_line(1, "text")

    expect say("attic", "NEXT letter") == "NONE\n"
    expect say("hall", "NEXT a4") == one_line(1, "text")
  })
}

test "a printer that's slow to read its job isn't sent the rest, once another has it" {
  with_server(() => {
    expect submit("lp", 1, "Pann\n{"fdf\n".repeat(1_000)}", "x".repeat(1_000))
    for printer in ["hall", "attic"] { sign_in(printer) }
    ask_without_reading("hall")

    // On a second connection, the printer changes its paper, and so gives the job up.
    sign_in_hall_again()
    expect say("hall-again", "NEXT letter") == "NONE\n"
    expect say("attic", "NEXT a4").ends_with("x\nEND\n")
    expect write_bytes("hall", "", 10s).bytes().ends_with("x\nERR not_yours\n")
  })
}

test "a job that's given back waits a minute, and doesn't block the next" {
  with_server(() => {
    for number in 1..=2 { expect submit("lp", number, "Pann\nfdf\n", "text") }
    sign_in("hall")
    expect say("hall", "NEXT a4") == one_line(1, "text")
    expect say("hall", "RETURN 1") == "OK\n"
    expect say("hall", "NEXT a4") == one_line(2, "text")
    expect say("hall", "DONE 2") == "OK\n"
    wait(1m)
    expect say("hall", "NEXT a4") == one_line(1, "text")
  })
}

test "an agent gets nothing without a token, and a bad command closes its connection" {
  with_server(() => {
    expect submit("lp", 1, "Pann\nfdf\n", "secret")
    connect_to("stranger", 9515)
    expect say("stranger", "HELLO guess\nNEXT a4") == "ERR bad_token\n"
    expect say("stranger", "NEXT a4") == "ERR bad_command\n"
    for line in ["NEXT", "DONE x", "DONE -1", "NEXT a/4", ""] {
      sign_in("hall")
      reply = write_bytes("hall", "{line}\nNEXT a4\n", 10s)
      expect reply.bytes() == "ERR bad_command\n" and reply.is_closed()
    }
  })
}

// ## Languages

test "a recognized file is never paginated, and each copy is one raw part" {
  contents = each(pdf, "\u{4}%!PS\n", "\u{1b}Ehi\u{1b}E", "^XA^XZ", "\u{1b}%-12345X")
  with_server(() => {
    expect submit("lp", 1, "Pann\nW5\nI2\nfdf\nfdf\nldf\n", contents)
    expect next_job() == "JOB 1 a4\n{file_part("raw", contents).repeat(3)}END\n"
  })
}

test "a printer that says what it speaks gets each recognized file in its language" {
  (postscript, pcl, zpl) = ("\u{4}%!PS\n", "\u{1b}Ehi\u{1b}E", "^XA^XZ")
  with_server(() => {
    submit_files("lp", 1, "W5\nI2\nf0\nf0\nf1\nf2\nf3\n", [pdf, postscript, pcl, zpl])
    sign_in_speaking("hall", "pdf postscript pcl zpl")
    expect say("hall", "NEXT a4") == job_reply(1, [
      file_part("pdf", pdf),
      file_part("pdf", pdf),
      file_part("postscript", postscript),
      file_part("pcl", pcl),
      file_part("zpl", zpl),
    ])
  })
}

test "a file that begins with PJL comes whole, in the language that it enters" {
  pjl = "\u{1b}%-12345X"
  line = "@PJL ENTER LANGUAGE=PCLXL\n"
  comment = "{pjl}@PJL COMMENT ".pad_end(16_383 - line.size, 'x')
  cases: List<(Str, Text, Str)> = [
    ("l", "{pjl}@PJL JOB\r\n@PJL enter language = PostScript \r\n%!\n", "postscript"),
    ("f", "{pjl}{line}", "pclxl"),
    ("f", "{pjl}@PJL ENTER LANGUAGE=HPGL2\n", "raw"),
    ("f", pjl, "raw"),
    ("f", "{comment}\n{line}", "pclxl"),
    ("f", "{comment}x\n{line}", "raw"),
  ]

  with_server(() => {
    sign_in_speaking("hall", every_language)
    for done, (format, contents, language) in cases {
      submit_files("lp", 1, "{format}0\n", [contents])
      expect say("hall", "NEXT a4") == job_reply(done + 1, [file_part(language, contents)])
      expect say("hall", "DONE {done + 1}") == "OK\n"
    }
  })
}

test "a file is recognized only where it's printed as f or l, and only by its very first bytes" {
  with_server(() => {
    submit_files("lp", 1, "p0\nf0\nd0\n", ["%!PS\n"])
    submit_files("lp", 2, "f0\nl0\n", [" {pdf}"])
    sign_in_speaking("hall", every_language)
    reply = say("hall", "NEXT a4")
    expect reply.starts_with("JOB 1 a4\nPAGE 85\n")
    expect reply.ends_with(" Page 1\n\n%!PS\nFILE postscript 5\n%!PS\nFILE dvi 5\n%!PS\nEND\n")
    expect say("hall", "DONE 1") == "OK\n"
    expect say("hall", "NEXT a4") == "JOB 2 a4\nPAGE 10\n {pdf}FILE raw 10\n {pdf}END\n"
  })
}

test "a job keeps its place until one printer speaks all of its languages" {
  with_server(() => {
    submit_files("lp", 1, "f0\nf1\n", [pdf, "hello\n"])
    submit_files("lp", 2, "f0\n", ["hello\n"])
    submit_files("lp", 3, "f0\n", [pdf])
    expect request(4, "lp").lines().filter(line => line.starts_with("ann")) == [
      "ann: 1st, waiting for a4 (pdf, text)     [job 001pc]",
      "ann: 2nd, waiting for a4                 [job 002pc]",
      "ann: 3rd, waiting for a4 (pdf)           [job 003pc]",
    ]

    sign_in_speaking("hall", "text")
    sign_in_speaking("attic", "pdf")
    expect say("hall", "NEXT a4") == one_line(2, "hello")
    expect say("attic", "NEXT a3") == "NONE\n"
    expect say("attic", "NEXT a4") == job_reply(3, [file_part("pdf", pdf)])
    expect say("hall", "DONE 2") == "OK\n" and say("attic", "DONE 3") == "OK\n"
    for printer in ["hall", "attic"] { expect say(printer, "NEXT a4") == "NONE\n" }

    expect say("attic", "SPEAKS text pdf") == "OK\n"
    expect say("attic", "NEXT a4") == "JOB 1 a4\nFILE pdf 9\n{pdf}PAGE 6\nhello\nEND\n"
  })
}

test "neither a cover nor an empty file holds a job back, and SPEAKS doesn't take one away" {
  with_server(() => {
    submit_files("tags", 1, "Lann\nf0\nf1\n", ["^XA^XZ", ""])
    expect request(4, "tags").contains("waiting for labels (zpl) ")
    sign_in_speaking("hall", "zpl")
    expect say("hall", "NEXT labels") == job_reply(1, [file_part("zpl", "^XA^XZ")], "labels")

    expect say("hall", "SPEAKS zpl text") == "OK\n"
    reply = say("hall", "NEXT labels")
    expect reply.count("PAGE ") == 1 and reply.ends_with("#\nFILE zpl 6\n^XA^XZEND\n")
    expect say("hall", "SPEAKS pdf") == "OK\n" and say("hall", "DONE 1") == "OK\n"

    submit_files("tags", 2, "f0\n", ["^XA^XZ"])
    expect say("hall", "NEXT labels") == "NONE\n"
  })
}

test "SPEAKS lasts for one connection, and a bad line leaves the printer its job" {
  with_server(() => {
    submit_files("lp", 1, "Lann\nf0\nl1\no1\n", [pdf, "%!PS\n"])
    sign_in_speaking("hall", "zpl")
    expect say("hall", "NEXT a4") == "NONE\n"
    close("hall")

    reply = next_job()
    expect reply.count("PAGE ") == 1
    expect reply.ends_with("#\nFILE raw 9\n{pdf}FILE raw 5\n%!PS\nFILE postscript 5\n%!PS\nEND\n")
    for line in ["SPEAKS", "SPEAKS text latin", "SPEAKS fortran", "REJECT 1"] {
      expect say("hall", line) == "ERR bad_command\n"
      sign_in("hall")
      expect say("hall", "BUSY 1") == "OK\n"
    }
  })
}

test "jobs from before the spool knew languages are recognized at each start" {
  with_data(old_data, () => {
    for _ in 0..2 {
      expect request(4, "lp").contains("ann: 1st, waiting for a4 (pdf) ")
      expect request(4, "tags").contains("ann: 1st, waiting for labels (text, zpl) ")
      power_loss()
      start([])
    }

    sign_in_speaking("hall", "text")
    sign_in_speaking("attic", "pdf")
    expect say("hall", "NEXT a4") == "NONE\n"
    expect say("attic", "NEXT a4") == job_reply(1, [file_part("pdf", pdf)])
      and say("attic", "DONE 1") == "OK\n"
  })
}

test "if the spool starts on a full disk, its old jobs are recognized once there's room" {
  with_data(old_data, () => {
    power_loss()
    scenarios.main_host().edit_disk(disk => { disk.free_bytes = 0 })
    start([])
    expect is_queued(1)

    scenarios.main_host().edit_disk(disk => { disk.free_bytes = 1 << 30 })
    wait(1m)
    expect request(4, "lp").contains("ann: 1st, waiting for a4 (pdf) ")
  })
}

// ## Rejecting

test "a rejected job is free for other printers at once, and is kept if they all reject it" {
  with_server(() => {
    for number in 1..=2 { expect submit("lp", number, "Pann\nfdf\n", "hello\n") }
    for printer in ["hall", "attic"] { sign_in(printer) }
    expect say("hall", "NEXT a4") == one_line(1, "hello")
    expect say("attic", "REJECT 1 no") == "ERR not_yours\n"
    expect say("hall", "REJECT 1 out of memory") == "OK\n"
    expect say("hall", "DONE 1") == "ERR not_yours\n"
    expect say("hall", "NEXT a4") == one_line(2, "hello") and say("hall", "DONE 2") == "OK\n"
    expect say("attic", "NEXT a4") == one_line(1, "hello")
    expect say("attic", "REJECT 1 bad font") == "OK\n"
    kill()
    start([])

    for printer in ["hall", "attic"] {
      sign_in(printer)
      expect say(printer, "NEXT a4") == "NONE\n"
    }

    expect request(4, "lp") == """

      ann: 1st, waiting for a4                 [job 001pc]
              (standard input)                 6 bytes
              rejected by attic: bad font
              rejected by hall: out of memory

      """
    expect request(3, "lp").lines()[1..]
      == ["1st    ann        001  (standard input)                      6 bytes"]
    expect request(5, "lp ann 1") == "job 001pc: removed\n"
    expect say("hall", "REJECT 1 no") == "ERR gone\n"
  })
}

test "a rejection needs an id and a reason, and only its line may be very long" {
  with_server(() => {
    expect submit("lp", 1, "Pann\nfdf\n", "text") and next_job() == one_line(1, "text")
    for line in ["REJECT", "REJECT 1 \t ", "REJECT no", "REJECT -1 no", "REJECT 1no no"] {
      expect say("hall", line) == "ERR bad_command\n"
      sign_in("hall")
    }

    expect say("hall", "REJECT 1 {"x".repeat(100_000)}") == "OK\n"
    expect say("hall", "NEXT a4") == "NONE\n"
    reply = write_bytes("hall", "NEXT{" a4".repeat(400)}\n", 10s)
    expect reply.is_closed() and reply.bytes().is_empty()
  })
}

test "a reason is trimmed, cleaned and cut, and is listed under its job even while that's active" {
  cases: List<(List<u8>, Text)> = [
    (concat(["  out of  memory \r"]), "out of  memory"),
    (concat(["\u{1b}[2J\tx"]), "?[2J?x"),
    (concat(["d", [0xe9], "faut"]), "défaut"),
    (concat(["é".repeat(1_000)]), "é".repeat(65)),
  ]

  (given, shown) = each(cases)
  with_server(() => {
    for number in 1..=2 { expect submit("lp", number, "Pann\nfdf\n", pdf) }
    expect next_job() == raw_job(1, pdf)
    expect write_bytes("hall", concat(["REJECT 1 ", given, "\n"]), 10s).bytes() == "OK\n"
    sign_in("attic")
    expect say("attic", "NEXT a4") == raw_job(1, pdf)
    expect request(4, "lp") == """

      ann: active, on attic                    [job 001pc]
              (standard input)                 9 bytes
              rejected by hall: {shown}

      ann: 1st, waiting for a4 (pdf)           [job 002pc]
              (standard input)                 9 bytes

      """
  })
}

// ## Failed collections
// A scene can't reset a connection or close one side of it, so test/run.py has those cases.

test "a job whose collection is cut off keeps its place, and is next sent whole" {
  with_server(() => {
    expect submit("lp", 1, "Pann\nLann\nldf\n", large())
      and submit("lp", 2, "Pann\nfdf\n", "hello\n")
    for printer in ["hall", "attic"] { sign_in(printer) }
    ask_without_reading("hall")
    expect statuses() == ["ann: active, on hall", "ann: 1st, waiting for a4"]
    since = checkpoint()
    hang_up("hall")

    expect since.was_logged("job 1 is free again, since hall didn't finish collecting it")
    expect request(4, "lp").lines().filter(line => line.starts_with("ann")) == [
      "ann: 1st, waiting for a4 (raw)           [job 001pc]",
      "ann: 2nd, waiting for a4                 [job 002pc]",
    ]

    reply = say("attic", "NEXT a4")
    expect reply.starts_with("JOB 1 a4\nPAGE ") and reply.contains("\n  ann\n")
    expect reply.ends_with("#\n{file_part("raw", large())}END\n")
    expect say("attic", "DONE 1") == "OK\n"
  })
}

test "a freed job is no longer its printer's, which may have it again at once" {
  with_server(() => {
    begin_large_job()
    hang_up("hall")
    sign_in("hall")
    for line in ["DONE 1", "BUSY 1", "RETURN 1", "REJECT 1 no"] {
      expect say("hall", line) == "ERR not_yours\n"
    }

    expect say("hall", "NEXT a4") == raw_job(1, large()) and say("hall", "DONE 1") == "OK\n"
  })
}

test "a job is freed when the spool gives up on an agent that has stopped reading" {
  with_server(() => {
    begin_large_job()
    wait(50s)
    expect say("attic", "NEXT a4") == "NONE\n"
    wait(10s)
    expect say("attic", "NEXT a4") == raw_job(1, large())
    expect write_bytes("hall", "", 1s).is_closed()
  })
}

test "a freed job keeps its rejections, and is still waiting after a restart" {
  with_server(() => {
    expect submit("lp", 1, "Pann\nldf\n", large())
    for printer in ["hall", "attic"] { sign_in(printer) }
    expect say("attic", "NEXT a4") == raw_job(1, large())
    expect say("attic", "REJECT 1 no tray") == "OK\n"
    ask_without_reading("hall")
    hang_up("hall")
    expect statuses() == ["ann: 1st, waiting for a4 (raw)"]
    if each(false, true) { power_loss() } else { kill() }
    start([])

    expect statuses() == ["ann: 1st, waiting for a4 (raw)"]
    expect request(4, "lp").contains("rejected by attic: no tray\n")
    sign_in("attic")
    expect say("attic", "NEXT a4") == "NONE\n" and next_job() == raw_job(1, large())
  })
}

test "once END has been sent, a dropped connection changes nothing, even if none of it was read" {
  is_read = each(false, true)
  with_server(() => {
    expect submit("lp", 1, "Pann\nldf\n", if is_read { large() } else { "small" })
    for printer in ["hall", "attic"] { sign_in(printer) }
    ask_without_reading("hall")
    if is_read {
      expect write_bytes("hall", "", 10s).bytes() == raw_job(1, large())
    }

    hang_up("hall")

    expect statuses() == ["ann: active, on hall"] and say("attic", "NEXT a4") == "NONE\n"
    sign_in("hall")
    expect say("hall", "DONE 1") == "OK\n"
  })
}

test "a job is freed even if its agent had already sent its next line" {
  with_server(() => {
    expect submit("lp", 1, "Pann\n{"ldf\n".repeat(100)}", "x".repeat(1_000))
    sign_in("hall")
    ask_without_reading("hall", "NEXT a4\nBUSY 1\n")
    expect statuses() == ["ann: active, on hall"]
    hang_up("hall")
    expect statuses() == ["ann: 1st, waiting for a4 (raw)"]
  })
}

test "a rejection that's sent during a collection counts only if its agent reads to the end" {
  with_server(() => {
    expect submit("lp", 1, "Pann\nldf\n", large())
    sign_in("hall")
    ask_without_reading("hall", "NEXT a4\nREJECT 1 too big\n")
    hang_up("hall")
    expect statuses() == ["ann: 1st, waiting for a4 (raw)"]
      and not request(4, "lp").contains("rejected")

    sign_in("hall")
    ask_without_reading("hall", "NEXT a4\nREJECT 1 too big\n")
    expect read_on("hall") == raw_job(1, large()) + "OK\n"
    expect request(4, "lp").contains("rejected by hall: too big\n")
    expect say("hall", "NEXT a4") == "NONE\n"
  })
}

test "a job that's removed while it's being collected doesn't come back when that fails" {
  with_server(() => {
    begin_large_job()
    expect request(5, "lp ann 1") == "job 001pc: removed\n"
    hang_up("hall")
    expect request(4, "lp") == "no entries\n" and say("attic", "NEXT a4") == "NONE\n"
  })
}

test "an agent that has restarted keeps its job when its old connection times out" {
  with_server(() => {
    begin_large_job()
    sign_in_hall_again()
    expect say("hall-again", "NEXT a4") == raw_job(1, large())
    wait(1m)
    expect write_bytes("hall", "", 1s).is_closed()
    expect say("attic", "NEXT a4") == "NONE\n" and say("hall-again", "DONE 1") == "OK\n"
  })
}

test "another of a printer's connections can end without freeing the job that it's collecting" {
  with_server(() => {
    begin_large_job()
    sign_in_hall_again()
    expect say("hall-again", "BUSY 1") == "OK\n"
    hang_up("hall-again")
    expect say("attic", "NEXT a4") == "NONE\n"
    hang_up("hall")
    expect say("attic", "NEXT a4") == raw_job(1, large())
  })
}

// ## Keeping a job while it's collected
// A scene's agent can't read slowly, so these move the clock while it waits. slow/slow_agent.py
// takes the real time.

test "a printer keeps its job while it's collecting, and its lines are answered afterward" {
  with_server(() => {
    collect_for_14_minutes(busy_lines: 6)
    expect say("hall", "DONE 1") == "OK\n"
  })
}

test "after a long collection, a silent printer has five to ten minutes, even through a restart" {
  loses_power = each(false, true)
  with_server(() => {
    collect_for_14_minutes(busy_lines: 0)
    if loses_power {
      power_loss()
      start([])
      sign_in("attic")
    }

    scenarios.move_clock(5m)
    expect say("attic", "NEXT a4") == "NONE\n"
    scenarios.move_clock(5m)
    expect say("attic", "NEXT a4") == raw_job(1, large())
  })
}

test "a printer that begins its job again, and gives up, isn't sent END on its first connection" {
  with_server(() => {
    begin_large_job()
    sign_in_hall_again()
    ask_without_reading("hall-again")
    hang_up("hall-again")
    expect say("attic", "NEXT a4") == raw_job(1, large())
    expect read_on("hall") == job_reply(1, [file_part("raw", large())], last_line: "ERR not_yours")
    expect say("attic", "DONE 1") == "OK\n"
  })
}

test "a job that's removed during its last part doesn't end with END" {
  with_server(() => {
    begin_large_job()
    expect request(5, "lp ann 1") == "job 001pc: removed\n"
    expect read_on("hall") == job_reply(1, [file_part("raw", large())], last_line: "ERR gone")
    expect say("hall", "NEXT a4") == "NONE\n"
  })
}

test "a job that's rejected during its last part doesn't end with END, and another gets it whole" {
  with_server(() => {
    begin_large_job()
    sign_in_hall_again()
    expect say("hall-again", "REJECT 1 no") == "OK\n"
    expect read_on("hall") == job_reply(1, [file_part("raw", large())], last_line: "ERR not_yours")
    expect say("attic", "NEXT a4") == raw_job(1, large())
  })
}

// What may happen while hall is partway through a job. Its lines come on a second connection.
table Interruption | line: Str?    | takes_job: Bool {
  time_passes      | none          | false
  attic_asks       | none          | false
  busy             | "BUSY 1"      | false
  done             | "DONE 1"      | true
  give_back        | "RETURN 1"    | true
  reject           | "REJECT 1 no" | true
  other_paper      | "NEXT a3"     | true
  collect_again    | "NEXT a4"     | true
  begin_and_close  | none          | true
  removal          | none          | true
}

type Interruptions = List<Interruption> where it.size <= 4

test "whatever happens meanwhile, a collection reaches END exactly if its job wasn't taken from it" (
  interruptions: Interruptions,
  has_more_parts: Bool,
) {
  with_server(() => {
    expect submit("lp", 1, "Pann\nldf\n{if has_more_parts { "ldf\n" } else { "" }}", large())
    for printer in ["hall", "attic"] { sign_in(printer) }
    ask_without_reading("hall")

    var is_lost = false
    for interruption in interruptions {
      sign_in_hall_again()
      if interruption.line is some(line) { _ = say("hall-again", line) }
      match interruption {
        :time_passes => scenarios.move_clock(11m)
        :attic_asks => expect say("attic", "NEXT a4") == "NONE\n" or is_lost
        :begin_and_close => {
          set_disk_fault(:slow(1s), optional: true)
          _ = write_bytes("hall-again", "NEXT a4\n", 100ms)
          set_disk_fault(:ok)
          wait(2s)
        }
        :removal => _ = request(5, "lp ann 1")
        else => {}
      }

      hang_up("hall-again")
      is_lost = is_lost or interruption.takes_job
    }

    part = file_part("raw", large())
    rest = if not is_lost {
      "{if has_more_parts { part } else { "" }}END\n"
    } else if is_queued(0) {
      "ERR gone\n"
    } else {
      "ERR not_yours\n"
    }

    expect read_on("hall").strip_prefix("JOB 1 a4\n{part}") == some(rest)
  })
}

// ## Listing and removing

test "a listing can pick jobs by number or by owner" {
  with_server(() => {
    for number, owner in ["ann", "bob", "cy"] {
      expect submit("lp", number, "P{owner}\nfdf\nN{owner}.txt\n", "text")
    }

    expect request(3, "lp cy\t001") == """
      Rank   Owner      Job  Files                                 Total Size
      2nd    bob        001  bob.txt                               4 bytes
      3rd    cy         002  cy.txt                                4 bytes

      """
  })
}

test "apart from their languages, an LPD client is told nothing of what's in a job's files" {
  with_server(() => {
    expect submit("lp", 1, "Pann\nfdf\n", each("raise", "fired"))
    expect request(3, "lp").ends_with("001  (standard input)                      5 bytes\n")
    expect request(4, "lp") == """

      ann: 1st, waiting for a4                 [job 001pc]
              (standard input)                 5 bytes

      """
    expect request(5, "lp bob 1") == "job 001pc: permission denied\n"
  })
}

test "a job keeps its paper, and can still be listed, after its queue is dropped" {
  with_server(() => {
    expect submit("lp", 1, "Pann\nfdf\n", "text")
    send_sigterm()
    start(["--listen", "127.0.0.1:8090", "--agents", "127.0.0.1:9515", "--queue", "new=letter"])
    expect not submit("lp", 2, "Pann\nfdf\n", "text")
    expect is_queued(1)
    sign_in("hall")
    expect say("hall", "NEXT a4") == one_line(1, "text")
  })
}

test "a job can be removed after its queue is dropped, and that queue is then unknown" {
  with_server(() => {
    expect submit("lp", 1, "Pann\nfdf\n", "text")
    start(["--listen", "127.0.0.1:8090", "--agents", "127.0.0.1:9515", "--queue", "new=letter"])
    expect request(5, "lp ann 1") == "job 001pc: removed\n"
    expect request(3, "lp") == "lp: unknown queue\n"
  })
}

test "users remove their own jobs, and root removes anyone's" {
  with_server(() => {
    for number, owner in ["ann", "bob", "ann", "bob"] {
      expect submit("lp", number, "P{owner}\nfdf\n", "text")
    }

    expect request(5, "tags ann 0") == "no matching jobs\n"
    expect request(5, "plotter ann 0") == "plotter: unknown queue\n"
    expect request(5, "lp ann 0 1") == "job 000pc: removed\njob 001pc: permission denied\n"
    expect request(5, "lp ann ann") == "job 002pc: removed\n"
    expect request(5, "lp") == ""
    expect is_queued(2)
    expect request(5, "lp root bob") == "job 001pc: removed\njob 003pc: removed\n"
    expect is_queued(0)
  })
}

test "a user whose name has spaces removes their own jobs, and not those of a shorter name" {
  with_server(() => {
    for (number, owner) in [(2, "Ann"), (2, "Ann Lee"), (3, "Ann Lee"), (4, "Ann Lee")] {
      expect submit("lp", number, "P{owner}\nfdf\n", "text")
    }

    expect request(5, "lp Ann 3") == "job 003pc: permission denied\n"
    expect request(5, "lp Ann Lee 2") == "job 002pc: permission denied\njob 002pc: removed\n"
    expect request(5, "lp Ann Lee Ann Lee") == "job 003pc: removed\njob 004pc: removed\n"
    expect request(4, "lp").contains("Ann: 1st") and is_queued(1)
  })
}

test "a user who has no job left doesn't remove those of a shorter name" {
  with_server(() => {
    for number, owner in ["Ann", "Ann", "Ann Lee"] {
      expect submit("lp", number, "P{owner}\nfdf\n", "text")
    }

    expect request(5, "lp Ann Lee Ann Lee") == "job 002pc: removed\n"
    expect request(5, "lp Ann Lee Ann Lee") == "no matching jobs\n"
    expect request(5, "lp Ann Lee 1") == "job 001pc: permission denied\n"
    expect is_queued(2)
  })
}

const spaced_owners: List<(Int, [u8])> = [(1, "Ann"), (2, "Ann Lee"), (3, "Room 12"), (12, "Bob")]

test "a listing picks a user whose name has spaces" {
  with_server(() => {
    submit_as(spaced_owners)
    expect request(3, "lp Ann Lee").lines()[1..]
      == ["2nd    Ann Lee    002  (standard input)                      4 bytes"]
    expect request(4, "lp Ann Lee") == """

      Ann Lee: 2nd, waiting for a4             [job 002pc]
              (standard input)                 4 bytes

      """
    expect short_listing("Ann Bob") == [("Ann", 1), ("Bob", 12)]
  })
}

test "root removes the jobs of a user whose name has spaces, and nobody else's" {
  with_server(() => {
    submit_as(spaced_owners)
    expect request(5, "lp root Ann Lee") == "job 002pc: removed\n"
    expect request(5, "lp root Room 12") == "job 003pc: removed\n"
    expect is_queued(2)

    // Now that Ann Lee has no job, it's two names.
    expect request(5, "lp root Ann Lee") == "job 001pc: removed\n"
  })
}

test "a list that's more than a name is read word by word" {
  with_server(() => {
    submit_as(spaced_owners)
    expect request(5, "lp root Ann Lee 12") == "job 001pc: removed\njob 012pc: removed\n"
  })
}

test "a list of numbers is never a name" {
  with_server(() => {
    submit_as([(4, "12 5"), (12, "Bob")])
    expect request(5, "lp root 12 5") == "job 012pc: removed\n"
  })
}

// Each of these is both somebody's name and a list.
table Phrase | words: Str {
  ann        | "Ann"
  lee        | "Lee"
  ann_lee    | "Ann Lee"
  ann_lee_1  | "Ann Lee 1"
  room_2     | "Room 2"
  numbers    | "2 0"
}

data Sent { owner: Phrase, is_in_queue: Bool }
type FewSent = List<Sent> where it.size <= 5

test "whoever has jobs, listings and root pick one owner by a whole name, or else go word by word" (
  sent: FewSent,
  list: Phrase,
) {
  is_name = list is not :numbers and sent.has(Sent { owner: list, is_in_queue: true })
  words = list.words.words().list()
  var picked = List<Int>()
  for number, job in sent {
    is_picked = if is_name {
      job.owner == list
    } else {
      words.has(job.owner.words) or words.has("{number}")
    }

    if is_picked and job.is_in_queue { picked.push(number) }
  }

  with_server(() => {
    for number, job in sent {
      queue = if job.is_in_queue { "lp" } else { "tags" }
      expect submit(queue, number, "P{job.owner.words}\nfdf\n", "text")
    }

    expect short_listing(list.words).map(((_, number)) => number) == picked
    expect listed_numbers(list.words) == picked
    removed = picked.map(number => "job 00{number}pc: removed\n").join("")
    expect request(5, "lp root {list.words}")
      == if picked.is_empty() { "no matching jobs\n" } else { removed }
  })
}

test "names that are shown alike are still different owners, even after a restart" {
  // These are Šimek and Žimek in Windows-1252.
  (first, second) = (concat([[0x8a], "imek"]), concat([[0x8e], "imek"]))
  with_server(() => {
    submit_as([(1, first), (2, second), (3, "?imek")])
    expect short_listing() == [("?imek", 1), ("?imek", 2), ("?imek", 3)]
    send_sigterm()
    start([])

    expect short_listing(second) == [("?imek", 2)]
    expect request(5, concat(["lp ", first, " 2"])) == "job 002pc: permission denied\n"
    expect request(5, concat(["lp ", first, " ", first])) == "job 001pc: removed\n"
    expect request(5, "lp root ?imek") == "job 003pc: removed\n"
    expect short_listing() == [("?imek", 2)]
  })
}

test "root tells names in a DOS code page apart, and takes UTF-8 and Latin-1 for the same name" {
  ivan: List<u8> = [0x88, 0x82, 0x80, 0x8d]
  with_server(() => {
    submit_as([(1, ivan), (2, [0x8e, 0x8b, 0x85, 0x83]), (3, ['z', 'o', 0xeb])])
    expect request(5, concat(["lp root ", ivan])) == "job 001pc: removed\n"
    expect request(5, "lp root zoë") == "job 003pc: removed\n"
    expect short_listing() == [("????", 2)]
  })
}

// Letters, and each kind of character that isn't shown as itself.
table Glyph | char: Char {
  ascii     | 'a'
  accented  | 'ë'
  polish    | 'Ł'
  question  | '?'
  escape    | '\u{1b}'
  delete    | '\u{7f}'
  windows_s | '\u{8a}'
  windows_z | '\u{8e}'
  direction | '\u{200e}'
}

data Spelling { glyph: Glyph, prefers_latin1: Bool }
type FewSpellings = List<Spelling> where it.size <= 6

fn Spelling.after(self, stem: Str) -> List<u8> {
  if @prefers_latin1 and u8.of(Int(@glyph.char)) is some(byte) { return concat([stem, [byte]]) }
  concat([stem, "{@glyph.char}"])
}

type Asking = by_own_name | by_numbers | as_root

test "a name picks the jobs that were sent with the same characters, and no others" (
  owners: FewSpellings,
  user: Spelling,
  asking: Asking,
  has_space: Bool,
) {
  stem = if has_space { "Ann " } else { "Ann" }
  name = user.after(stem)
  var own = List<Int>(), others = List<Int>()
  for done, owner in owners {
    number = done + 1
    if owner.glyph == user.glyph { own.push(number) } else { others.push(number) }
  }

  operands = match asking {
    :by_own_name => concat([name, " ", name])
    :by_numbers => concat([name, " 1 2 3 4 5 6"])
    :as_root => concat(["root ", name])
  }

  with_server(() => {
    for done, owner in owners { submit_as([(done + 1, owner.after(stem))]) }
    expect listed_numbers(name) == own
    _ = request(5, concat(["lp ", operands]))
    expect listed_numbers() == others
  })
}

test "a removal is carried out in full, even if its client doesn't wait for a reply" {
  with_server(() => {
    for number in 1..=5 { expect submit("lp", number, "Pann\nfdf\n", "text") }
    set_disk_fault(:slow(200ms))
    _ = write_bytes("lprm", "\u{5}lp ann ann\n", 100ms)
    close("lprm")
    wait(10s)
    expect is_queued(0)
  })
}

test "with no list, a removal is for the job that's being printed, whose printer is then told" {
  with_server(() => {
    for number in 1..=2 { expect submit("lp", number, "Pann\nfdf\n", "text") }
    expect request(5, "lp ann") == "no matching jobs\n"
    sign_in("hall")
    expect say("hall", "NEXT a4") == one_line(1, "text")
    expect request(5, "lp bob") == "no matching jobs\n"
    expect request(5, "lp ann") == "job 001pc: removed\n"
    expect say("hall", "BUSY 1") == "ERR gone\n"
    expect is_queued(1)
  })
}

test "with no list, a removal is for the oldest of the user's jobs that are being printed" {
  with_server(() => {
    for number in 1..=2 { expect submit("lp", number, "Pann\nfdf\n", "text") }
    for position, printer in ["hall", "attic"] {
      sign_in(printer)
      expect say(printer, "NEXT a4") == one_line(position + 1, "text")
    }

    expect request(5, "lp ann") == "job 001pc: removed\n"
    expect say("attic", "DONE 2") == "OK\n"
  })
}

test "a job that's removed while it's being sent stops after the current page" {
  with_server(() => {
    expect submit("lp", 1, "Pann\n{"fdf\n".repeat(1_000)}", "x".repeat(1_000))
    sign_in("hall")
    ask_without_reading("hall")
    expect request(5, "lp ann 1") == "job 001pc: removed\n"
    expect write_bytes("hall", "", 10s).bytes().ends_with("x\nERR gone\n")
  })
}

// ## Damaged jobs

test "a damaged job is kept and passed over, and the jobs behind it are printed" {
  with_server(() => {
    submit_damaged_pdf_and_two_more()
    since = checkpoint()
    expect next_job() == "ERR down\n"
    expect next_job() == one_line(2, "hello") and say("hall", "DONE 2") == "OK\n"
    expect since.was_logged("job 1 is damaged")
    expect statuses() == ["ann: 1st, damaged", "bob: 2nd, waiting for a4"]

    expect request(5, "lp root 1 3") == "job 001pc: damaged, not removed\njob 003pc: removed\n"
    wait(10m)
    expect say("hall", "NEXT a4") == "NONE\n" and statuses() == ["ann: 1st, damaged"]
  })
}

test "a removal that finds a job damaged says so, and goes on to the rest" {
  with_server(() => {
    submit_damaged_pdf_and_two_more()
    expect request(5, "lp bob 1") == "job 001pc: permission denied\n"
    expect request(5, "lp root 1 3") == "job 001pc: damaged, not removed\njob 003pc: removed\n"
    expect next_job() == one_line(2, "hello")
  })
}

test "a damaged job is found again after a restart, and is printed once its table is put back" {
  contents = "{pdf}{large()}the middle{large()}"
  with_server(() => {
    expect submit("lp", 1, "Pann\nfdf\n", contents)
    damage_on_disk(["the middle"])
    for _ in 0..2 {
      expect statuses() == ["ann: 1st, waiting for a4 (pdf)"]
      expect next_job() == "ERR down\n" and statuses() == ["ann: 1st, damaged"]
      expect request(3, "lp").lines()[1..]
        == ["1st    ann        001  (standard input)                      400019 bytes"]
      send_sigterm()
      start([])
    }

    send_sigterm()
    edit_tables(garbled("the middle"), "the middle")
    start([])
    expect next_job() == raw_job(1, contents) and say("hall", "DONE 1") == "OK\n"
  })
}

data Stored { is_damaged: Bool, is_up_for_removal: Bool }
type FewStored = List<Stored> where 1 <= it.size <= 4

test "whichever jobs are damaged, and whoever finds that, just the others are printed or removed" (
  stored: FewStored,
  is_first_collected: Bool,
) {
  ids = List.filled_by(stored.size, done => done + 1)
  damaged = ids.filter(id => stored[id - 1].is_damaged)
  picked = ids.filter(id => stored[id - 1].is_up_for_removal)
  with_server(() => {
    for id in ids { expect submit("lp", id, "Pann\nldf\n", text_of_job(id)) }

    if is_first_collected { expect next_job() == raw_job(1, text_of_job(1)) }
    damage_on_disk(damaged.map(id => text_of_job(id).first_bytes(16)))

    // An agent sends a line again after ERR down, so that mustn't be its answer forever.
    var left = copy ids
    if is_first_collected {
      sign_in("hall")
      expect say("hall", "DONE 1") == if damaged.has(1) { "ERR down\n" } else { "OK\n" }
      scenarios.move_clock(10m)
      sign_in("hall")
      expect say("hall", "DONE 1") == if damaged.has(1) { "ERR down\n" } else { "ERR gone\n" }
      sign_in("hall")
      expect say("hall", "DONE 1") == if damaged.has(1) { "ERR not_yours\n" } else { "ERR gone\n" }
      left.retain(id => id != 1 or damaged.has(1))
    }

    answers = picked
      .filter(id => left.has(id))
      .map(
        id => "job 00{id}pc: {if damaged.has(id) { "damaged, not removed" } else { "removed" }}\n"
      )
    expect request(5, "lp root 0 {picked.map(id => "{id}").join(" ")}")
      == if answers.is_empty() { "no matching jobs\n" } else { answers.join("") }

    for id in left {
      if picked.has(id) or (id == 1 and is_first_collected) { continue }
      if damaged.has(id) {
        expect next_job() == "ERR down\n"
      } else {
        expect next_job() == raw_job(id, text_of_job(id)) and say("hall", "DONE {id}") == "OK\n"
      }
    }

    expect next_job() == "NONE\n" and listed_numbers() == damaged
    expect statuses().all(line => line.ends_with(", damaged"))
  })
}

test "a damaged job from before the spool knew languages doesn't keep it from starting" {
  with_data(old_long_pdf, () => {
    damage_on_disk(["the end"])
    wait(1m)
    expect statuses() == ["ann: 1st, damaged", "ann: 2nd, waiting for a4 (pdf)"]
    expect next_job() == raw_job(2, pdf)
  })
}

// A scene can't fail a read, but the store takes one that fails for a damaged row.
test "a job that can't be read for a while is printed once it can be, and just once" {
  (is_collected, outage) = (each(false, true), each(0s, 2m))
  start_of_file = text_of_job(1).first_bytes(16)
  with_server(() => {
    expect submit("lp", 1, "Pann\nldf\n", text_of_job(1))
    if is_collected { expect next_job() == raw_job(1, text_of_job(1)) }
    damage_on_disk([start_of_file])
    sign_in("hall")
    expect say("hall", if is_collected { "DONE 1" } else { "NEXT a4" }) == "ERR down\n"
    wait(outage)
    edit_tables(garbled(start_of_file), start_of_file)
    wait(outage + 1s)

    if not is_collected {
      expect statuses() == ["ann: 1st, waiting for a4 (raw)"]
      expect next_job() == raw_job(1, text_of_job(1))
    }

    for printer in ["hall", "attic"] { sign_in(printer) }
    expect say("attic", "NEXT a4") == "NONE\n" and say("hall", "DONE 1") == "OK\n"
  })
}

test "a passing disk failure doesn't make a job damaged, and its removal is still answered" {
  is_removal = each(false, true)
  with_server(() => {
    for number in 1..=2 { expect submit("lp", number, "Pann\nfdf\n", "job {number}") }
    damage_on_disk([])
    sign_in("hall")
    simulate(only: [:error, :slow], () => {
      if is_removal {
        reply = write_bytes("lprm", "\u{5}lp ann 1 2\n", 5m).bytes().utf8_lossy()
        expect reply.lines().map(line => line.cut(':').0) == ["job 001pc", "job 002pc"]
        expect not reply.contains("damaged")
      } else {
        _ = say("hall", "NEXT a4")
      }
    })

    wait(5s)
    expect not request(4, "lp").contains("damaged")
    if not is_removal { expect next_job() == one_line(1, "job 1") }
  })
}

// ## Races and failures
// `simulate` runs a test many times. With `only: []`, just the order of the server's tasks changes.
// Otherwise each run has a crash, a power loss, a full disk or a failed sync at a different step.

test "printers that ask at once never get the same job" {
  with_server(() => {
    expect submit("lp", 1, "Pann\nfdf\n", "text")
    for printer in ["hall", "attic"] { sign_in(printer) }
    replies = simulate(only: [], () => tasks.map(["hall", "attic"], name => say(name, "NEXT a4")))
    expect replies.sorted() == [one_line(1, "text"), "NONE\n"]
  })
}

test "jobs that are sent at once, with the same file names, aren't mixed up" {
  with_server(() => {
    simulate(only: [], () => {
      expect tasks.map_index(3, i => submit("lp", i, "Pann\nfdf\n", "{i}")) == [true, true, true]
    })

    sign_in("hall")
    var printed = List<Int>()
    for id in 1..=3 {
      reply = say("hall", "NEXT a4")
      printed.extend([0, 1, 2].filter(i => reply == one_line(id, "{i}")))
      expect say("hall", "DONE {id}") == "OK\n"
    }

    expect printed.sorted() == [0, 1, 2]
  })
}

test "when a job is confirmed and removed at once, just one of them is told that it worked" {
  with_server(() => {
    expect submit("lp", 1, "Pann\nfdf\n", "text")
    sign_in("hall")
    expect say("hall", "NEXT a4") == one_line(1, "text")
    (done, removal) =
      simulate(only: [], () => tasks.all(() => say("hall", "DONE 1"), () => request(5, "lp ann 1")))
    expect (done == "OK\n") != (removal == "job 001pc: removed\n")
    expect is_queued(0)
  })
}

test "whatever fails, a job is kept whole or not at all, and an acknowledged one is kept" {
  with_server(() => {
    expect begin("a", "lp") and send_control("a", 1, "Pann\nfone\nftwo\n")
    expect send_data("a", "one", "1")
    was_acked = simulate(() => send_data("a", "two", "2"))

    sign_in("hall")
    reply = say("hall", "NEXT a4")
    expect reply == "JOB 1 a4\nPAGE 2\n1\nPAGE 2\n2\nEND\n" or (reply == "NONE\n" and not was_acked)
  })
}

test "whatever fails, an acknowledged job is kept, even if its last file is empty" {
  with_server(() => {
    expect begin("a", "lp") and send_control("a", 1, "Pann\nlone\nltwo\n")
    expect send_data("a", "one", "1")
    was_acked = simulate(() => send_data("a", "two", ""))

    reply = next_job()
    expect reply == "JOB 1 a4\nFILE raw 1\n1FILE raw 0\nEND\n"
      or (reply == "NONE\n" and not was_acked)
  })
}

test "whatever fails, a job that a printer was sent stays that printer's, with its files" {
  with_server(() => {
    expect submit("lp", 1, "Pann\nfdf\n", "text")
    sign_in("hall")
    reply = simulate(() => say("hall", "NEXT a4"))

    for printer in ["hall", "attic"] { sign_in(printer) }
    if reply.ends_with("END\n") { expect say("attic", "NEXT a4") == "NONE\n" }
    expect say("hall", "NEXT a4") == one_line(1, "text")
  })
}

test "whatever fails, a confirmed job doesn't come back, and the next one is kept" {
  with_server(() => {
    for number in 1..=2 { expect submit("lp", number, "Pann\nfdf\n", "job {number}") }
    sign_in("hall")
    expect say("hall", "NEXT a4") == one_line(1, "job 1")
    reply = simulate(() => say("hall", "DONE 1"))

    sign_in("hall")
    again = say("hall", "DONE 1")
    expect again == "ERR gone\n" or (again == "OK\n" and reply != "OK\n")
    expect say("hall", "NEXT a4") == one_line(2, "job 2")
  })
}

test "whatever fails, a removed job doesn't come back, and another user's is kept whole" {
  with_server(() => {
    for number, owner in ["ann", "bob"] { expect submit("lp", number, "P{owner}\nfdf\n", owner) }
    reply = simulate(() => write_bytes("lprm", "\u{5}lp ann 0 1\n", 10s).bytes().utf8_lossy())

    sign_in("hall")
    if not is_queued(1) {
      expect not reply.contains("job 000pc: removed")
      expect say("hall", "NEXT a4") == one_line(1, "ann") and say("hall", "DONE 1") == "OK\n"
    }

    expect say("hall", "NEXT a4") == one_line(2, "bob")
  })
}

test "a printer that rejects a job while it and another ask for work doesn't get it back" {
  with_server(() => {
    expect submit("lp", 1, "Pann\nfdf\n", "text") and next_job() == one_line(1, "text")
    sign_in("attic")
    sign_in_hall_again()
    lines = [("hall", "REJECT 1 no"), ("hall-again", "NEXT a4"), ("attic", "NEXT a4")]
    replies = simulate(only: [], () => tasks.map(lines, ((agent, line)) => say(agent, line)))

    expect replies[0] == "OK\n" and say("hall", "BUSY 1") == "ERR not_yours\n"
    expect say("hall", "NEXT a4") == "NONE\n"
    expect say("attic", "NEXT a4") == one_line(1, "text")
  })
}

test "whatever fails, a rejected job is kept, and doesn't go back to that printer" {
  with_server(() => {
    expect submit("lp", 1, "Pann\nfdf\n", "text") and next_job() == one_line(1, "text")
    reply = simulate(() => say("hall", "REJECT 1 no"))

    for printer in ["hall", "attic"] { sign_in(printer) }
    again = say("hall", "REJECT 1 no")
    expect again == "ERR not_yours\n" or (again == "OK\n" and reply != "OK\n")
    expect say("hall", "NEXT a4") == "NONE\n"
    expect say("attic", "NEXT a4") == one_line(1, "text")
  })
}

test "if a collection fails as two printers ask for work, just one of them ends up with the job" {
  with_server(() => {
    begin_large_job()
    sign_in_hall_again()
    agents = ["hall-again", "attic"]
    (_, replies) = simulate(only: [], () => {
      tasks.all(() => close("hall"), () => tasks.map(agents, agent => say(agent, "NEXT a4")))
    })

    expect replies.sorted() == [raw_job(1, large()), "NONE\n"]
    for position, agent in agents {
      expect say(agent, "BUSY 1")
        == if replies[position] == "NONE\n" { "ERR not_yours\n" } else { "OK\n" }
    }
  })
}

test "whatever ends a collection before END, even a panic, its job is freed" {
  with_server(() => {
    expect submit("lp", 1, "Pann\nfdf\n", "text")
    sign_in("hall")
    since = checkpoint()
    reply = simulate(() => say("hall", "NEXT a4"))
    wait(5s)
    if reply == one_line(1, "text") {
      expect statuses() == ["ann: active, on hall"]
    } else if not has_restarted(since) {
      expect statuses() == ["ann: 1st, waiting for a4"]
    }
  })
}

test "a job that a failing disk kept from being freed is freed once the disk works" {
  with_server(() => {
    begin_large_job()
    since = checkpoint()
    set_disk_fault(:error)
    hang_up("hall")
    wait(20s)
    for _ in 0..3 {
      sign_in("attic")
      reply = write_bytes("attic", "NEXT a4\n", 10s)
      expect reply.bytes() == "ERR down\n" and reply.is_closed()
    }

    expect since.log_lines().count(line => line.contains("can't yet free")) == 1
    set_disk_fault(:ok)
    wait(5s)
    sign_in("attic")
    expect say("attic", "NEXT a4") == raw_job(1, large())
  })
}

test "whatever fails at the end of a long collection, a printer that's sent END has time to print" {
  with_server(() => {
    begin_large_job()
    scenarios.move_clock(20m)
    reply = simulate(() => read_on("hall"))

    sign_in("attic")
    scenarios.move_clock(5m)
    if reply.ends_with("END\n") { expect say("attic", "NEXT a4") == "NONE\n" }
    wait(5s)
    scenarios.move_clock(5m)
    expect say("attic", "NEXT a4") == raw_job(1, large())
  })
}

test "a failing disk doesn't keep END from a quick collection, or let its printer keep the job" {
  with_server(() => {
    begin_large_job()
    set_disk_fault(:error)
    expect not submit("lp", 2, "Pann\nfdf\n", "text")
    expect read_on("hall") == raw_job(1, large())

    set_disk_fault(:ok)
    wait(5s)
    expect say("attic", "NEXT a4") == "NONE\n"
    scenarios.move_clock(10m)
    expect say("attic", "NEXT a4") == raw_job(1, large())
  })
}

test "whatever fails as a job is freed, it's kept, and is next sent whole" {
  with_server(() => {
    begin_large_job()
    since = checkpoint()
    simulate(() => hang_up("hall"))
    wait(5s)
    if not has_restarted(since) { expect statuses() == ["ann: 1st, waiting for a4 (raw)"] }
    expect next_job() == raw_job(1, large())
  })
}

test "on a full disk, a job can still be freed" {
  with_server(() => {
    begin_large_job()
    scenarios.main_host().edit_disk(disk => { disk.free_bytes = 0 })
    expect not submit("lp", 2, "Pann\nldf\n", "x".repeat(1 << 20))

    hang_up("hall")
    expect statuses() == ["ann: 1st, waiting for a4 (raw)"]
    expect say("attic", "NEXT a4") == raw_job(1, large())
  })
}

test "on a full disk, a job can still be rejected" {
  with_server(() => {
    expect submit("lp", 1, "Pann\nfdf\n", "text")
    scenarios.main_host().edit_disk(disk => { disk.free_bytes = 0 })
    expect not submit("lp", 2, "Pann\nldf\n", "x".repeat(1 << 20))

    expect next_job() == one_line(1, "text")
    expect say("hall", "REJECT 1 {"x".repeat(131)}") == "OK\n"
    expect say("hall", "NEXT a4") == "NONE\n"
    expect request(5, "lp ann 1") == "job 001pc: removed\n"
  })
}

test "on a full disk, jobs can still be printed and removed" {
  with_server(() => {
    for number in 1..=2 { expect submit("lp", number, "Pann\nfdf\n", "text") }
    scenarios.main_host().edit_disk(disk => { disk.free_bytes = 0 })
    expect not submit("lp", 3, "Pann\nldf\n", "x".repeat(1 << 20))

    sign_in("hall")
    expect say("hall", "NEXT a4") == one_line(1, "text")
    expect say("hall", "DONE 1") == "OK\n"
    expect request(5, "lp ann 2") == "job 002pc: removed\n"
    expect is_queued(0)
  })
}

test "a shutdown isn't held up by an agent that has stopped reading, and keeps its job" {
  with_server(() => {
    begin_large_job()
    since = checkpoint()
    send_sigterm()
    expect since.exit_codes() == [0] and checkpoint().at - since.at < 5_000
    start([])
    expect next_job() == raw_job(1, large())
  })
}

test "a shutdown waits for a job that has begun, and not for an idle agent" {
  with_server(() => {
    sign_in("hall")
    expect begin("a", "lp") and send_control("a", 1, "Pann\nfdf\n")
    since = checkpoint()
    (was_acked, _) = tasks.all(
      () => {
        wait(1s)
        send_data("a", "df", "text")
      },
      () => send_sigterm(),
    )
    expect was_acked and since.exit_codes() == [0]
    expect checkpoint().at - since.at < 2_000

    start([])
    expect is_queued(1)
  })
}
