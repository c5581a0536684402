import ./names { User }
import ./samples { add_job }

const noon = Moment.epoch() + 12h

// Lists a queue of three jobs, of which the printer "hall" collected the first at noon.
fn listed(selectors: [Selector], detail: Detail, now: Moment = noon) -> Text {
  var spool = State(), text = ""
  _ = add_job(edit spool, lines: "Pann\nfdf\nfdf\nNreport.txt\n", number: 7)
  _ = add_job(edit spool, "tags=letter", number: 8)
  _ = add_job(edit spool, lines: "Pbob\nfdf\n", number: 120, contents: "longer text")
  _ = add_job(edit spool, lines: "Pann\nfdf\nN\u{1b}[2J{"x".repeat(40)}\n", number: 9)
  _ = spool.offer("hall", ["a4"], :unstated, noon, collection: 1)
  spool.note_end_sent("hall", 1)
  list(spool, "lp", selectors, detail, now, part => text.add(part))
  text
}

test "a short listing has a line for each of the queue's jobs" {
  expect listed([], :short) == """
    Rank   Owner      Job  Files                                 Total Size
    active ann        007  report.txt                            4 bytes
    1st    bob        120  (standard input)                      11 bytes
    2nd    ann        009  ?[2Jxxxxxxxxxxxxxxxxxxxxxxxxxxxxxxxxx 4 bytes

    """
}

test "a long listing has each file, and says what a job is waiting for" {
  expect listed([:number(7), :owner(User("bob"))], :long) == """

    ann: active, on hall                     [job 007pc]
            2 copies of report.txt           4 bytes

    bob: 1st, waiting for a4                 [job 120pc]
            (standard input)                 11 bytes

    """
}

test "a job keeps its rank when others aren't shown" {
  expect listed([:number(9)], :short).contains("Size\n2nd    ann ")
  expect listed([:number(8), :owner(User("eve"))], each(Detail.all)) == "no entries\n"
}

test "a job whose printer has fallen silent is waiting again" {
  expect listed([:number(7)], :long, noon + 10m).contains("ann: 1st, waiting for a4")
}

test "a long listing has a job's languages in alphabetical order, unless it needs only text" {
  cases: List<(Str, Str, Str)> = [
    ("fpr", "hello", ""),
    ("fpr", "", ""),
    ("flo", "", " (postscript, raw)"),
    ("fl", "%PDF-", " (pdf)"),
    ("pfr", "^XA", " (text, zpl)"),
    ("vtngdcolf", "hello", " (cif, ditroff, dvi, plot, postscript, raster, raw, text, troff)"),
  ]

  for (letters, contents, note) in cases {
    var spool = State(), text = ""
    instructions = letters.char_list().map(letter => "{letter}df\n").join("")
    _ = add_job(edit spool, lines: "Pann\nLann\n{instructions}", contents: contents)
    list(spool, "lp", [], :long, noon, part => text.add(part))
    expect text.cut('[').0.trim() == "ann: 1st, waiting for a4{note}"
  }
}
