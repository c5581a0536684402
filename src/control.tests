fn parse_lines(lines: Str) -> Control { parse("cfA042pc", "Hpc\nPann\n{lines}") }

test "a control file from BSD's lpr is read" {
  control = parse(
    "cfA042pc",
    "Hpc\nPann\nJreport\nCpc\nLann\nI4\nW72\nMann\nfdfA042pc\nfdfA042pc\nUdfA042pc\nNa.txt\n"
      + "TNotes\npdfB042pc\nUdfB042pc\nNb.txt\n",
  )
  first = Document { file: "dfA042pc", format: :text, source: "a.txt", width: 72, indent: 4 }
  expect control == Control {
    number: 42,
    host: "pc",
    owner: "ann",
    exact_owner: "ann",
    job_name: "report",
    class: "pc",
    cover_for: "ann",
    documents: [
      Document { ..first, copies: 2 },
      Document { ..first, file: "dfB042pc", format: :headed_text, source: "b.txt", title: "Notes" },
    ],
  }
}

test "a source's name may come before its instruction, and lines may end in CR LF" {
  documents = parse_lines("Na\r\nldfA\r\nNb\r\nodfB\r\nldfA").documents
  expect documents.map(each => "{each.file} {each.format} {each.source}")
    == ["dfA raw a", "dfB postscript b", "dfA raw a"]
}

fn sources_of(lines: Str) -> List<Text> { parse_lines(lines).documents.map(each => each.source) }

test "a file isn't given another's name, when one has no name or has it on each copy" {
  expect sources_of("fa\nUa\npb\nUb\nNb.txt\n") == ["", "b.txt"]
  expect sources_of("Na.txt\nfa\nNa.txt\nfa\nNb.txt\nfb\n") == ["a.txt", "b.txt"]
}

test "names may also come together, or on different sides" {
  lines = each("Na\nNb\nfa\nfb\n", "fa\nfb\nNa\nNb\nNc\n", "fa\nNa\nNb\nfb\n", "Na\nfa\nfb\nNb\n")
  expect sources_of(lines) == ["a", "b"]
}

type Copies = Size where 1 <= it <= 3
type Naming = before | after | before_each_copy | after_each_copy

test "each file has its own name, wherever its client puts N lines" (
  files: List<(Copies, Bool)>,
  naming: Naming,
) {
  var lines = "", wanted = List<Text>()
  for i, (copies, has_name) in files.first_items(100) {
    // If names come first, "fa Nb fb" can't be told from a client whose names come after.
    is_named = has_name or (i == 0 and naming is :before | :before_each_copy)
    (name, print) = (if is_named { "N{i}.txt\n" } else { "" }, "fdf{i}\n")
    wanted.push(if is_named { "{i}.txt" } else { "" })
    lines.add(match naming {
      :before => name + print.repeat(copies)
      :after => print.repeat(copies) + name
      :before_each_copy => (name + print).repeat(copies)
      :after_each_copy => (print + name).repeat(copies)
    })
  }

  if not files.is_empty() { expect sources_of(lines) == wanted }
}

test "a control file that lacks what the RFC requires is refused" {
  expect parse("cfA042pc", "Pann\nfdfA\n") fails :no_host
  expect parse("cfA042pc", "Hpc\nP \nfdfA\n") fails :no_owner
  expect parse_lines("UdfA\n") fails :nothing_to_print
  expect parse(each("dfA042pc", "cfA42pc", "cfA04"), "Hpc\nPann\nfdfA\n") fails :bad_name
}

test "an instruction that can't be followed is refused, and not skipped" {
  expect parse_lines("fdfA\nzdfB\n") fails :unknown_format
  expect parse_lines("fdfA\nf\n") fails :bad_file_name
  expect parse_lines("{each("W-1", "Iwide", "W99999999999999999")}\nfdfA\n") fails :bad_number
}

test "a job has up to 100 documents, however many copies of each" {
  expect parse_lines("fa\nfb\n".repeat(50)).documents.size == 100
  expect parse_lines("fa\nfb\n".repeat(50) + "fa\n") fails :too_many_documents
  expect parse_lines("fa\n".repeat(500)).documents.map(each => each.copies) == [500]
}

test "each print line is printed once, in order" (lines: List<(Format, Bool)>) {
  wanted =
    lines.first_items(100).map(((format, is_a)) => [format.letter, if is_a { 'a' } else { 'b' }])
  if wanted.is_empty() { return }
  control = parse_lines(wanted.map(line => line.utf8_lossy()).join("\n"))
  expect wanted == control.documents.flat_map(each => List.filled(each.copies, [
    each.format.letter,
    each.file[0],
  ]))
}

test "no control file causes a panic" (name: List<u8>, lines: List<List<u8>>) {
  _ = parse(name, lines.join("\n")) catch _ {}
  _ = parse("cfA001pc", lines.join("\n")) catch _ {}
}
