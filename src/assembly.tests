fn naming(lines: Str) -> Control { control.parse("cfA001pc", "Hpc\nPann\n{lines}") }

fn Assembly.add_text(edit self, name: Str, text: Str) {
  @add_file(name, Frozen.of(copy text.bytes))
}

test "in any order, a job is whole just after its last file arrives" {
  order = each("cab", "cba", "acb", "bca", "abc", "bac")
  var assembly = Assembly()
  for part in order.chars {
    expect assembly.take_job() is none
    if part == 'c' {
      assembly.add_control(naming("fa\nfb\nfa\n"))
    } else {
      assembly.add_text("{part}", "text of {part}")
    }
  }

  expect assembly.take_job() is some(job) and job.files.get("b") == some(Frozen.of("text of b"))
  expect assembly.is_empty()
}

test "a job leaves the files that it doesn't name, and the next job can't reuse those it did" {
  var assembly = Assembly()
  for name in ["a", "b"] { assembly.add_text(name, "") }
  assembly.add_control(naming("fa\n"))
  expect assembly.take_job() is some(job) and job.files.keys() == ["a"]
  expect assembly.files.keys() == ["b"]

  assembly.add_control(naming("fa\nfb\n"))
  expect assembly.take_job() is none
  expect assembly.add_control(naming("fb\n")) fails :job_unfinished
}

test "there's a limit on the number of files, and on their total size" {
  var assembly = Assembly()
  for i in 0..99 { assembly.add_text("{i}", "xy") }
  expect assembly.room_for("large") == max_job_size - 198
  too_much = Frozen.of(List.filled(assembly.room_for("large") + 1, u8(0)))
  expect assembly.add_file("large", too_much) fails :too_large

  assembly.add_text("last", "")
  expect assembly.add_text("one more", "") fails :too_many_files
}

test "a file that's sent again doesn't need room beside the one that it replaces" {
  var assembly = Assembly()
  assembly.add_file("large", Frozen.of(List.filled(max_job_size - 3, u8(0))))
  assembly.add_text("small", "ab")
  assembly.add_text("small", "cde")
  expect assembly.add_text("small", "fghi") fails :too_large
  expect assembly.files.get("small") == some(Frozen.of("cde"))
}
