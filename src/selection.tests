import ./samples { add_job }

// Reads a list for a queue that has one job, from this owner.
fn selected(owner: Str, list: Str) -> List<Selector> {
  var spool = State()
  _ = add_job(edit spool, lines: "P{owner}\nfdf\n")
  read_list(spool, "lp", list)
}

test "a list is a name only if it's spaced as the name is" {
  expect selected("Ann Lee", "\tAnn Lee ") == [:owner(User("Ann Lee"))]
  expect selected("Ann\tLee", " Ann\tLee") == [:owner(User("Ann\tLee"))]
  expect selected("Ann Lee", each(" Ann  Lee", " Ann\tLee"))
    == [:owner(User("Ann")), :owner(User("Lee"))]
}

test "a long name's last word may be cut short, but a word after the name isn't lost" {
  name = "Ann {"x".repeat(each(127, 200))}"
  expect selected(name, " {name}") == [:owner(User(name.first_bytes(131)))]
  expect selected(name, " {name}{each(" ", "\t")}12")
    == [:owner(User("Ann")), :owner(User(name[4..].first_bytes(131))), :number(12)]
}
