import ./samples { add_job, desk }

// Reads a list for a queue that has one job, from this owner.
fn selected(owner: Str, list: Str) -> List<Selector> {
  var spool = State()
  _ = add_job(edit spool, lines: "P{owner}\nfdf\n")
  read_list(spool, "lp", list)
}

test "a list is a name only if it's spaced as the name is" {
  expect selected("Ann Lee", "\tAnn Lee ") == [:owner(User("Ann Lee"))]
  expect selected("Ann\tLee", " Ann\tLee") == [:owner(User("Ann\tLee"))]
  expect selected("Ann Lee", each(" Ann  Lee", " Ann\tLee"))
    == [:owner(User("Ann")), :owner(User("Lee"))]
}

test "a long name's last word may be cut short, but a word after the name isn't lost" {
  name = "Ann {"x".repeat(each(127, 200))}"
  expect selected(name, " {name}") == [:owner(User(name.first_bytes(131)))]
  expect selected(name, " {name}{each(" ", "\t")}12")
    == [:owner(User("Ann")), :owner(User(name[4..].first_bytes(131))), :number(12)]
}

// Reads a request from desk 1, in a spool where each of these users sent a job from there.
fn order(owners: [Str], operands: Str) -> (Text, List<Selector>) {
  var spool = State()
  for owner in owners { _ = add_job(edit spool, lines: "P{owner}\nfdf\n") }
  Order { remover, selectors } = read_order(spool, "lp", desk(1), operands)
  (remover.name.exact, selectors)
}

test "the user is the longest owner's name that the words spell, or else the first word" {
  expect order([], "Ann 2 3") == ("Ann", [:number(2), :number(3)])
  expect order(["Ann", "Ann Lee"], "Ann Lee 2\t3") == ("Ann Lee", [:number(2), :number(3)])
  expect order(["Ann", "Ann Lee"], "Ann Lee") == ("Ann Lee", [])
  expect order([], "root Ann 2") == ("root", [:owner(User("Ann")), :number(2)])
  expect order(["Room", "Room 12"], "Room 12 Room 12") == ("Room 12", [:owner(User("Room 12"))])
}

test "words that only root could use as a list are part of the user's name" {
  expect order([], "Ann Lee 2") == ("Ann Lee", [:number(2)])
  expect order(["Ann Lee"], "Ann Leeson") == ("Ann Leeson", [])
  expect order(["Room"], "Room 12 B7 3 4") == ("Room 12 B7", [:number(3), :number(4)])
  expect order(["Room"], "Room 12 Room 12") == ("Room 12 Room", [:number(12)])
}

test "a number at the end is a job's, even if it could end a name" {
  expect order(["Room", "Room 12"], "Room 12") == ("Room", [:number(12)])
  expect order(["Room", "Room 12"], "Room 12 12") == ("Room 12", [:number(12)])
  expect order(["7"], "7 7") == ("7", [:number(7)])
}

test "a job in another queue, or from another address, doesn't change who is asking" {
  var spool = State()
  _ = add_job(edit spool, "tags=a4", "PRoom 12\nfdf\n")
  _ = add_job(edit spool, lines: "PRoom 12\nfdf\n", sender: desk(2))
  expect read_order(spool, "lp", desk(1), "Room 12 2").remover.name == User("Room")
}
