import ./samples { add_job, desk }

// Reads a request from desk 1, in a spool where each of these users sent a job from there.
fn order(owners: [Str], operands: Str) -> (Text, List<Selector>) {
  var spool = State()
  for owner in owners { _ = add_job(edit spool, lines: "P{owner}\nfdf\n") }
  Order { remover, selectors } = read_order(spool, "lp", desk(1), operands)
  (remover.name.exact, selectors)
}

test "the user is the longest owner's name that the words spell, or else the first word" {
  expect order([], "Ann 2 3") == ("Ann", [:number(2), :number(3)])
  expect order(["Ann", "Ann Lee"], "Ann Lee 2\t3") == ("Ann Lee", [:number(2), :number(3)])
  expect order(["Ann", "Ann Lee"], "Ann Lee") == ("Ann Lee", [])
  expect order([], "root Ann 2") == ("root", [:owner(User("Ann")), :number(2)])
  expect order(["Room", "Room 12"], "Room 12 Room 12") == ("Room 12", [:owner(User("Room 12"))])
}

test "words that only root could use as a list are part of the user's name" {
  expect order([], "Ann Lee 2") == ("Ann Lee", [:number(2)])
  expect order(["Ann Lee"], "Ann Leeson") == ("Ann Leeson", [])
  expect order(["Room"], "Room 12 B7 3 4") == ("Room 12 B7", [:number(3), :number(4)])
  expect order(["Room"], "Room 12 Room 12") == ("Room 12 Room", [:number(12)])
}

test "a number at the end is a job's, even if it could end a name" {
  expect order(["Room", "Room 12"], "Room 12") == ("Room", [:number(12)])
  expect order(["Room", "Room 12"], "Room 12 12") == ("Room 12", [:number(12)])
  expect order(["7"], "7 7") == ("7", [:number(7)])
}

test "a job in another queue, or from another address, doesn't change who is asking" {
  var spool = State()
  _ = add_job(edit spool, "tags=a4", "PRoom 12\nfdf\n")
  _ = add_job(edit spool, lines: "PRoom 12\nfdf\n", sender: desk(2))
  expect read_order(spool, "lp", desk(1), "Room 12 2").remover.name == User("Room")
}

test "root can't reach a job from elsewhere by its owner's name, and gets no other in its place" {
  var spool = State()
  _ = add_job(edit spool, lines: "PAnn\nfdf\n")
  id = add_job(edit spool, lines: "PAnn Lee\nfdf\n", sender: desk(2))
  Order { remover, selectors } = read_order(spool, "lp", desk(1), "root Ann Lee")
  expect requested(spool, "lp", remover, selectors, Moment.epoch()) == [id]
  expect spool.remove(id, remover) is :denied
}

test "an owner can remove a job by number or by name, with the name that it was sent under" {
  name = each("ann", "Ann  Lee", "Ann\tLee", " Zoë B ", "root beer", "x".repeat(200))[..]
  var spool = State()
  id = add_job(edit spool, lines: "P{name}\nfdf\n", number: 2)
  request = requests.parse_request("\u{5}lp {name} {each("2", name)}") else panic("it's a request")
  :remove(operands) = request.action else panic("it's a removal")

  Order { remover, selectors } = read_order(spool, request.queue, desk(1), operands)
  expect requested(spool, request.queue, remover, selectors, Moment.epoch()) == [id]
  expect spool.remove(id, remover) is :removed
}

test "a job from before exact names were kept is anyone's whose name is shown as its owner's is" {
  first_name = each("", "Jan ")
  (last_name, is_allowed) = each(("\u{8a}imek", true), ("?imek", true), ("Simek", false))
  var spool = State()
  lines = "P{first_name}\u{8a}imek\nfdf\n"
  id = add_job(edit spool, lines: lines, number: 2, has_exact_owner: false)

  name = "{first_name}{last_name}"
  operands = each("{name} 2", "{name} {name}", "root {name}")
  Order { remover, selectors } = read_order(spool, "lp", desk(1), operands)
  for picked in requested(spool, "lp", remover, selectors, Moment.epoch()) {
    _ = spool.remove(picked, remover)
  }

  expect spool.jobs.has(id) == not is_allowed
}

type Person = ann | ann_lee | ann_lee_jones | ann_ann | lee | lee_ann

fn Person.text(self) -> Text { @name.replace("_", " ") }

test "whoever has jobs, a request picks all of its user's that it names, and nobody else's" (
  owners: List<Person>,
  user: Person,
  is_by_name: Bool,
) {
  var spool = State(), own = List<JobId>(), removed = List<JobId>()
  for owner in owners {
    id = add_job(edit spool, lines: "P{owner.text()}\nfdf\n", number: 2)
    if owner == user { own.push(id) }
  }

  // Ann's `lprm -` is the same line as Ann Ann's request with no list.
  if user is :ann and is_by_name and owners.has(:ann_ann) { return }

  operands = "{user.text()} {if is_by_name { user.text() } else { "2" }}"
  Order { remover, selectors } = read_order(spool, "lp", desk(1), operands)
  for id in requested(spool, "lp", remover, selectors, Moment.epoch()) {
    if spool.remove(id, remover) is :removed { removed.push(id) }
  }

  expect removed == own
}
