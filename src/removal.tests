import ./samples { add_job, desk }

test "root can't reach a job from elsewhere by its owner's name, and gets no other in its place" {
  var spool = State()
  _ = add_job(edit spool, lines: "PAnn\nfdf\n")
  id = add_job(edit spool, lines: "PAnn Lee\nfdf\n", sender: desk(2))
  Order { remover, selectors } = read_order(spool, "lp", desk(1), "root Ann Lee")
  expect requested(spool, "lp", remover, selectors, Moment.epoch()) == [id]
  expect spool.remove(id, remover) is :denied
}

test "an owner can remove a job by number or by name, with the name that it was sent under" {
  name = each("ann", "Ann  Lee", "Ann\tLee", " Zoë B ", "root beer", "x".repeat(200))[..]
  var spool = State()
  id = add_job(edit spool, lines: "P{name}\nfdf\n", number: 2)
  request = requests.parse_request("\u{5}lp {name} {each("2", name)}") else panic("it's a request")
  :remove(operands) = request.action else panic("it's a removal")

  Order { remover, selectors } = read_order(spool, request.queue, desk(1), operands)
  expect requested(spool, request.queue, remover, selectors, Moment.epoch()) == [id]
  expect spool.remove(id, remover) is :removed
}

test "a job from before exact names were kept is anyone's whose name is shown as its owner's is" {
  first_name = each("", "Jan ")
  (last_name, is_allowed) = each(("\u{8a}imek", true), ("?imek", true), ("Simek", false))
  var spool = State()
  lines = "P{first_name}\u{8a}imek\nfdf\n"
  id = add_job(edit spool, lines: lines, number: 2, has_exact_owner: false)

  name = "{first_name}{last_name}"
  operands = each("{name} 2", "{name} {name}", "root {name}")
  Order { remover, selectors } = read_order(spool, "lp", desk(1), operands)
  for picked in requested(spool, "lp", remover, selectors, Moment.epoch()) {
    _ = spool.remove(picked, remover)
  }

  expect spool.jobs.has(id) == not is_allowed
}

type Person = ann | ann_lee | ann_lee_jones | ann_ann | lee | lee_ann

fn Person.text(self) -> Text { @name.replace("_", " ") }

test "whoever has jobs, a request picks all of its user's that it names, and nobody else's" (
  owners: List<Person>,
  user: Person,
  is_by_name: Bool,
) {
  var spool = State(), own = List<JobId>(), removed = List<JobId>()
  for owner in owners {
    id = add_job(edit spool, lines: "P{owner.text()}\nfdf\n", number: 2)
    if owner == user { own.push(id) }
  }

  // Ann's `lprm -` is the same line as Ann Ann's request with no list.
  if user is :ann and is_by_name and owners.has(:ann_ann) { return }

  operands = "{user.text()} {if is_by_name { user.text() } else { "2" }}"
  Order { remover, selectors } = read_order(spool, "lp", desk(1), operands)
  for id in requested(spool, "lp", remover, selectors, Moment.epoch()) {
    if spool.remove(id, remover) is :removed { removed.push(id) }
  }

  expect removed == own
}
