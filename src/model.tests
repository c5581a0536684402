// Compares the spool with a plain list of jobs, written from the rules in README.md.
import ./jobs { Remover }
import ./samples { add_job, desk }
import ./state { Report, State }
import ./queues

type Printer = hall | attic
type Stock = a4 | letter
type User = ann | bob
type SmallId = Int where 1 <= it <= 3
type Minutes = Int where 1 <= it <= 10

type Step =
  | send(User, Stock)
  | ask(Printer, List<Stock>)
  | tell(Printer, SmallId, Report)
  | remove(User, SmallId)
  | pass(Minutes)

data Entry { id: Int, owner: User, stock: Stock, printer: Printer? = none, free_at: Int = 0 }

test "the spool agrees with a plain list" (steps: List<Step>) {
  var spool = State(), model = List<Entry>(), minute = 0, sent = 0
  for step in steps {
    now = Moment.epoch() + 1m * minute
    match step {
      :send(owner, stock) => {
        sent += 1
        model.push(Entry { id: sent, owner, stock })
        expect add_job(edit spool, "lp={stock}", "P{owner}\nfdf\n", contents: "job {sent}") == sent
      }
      :ask(printer, loaded) => {
        for edit entry in model {
          if entry.printer == printer { entry = Entry { ..entry, printer: none, free_at: 0 } }
        }

        at = model.find_where(entry => loaded.has(entry.stock) and entry.free_at <= minute)
        if at is some(i) {
          model[i] = Entry { ..model[i], printer, free_at: minute + 10 }
        }

        papers = loaded.filter_map(stock => queues.Name.of(stock.name))
        expect spool.offer(printer.name, papers, now) == at.map(i => model[i].id)
      }
      :tell(printer, id, report) => {
        at = model.find_where(entry => entry.id == id and entry.printer == printer) else {
          expect spool.report(printer.name, id, report, now) fails _
          continue
        }

        spool.report(printer.name, id, report, now)
        match report {
          :done => _ = model.remove(at)
          :busy => model[at].free_at = minute + 10
          :give_back => model[at] = Entry { ..model[at], printer: none, free_at: minute + 1 }
        }
      }
      :remove(user, id) => {
        model.retain(entry => entry.id != id or entry.owner != user)
        _ = spool.remove(id, Remover { name: user.name, address: desk(1) })
      }
      :pass(minutes) => minute += minutes
    }

    expect spool.jobs.all().keys() == model.map(entry => entry.id)
    for entry in model {
      expect spool.files(entry.id) is some(files) and files["df"].utf8_lossy() == "job {entry.id}"
    }
  }
}
