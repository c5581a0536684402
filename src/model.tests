// Compares the spool with a plain list of jobs, written from the rules in README.md.
import ./jobs { Remover }
import ./languages { Spoken }
import ./names
import ./queues
import ./samples { add_job, desk }
import ./state { Collection, Report, State }

type Printer = hall | attic
type Stock = a4 | letter
type User = ann | bob
type SmallId = Int where 1 <= it <= 3
type Minutes = Int where 1 <= it <= 10

// What a job's file begins with, how it's printed, and whether that needs each of two languages.
table Kind | start: Str | lines: Str   | needs_text: Bool | needs_pdf: Bool {
  plain    | ""         | "fdf\n"      | true             | false
  pdf      | "%PDF-"    | "fdf\n"      | false            | true
  mixed    | "%PDF-"    | "ldf\npdf\n" | true             | true
}

data Skills { text: Bool, pdf: Bool }

fn spoken_with(skills: Skills?) -> Spoken {
  given = skills else return :unstated
  var stated: List<languages.Language> = [:raw]
  if given.text { stated.push(:text) }
  if given.pdf { stated.push(:pdf) }
  :only(stated)
}

fn can_print(skills: Skills?, kind: Kind) -> Bool {
  given = skills else return true
  (given.text or not kind.needs_text) and (given.pdf or not kind.needs_pdf)
}

type Step =
  | send(User, Stock, Kind)
  | ask(Printer, List<Stock>, Skills?)
  | tell(Printer, SmallId, Report)
  | cut_off(asks_ago: SmallId)
  | reach_end(asks_ago: SmallId)
  | remove(User, SmallId)
  | pass(Minutes)

data Entry {
  id: Int,
  owner: User,
  stock: Stock,
  kind: Kind,
  printer: Printer? = none,
  // The position in `asked` of the request that this job is being collected for.
  ask: Int? = none,
  free_at: Int = 0,
  rejected_by: List<Printer> = [],
}

test "the spool agrees with a plain list" (steps: List<Step>) {
  var spool = State(), model = List<Entry>(), minute = 0, sent = 0, asked = List<Printer>()
  for step in steps {
    now = Moment.epoch() + 1m * minute
    match step {
      :send(owner, stock, kind) => {
        sent += 1
        model.push(Entry { id: sent, owner, stock, kind })
        contents = "{kind.start}job {sent}"
        expect add_job(edit spool, "lp={stock}", "P{owner}\n{kind.lines}", contents: contents)
          == sent
      }
      :ask(printer, loaded, skills) => {
        for edit entry in model {
          if entry.printer == printer { entry = Entry { ..entry, printer: none, free_at: 0 } }
        }

        at = model.find_where(
          entry => loaded.has(entry.stock)
            and can_print(skills, entry.kind)
            and not entry.rejected_by.has(printer)
            and entry.free_at <= minute
            and (entry.printer is none or entry.ask is none)
        )
        if at is some(i) {
          model[i] = Entry { ..model[i], printer, ask: asked.size, free_at: minute + 10 }
        }

        papers = loaded.filter_map(stock => queues.Name.of(stock.name))
        expect spool.offer(printer.name, papers, spoken_with(skills), now, asked.size)
          == at.map(i => model[i].id)
        asked.push(printer)
      }
      :cut_off(asks_ago) => {
        ask = asked.size - asks_ago
        printer = asked.get(ask) else continue
        at = model.find_where(entry => entry.ask == ask and entry.printer is not none)
        if at is some(i) { model[i] = Entry { ..model[i], printer: none, free_at: 0 } }
        expect spool.free(printer.name, ask) == at.map(i => model[i].id)
      }
      :reach_end(asks_ago) => {
        ask = asked.size - asks_ago
        printer = asked.get(ask) else continue
        for edit entry in model {
          collection = Collection { printer: printer.name, id: ask, job: entry.id }
          if entry.ask != ask or entry.printer is none {
            expect spool.check_collector(collection) fails :not_yours
            continue
          }

          if spool.is_short_of_time(entry.id, now) { spool.renew(collection, now) }
          spool.check_collector(collection)
          entry.ask = none
          if entry.free_at < minute + 9 { entry.free_at = minute + 10 }
        }

        spool.note_end_sent(printer.name, ask)
      }
      :tell(printer, id, report) => {
        at = model.find_where(entry => entry.id == id and entry.printer == printer) else {
          expect spool.report(printer.name, id, report, now) fails _
          continue
        }

        spool.report(printer.name, id, report, now)
        match report {
          :done => _ = model.remove(at)
          :busy => model[at].free_at = minute + 10
          :give_back => model[at] = Entry { ..model[at], printer: none, free_at: minute + 1 }
          :reject(_) => {
            model[at] = Entry { ..model[at], printer: none, free_at: 0 }
            model[at].rejected_by.push(printer)
          }
        }
      }
      :remove(user, id) => {
        model.retain(entry => entry.id != id or entry.owner != user)
        _ = spool.remove(id, Remover { name: names.User(user.name), address: desk(1) })
      }
      :pass(minutes) => minute += minutes
    }

    expect spool.jobs.all().keys() == model.map(entry => entry.id)
    for entry in model {
      expect spool.files(entry.id) is some(files)
        and files["df"].utf8_lossy() == "{entry.kind.start}job {entry.id}"
    }
  }
}
