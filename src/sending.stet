// Sends a printer the job that its NEXT picked.
import tasks
import server/listener
import server/store
import ./collections
import ./damage
import ./feed { Part }
import ./languages { Spoken }
import ./printout
import ./state { Collection, database, NotHeld, State }

// This fails with NotHeld if the job is removed, or the printer gives it up, on the way.
pub fn send_job(edit connection: listener.Connection, collection: Collection, spoken: Spoken) {
  // The job is printed once, and to its end unless this fails.
  claim printout.print.calls.size <= 1
  claim if succeeds { printout.print returned _ }

  // **Rule 9.**
  claim before printout.print(_, _, its_spoken, _) { its_spoken == spoken }

  // **Rule 13.** END follows the last part, is checked for this same NEXT, and has nothing after
  // it.
  claim if succeeds { send_end returned _ }
  claim before send_end(_, its_collection) {
    printout.print returned _ and its_collection == collection
  }

  claim after send_end returned _ { listener.Connection.send never called }

  // No other job's files are read for it.
  claim before State.files(_, id) { id == collection.job }

  id = collection.job
  job = database.state().jobs.get(id) else fail NotHeld.gone
  connection.reserve_memory(job.size())
  found = store.read_state(database.state(), state => state.files(id)) catch e {
    damage.note(id, e)
    fail e
  }

  files = found else fail NotHeld.gone

  connection.send("JOB {id} {job.paper.name}\n")
  _ = printout.print(job, files, spoken, Clock.now(), fed => {
    claim if succeeds {
      send_part.calls.size == 1 and send_part(part: fed.part) returned _
    }

    // **Rule 5.** Each part waits for a new check that the job is still this collection's.
    claim before send_part(_, _) { collections.check(collection) returned _ }

    collections.check(collection)
    send_part(edit connection, fed.part)
    _ = tasks.yield_now()
  })

  send_end(edit connection, collection)
}

// `send` holds bytes back if the agent's next line has already arrived, so this flushes twice.
fn send_end(edit connection: listener.Connection, collection: Collection) {
  // **Rule 12.** END has gone into the network, and not just into a buffer.
  claim if succeeds {
    last listener.Connection.send(_, bytes) returned _ and bytes == "END\n"
  }

  claim if succeeds {
    after listener.Connection.send returned _ { listener.Connection.flush returned _ }
  }

  // **Rules 5 and 13.** The check comes after all that can wait: the parts going into the network,
  // and then the printer's time being saved.
  claim before collections.leave_time_to_print(_) { listener.Connection.flush returned _ }
  claim before listener.Connection.send(_, _) {
    collections.leave_time_to_print(collection) returned _
      and after collections.leave_time_to_print returned _ {
        collections.check(collection) returned _
      }
  }

  connection.flush()
  collections.leave_time_to_print(collection)
  collections.check(collection)
  connection.send("END\n")
  connection.flush()
}

spec fn is_sheet_sent(sheet: [u8]) -> Bool {
  listener.Connection.send.calls.size == 1
    and any listener.Connection.send(_, bytes) returned _ { bytes == "PAGE {sheet.size}\n" + sheet }
}

fn send_part(edit connection: listener.Connection, part: Part) {
  // A part is sent once, as its line in the protocol and then exactly its bytes.
  claim if succeeds {
    match part {
      :cover(text) => is_sheet_sent(text.bytes)
      :page(heading, body) =>
        is_sheet_sent(heading + body.rows.flat_map(row => row.printed + ['\n']))
      :file(language, bytes) => listener.Connection.send.calls.size == 2
        and (any listener.Connection.send(_, line) returned _ {
          line == "FILE {language.name} {bytes.size}\n"
        })
        and (last listener.Connection.send(_, sent) returned _ and sent == bytes)
    }
  }

  match part {
    :cover(text) => send_sheet(edit connection, text)
    :page(heading, body) => send_sheet(edit connection, concat([heading, body.bytes()]))
    :file(language, bytes) => {
      connection.send("FILE {language.name} {bytes.size}\n")
      connection.send(bytes)
    }
  }
}

fn send_sheet(edit connection: listener.Connection, bytes: [u8]) {
  connection.send(concat(["PAGE {bytes.size}\n", bytes]))
}
