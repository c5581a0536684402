// Works out which languages a job needs, if it was accepted before the spool knew languages.
import tasks
import ./damage
import ./state { change_even_when_full, database }

const time_between_tries = 10s

// This saves nothing, so it uses up no room. A job that can't be read doesn't hold up the rest.
pub fn recognize_all() {
  var has_failed = false
  for id in database.state().unrecognized() {
    if database.state().is_damaged(id) { continue }
    damage.contain(id, () => change_even_when_full((state, _) => state.recognize(id))) catch e {
      if not has_failed {
        Log.line("can't tell yet which languages job {id} needs: {e}")
      }

      has_failed = true
    }
  }
}

// A store that starts on a full disk refuses every change until some room is made.
pub fn retry_until_recognized() {
  while not database.state().unrecognized().is_empty()
      and tasks.sleep(time_between_tries) is :woke {
    recognize_all()
  }
}
