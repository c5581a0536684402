// A hold keeps a job from being offered for a while. A job without one is just waiting.

// A printer that says nothing about its job for this long is taken to have failed.
const time_to_print = 10m

// A printer with less than this left is given its time afresh before END. It's owed five minutes
// after END, which may wait for a minute to be sent, and for longer in the network.
const min_time_at_end = 9m

// A job that a printer gave back waits this long, so that it doesn't block the jobs behind it.
const time_set_aside = 1m

// `printer` is the one that has the job, or none if it was given back. That printer may still
// confirm the job after `until`, as long as no other has been given it.
pub data Hold { printer: Text?, until: Moment }

pub fn Hold.for_printing(printer: Str, now: Moment) -> Hold {
  Hold { printer, until: now + time_to_print }
}

pub fn Hold.set_aside(now: Moment) -> Hold { Hold { printer: none, until: now + time_set_aside } }

pub fn Hold.is_too_short_for_end(self, now: Moment) -> Bool { @until < now + min_time_at_end }
