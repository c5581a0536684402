// A job in the spool.
import ./queues { Name, Paper }

// The spool's own number for a job. These go up in the order that jobs are accepted.
pub type JobId = Int

pub data Job { queue: Name, paper: Paper }
