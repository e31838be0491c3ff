// The terms that the dispatcher's parts share.

import ../features { Features }

// Which of a paired job's two workers is meant. A single-worker job has only a first.
pub type Role = first | second

// What a job needs of its worker, or of each of its two workers.
pub data Request { first: Features, second: Features? = none }

// Jobs are numbered as they arrive, so a lower ticket is an older job.
pub type Ticket = Int

// A job's slot in the dispatcher's tables, which is reused once the job has ended, and its ticket,
// which never is.
pub data Job { slot: Size, ticket: Ticket }
