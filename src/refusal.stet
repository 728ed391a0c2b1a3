// Why a request was refused. The client is sent `ERR` and the case's name.
pub type Refusal =
  | bad_request  // The line isn't a request that this client can make.
  | bad_token
  | try_later  // The client's address has tried too many wrong tokens.
  | unknown_warehouse
  | unknown_job
  | repeated_file
  | exists  // The planner has a different job of that name.
  | over_quota
  | server_full  // The server hasn't the memory to schedule another job of that many files.
  | not_waiting  // The job has been released, or has failed.
  | not_released
  | unknown_file
  | no_credit  // A warehouse sent neither a READY nor the answer to its oldest credit.
