// Stops a job and the processes that it started.
//
// The job leads a session, but signaling a session or a group by its number could hit a stranger
// who has been given that number. So surveys find each member, and it's signaled by pid and start
// time.
part pausing

import error
import tasks
import unix
import ./generations
import ./processes { Processes }
import ./records { ProcessId, Scope }
import ./surveys {
  Member, accounts_for_all, has_process, is_written_off, keeps_track_of, survey, was_found,
}

// How long processes get to disappear after SIGKILL. One that's stuck or setuid may never do so.
pub const kill_wait = 10s

const poll_interval = 50ms

// Sends SIGTERM, and SIGKILL to whatever is left after the grace period. Fails if any survive.
// `job` is none if it's known to have ended, and `mark` if the receipt is too old to have one.
// If this task is canceled, it gives up, but never while it has the processes paused.
pub fn stop_job(job: ProcessId?, scope: Scope, grace: Duration, mark: Text? = none) {
  claim before Processes.signal(_, _) {
    any processes.current_scope() returned current { current == scope }
  }

  claim before Processes.signal(_, _) {
    mark is not none or any processes.find(id) returned found { id == job and found is not none }
  }

  // Only the job and what a survey found are signaled. A survey starts from nobody, the job alone
  // or what an earlier one found. So a chain of witnesses leads to each from the job or from its
  // mark.
  claim before Processes.signal(id, _) { id == job or was_found(id) }
  claim before survey(_, asked) { asked == mark }
  claim before survey(known, _) {
    known.is_empty()
      or (any survey(_, _) returned found { found.members == known })
      or (last processes.find(id) returned some(seen)
        and id == job
        and known == [Member { seen, is_relative: true }])
  }

  claim never uses Processes.signal except [signal_at_once]

  // It succeeds only once the job has been seen gone, and so has all that a survey ever found,
  // apart from another run's keeper.
  claim if succeeds and job is some(id) { processes.was_seen_gone(id) }
  claim if succeeds and mark is some(value) { processes.was_mark_seen_gone(value) }
  claim if succeeds {
    every id: ProcessId { not was_found(id) or is_written_off(id) }
  }

  check_scope(scope)
  var members = surveys.gather(job, mark)
  if members.is_empty() and mark is none { return }  // Nothing could lead to another.

  members = tasks.uncanceled(forever, () => signal_at_once(members, mark, :term))

  // One empty survey isn't enough, since it misses a child that's forked just before an exit.
  began = Clock.monotonic()
  var was_empty = false
  loop {
    invariant accounts_for_all(members, job)
    invariant any survey(_, _) returned found { found.members == members }

    waited = Clock.monotonic() - began
    is_overdue = waited > grace + kill_wait
    is_empty = {
      found = survey(members, mark)
      members = found.members
      prove accounts_for_all(members, job)
      found.is_complete
        and members.all(member => member.seen.has_exited)
        and surveys.has_job_gone(job)
    } catch e {
      // If the job's own process has gone by now, no later cancel could find the unmarked.
      if is_overdue { fail e }
      false
    }

    prove accounts_for_all(members, job)
    if is_empty and was_empty { return }
    was_empty = is_empty
    if not is_empty and is_overdue {
      if members.all(member => member.seen.has_exited) {
        fail error.other("the search for the job's processes couldn't keep up with the machine")
      }

      fail error.other("some of the job's processes couldn't be killed")
    }

    if waited >= grace and members.any(member => not member.seen.has_exited) {
      members = tasks.uncanceled(forever, () => signal_at_once(members, mark, :kill))
      prove accounts_for_all(members, job)
    }

    if tasks.sleep(poll_interval) is not :woke { fail error.other("the cancel was interrupted") }
  }
}

// The keeper takes SIGTERM as the request to stop its job.
pub fn ask_keeper(keeper: ProcessId, scope: Scope) {
  claim before Processes.signal(id, _) {
    id == keeper and any processes.current_scope() returned current { current == scope }
  }

  claim before Processes.signal(_, kind) { kind is not :stop }

  check_scope(scope)
  if Processes.signal(keeper, :term) is :refused {
    fail error.other("the keeper can't be signaled")
  }

  _ = Processes.signal(keeper, :cont)
}

fn check_scope(scope: Scope) {
  if processes.current_scope() != scope {
    fail error.other("the run's processes belong to another machine, boot or container")
  }
}
