// Stops a job and the processes that it started.
//
// The job leads a session, but signaling a session or a group by its number could hit a stranger
// who has been given that number. So surveys find each member, and it's signaled by pid and start
// time.
part pausing

import error
import tasks
import unix
import ./generations
import ./marks
import ./processes { Processes }
import ./records { ProcessId, Scope }
import ./surveys {
  Member, accounts_for_all, has_process, is_written_off, keeps_track_of, survey, was_found,
}

// How long processes get to disappear after SIGKILL. One that's stuck or setuid may never do so.
pub const kill_wait = 10s

const poll_interval = 50ms

// Sends SIGTERM, and SIGKILL to whatever is left after the grace period. Fails if any survive.
// `job` is none if it's known to have ended, and `mark` if the receipt is too old to have one.
// If this task is canceled, it gives up, but never while it has the processes paused.
pub fn stop_job(job: ProcessId?, scope: Scope, grace: Duration, mark: Text? = none) {
  claim before Processes.signal(_, _) {
    any processes.current_scope() returned current { current == scope }
  }

  claim before Processes.signal(_, _) {
    mark is not none or any processes.find(id) returned found { id == job and found is not none }
  }

  // Only the job and what a survey found are signaled. A survey starts from nobody, the job alone
  // or what an earlier one found. So a chain of witnesses leads to each from the job or from its
  // mark.
  claim before Processes.signal(id, _) { id == job or was_found(id) }
  claim before survey(_, asked) { asked == mark }
  claim before survey(known, _) {
    known.is_empty()
      or (any survey(_, _) returned found { found.members == known })
      or (last processes.find(id) returned some(seen)
        and id == job
        and known == [Member { seen, is_relative: true }])
  }

  claim never uses Processes.signal except [signal_at_once]

  // It succeeds only once the job has been seen gone, and so has all that a survey ever found,
  // apart from another run's keeper.
  claim if succeeds and job is some(id) { processes.was_seen_gone(id) }
  claim if succeeds and mark is some(value) { marks.was_mark_seen_gone(value) }
  claim if succeeds {
    every id: ProcessId { not was_found(id) or is_written_off(id) }
  }

  check_scope(scope)
  members = surveys.gather(job, mark)
  if members.is_empty() and mark is none { return }  // Nothing could lead to another.

  told = tasks.uncanceled(forever, () => signal_at_once(members, mark, :term))
  see_off(told, job, mark, grace)
}

// Where a stop has got to, once it has sent SIGTERM.
type Phase =
  | grace    // The processes may do as they like.
  | killing  // Any that are at work get SIGKILL.
  | overdue  // The next setback is final.

fn phase_after(waited: Duration, grace: Duration) -> Phase {
  if waited > grace + kill_wait { return :overdue }
  if waited >= grace { :killing } else { :grace }
}

// Returns once those who were told to stop have gone, along with any that they start meanwhile.
fn see_off(told: [Member], job: ProcessId?, mark: Text?, grace: Duration) {
  claim if succeeds {
    every id: ProcessId {
      not (has_process(told, id) or was_found(id)) or is_written_off(id)
    }
  }

  began = Clock.monotonic()
  var members = copy told, was_clear = false
  loop {
    invariant accounts_for_all(members, none) and keeps_track_of(members, told)
    invariant members == told or any survey(_, _) returned found { found.members == members }

    phase = phase_after(Clock.monotonic() - began, grace)
    is_clear = is_all_clear(edit members, job, mark, phase)

    // One clear survey isn't enough, since it misses a child that's forked just before an exit.
    if is_clear and was_clear { return }
    was_clear = is_clear

    if phase is not :grace and surveys.is_any_at_work(members) {
      members = tasks.uncanceled(forever, () => signal_at_once(members, mark, :kill))
    }

    if tasks.sleep(poll_interval) is not :woke { fail error.other("the cancel was interrupted") }
  }
}

// Even a failed read of /proc is tried again until the stop is overdue. If the job's own process
// has gone by now, no later cancel could find the unmarked.
fn is_all_clear(edit members: List<Member>, job: ProcessId?, mark: Text?, phase: Phase) -> Bool {
  check_all_gone(edit members, job, mark) catch e {
    if phase is :overdue { fail e }
    return false
  }

  true
}

// Brings the members up to date, and fails with whatever keeps the stop from being done.
fn check_all_gone(edit members: List<Member>, job: ProcessId?, mark: Text?) {
  found = survey(members, mark)
  members = found.members
  if surveys.is_any_at_work(members) {
    fail error.other("some of the job's processes couldn't be killed")
  }

  if not (found.is_complete and surveys.has_job_gone(job)) {
    fail error.other("the search for the job's processes couldn't keep up with the machine")
  }
}

// The keeper takes SIGTERM as the request to stop its job.
pub fn ask_keeper(keeper: ProcessId, scope: Scope) {
  claim before Processes.signal(id, _) {
    id == keeper and any processes.current_scope() returned current { current == scope }
  }

  claim before Processes.signal(_, kind) { kind is not :stop }

  check_scope(scope)
  if Processes.signal(keeper, :term) is :refused {
    fail error.other("the keeper can't be signaled")
  }

  _ = Processes.signal(keeper, :cont)
}

fn check_scope(scope: Scope) {
  if processes.current_scope() != scope {
    fail error.other("the run's processes belong to another machine, boot or container")
  }
}
