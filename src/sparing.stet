// The one exception to whom a cancel stops. A run that the job starts with `later start` is its
// own, so its keeper is no member, and doesn't lead to its job.
//
// That inner keeper has no mark, so only its parent leads to it. It's spared if that parent is the
// launcher that its command line names, and not if another member has adopted it. It begins as an
// ordinary child of its launcher, so a survey asks about the members that it already knew, as well
// as those that it finds.
//
// The job itself is never spared. If it passes for a keeper, a survey drops it like any other, so
// finding nobody doesn't show that it has gone.
part of surveys

fn is_inner_keeper(process: Sighting, found_under: Int) -> Bool {
  claim if succeeds and result {
    Processes.launcher(process.id.pid) returned some(found_under)
  }

  process.session == process.id.pid and Processes.launcher(process.id.pid) == found_under
}

// It was seen gone, or it named as its launcher the parent that it was found under.
pub spec fn is_written_off(id: ProcessId) -> Bool {
  processes.was_seen_gone(id) or any is_inner_keeper(process, _) returned true { process.id == id }
}

// Returns none if the member has gone, or has become a keeper since it was found. Asking this after
// a scan also rules out any job of that keeper's that the scan saw.
fn look_again(member: Member) -> Sighting? {
  now = try processes.find(member.seen.id)
  if is_inner_keeper(now, member.seen.parent) { none } else { now }
}

fn without_inner_keepers(found: [Member]) -> List<Member> {
  var members = List<Member>()
  for at, member in found {
    invariant every staying in members { found.has(staying) }
    invariant every earlier in found[..at] {
      members.has(earlier) or is_written_off(earlier.seen.id)
    }

    if not is_inner_keeper(member.seen, member.seen.parent) { members.push(member) }
  }

  members
}

// Looks at the job itself, whatever a survey took it for.
pub fn has_job_gone(job: ProcessId?) -> Bool {
  id = job else return true
  processes.presence(id) is :gone
}

// For when the surveys have dropped the job.
fn check_job_has_gone(job: ProcessId?) {
  if not has_job_gone(job) { fail error.other("the job passes for another run's keeper") }
}
