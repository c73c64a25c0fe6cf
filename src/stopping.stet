// Stops a job and the processes that it started.
//
// The job leads a session, but signaling a session or a group by its number could hit a stranger
// who has been given that number. So each member is found, and signaled by pid and start time.
import error
import tasks
import unix
import ./processes { Processes, Sighting }
import ./records { ProcessId, Scope }

// How long processes get to disappear after SIGKILL. One that's stuck or setuid may never do so.
pub const kill_wait = 10s

const poll_interval = 50ms

// A job that forks all the time never gives the same members twice. So only this many surveys may
// find nothing but processes that are younger than the search.
const max_young_surveys = 8

// Sends SIGTERM, and SIGKILL to whatever is left after the grace period. Fails if any survive.
pub fn stop_job(job: ProcessId, scope: Scope, grace: Duration) {
  claim before Processes.signal(_, _) {
    any processes.current_scope() returned current { current == scope }
  }

  claim before Processes.signal(_, _) {
    any processes.find(id) returned found { id == job and found is not none }
  }

  // Only the job and what a survey found are signaled. A survey starts from the job alone, or from
  // what an earlier one found. So a chain of witnesses leads from the job to each of them.
  claim before Processes.signal(id, _) { id == job or was_found(id) }
  claim before survey(known) {
    (any survey(_) returned found { found == known })
      or (last processes.find(id) returned some(seen) and id == job and known == [seen])
  }

  // It succeeds only once the job has been seen gone, and so has all that a survey ever found.
  claim if succeeds { processes.was_seen_gone(job) }
  claim if succeeds {
    every id: ProcessId { not was_found(id) or processes.was_seen_gone(id) }
  }

  check_scope(scope)
  leader = processes.find(job) else return
  var members = gather(leader)
  signal_all(members, :term)
  signal_all(members, :cont)  // A stopped process can't act on SIGTERM.

  // One empty survey isn't enough, since it misses a child that's forked just before an exit.
  began = Clock.monotonic()
  var was_empty = false
  loop {
    invariant accounts_for_all(members, job)
    invariant any survey(_) returned found { found == members }

    waited = Clock.monotonic() - began
    is_overdue = waited > grace + kill_wait
    is_empty = {
      members = survey(members)
      members.all(member => member.has_exited)
    } catch e {
      // If the job's own process has gone by now, no later cancel could find the rest.
      if is_overdue { fail e }
      false
    }

    if is_empty and was_empty { return }
    was_empty = is_empty
    if not is_empty and is_overdue {
      fail error.other("some of the job's processes couldn't be killed")
    }

    if waited >= grace { signal_all(members, :kill) }
    _ = tasks.sleep(poll_interval)
  }
}

// The keeper takes SIGTERM as the request to stop its job.
pub fn ask_keeper(keeper: ProcessId, scope: Scope) {
  claim before Processes.signal(id, _) {
    id == keeper and any processes.current_scope() returned current { current == scope }
  }

  check_scope(scope)
  if Processes.signal(keeper, :term) is :refused {
    fail error.other("the keeper can't be signaled")
  }

  _ = Processes.signal(keeper, :cont)
}

fn check_scope(scope: Scope) {
  if processes.current_scope() != scope {
    fail error.other("the run's processes belong to another machine, boot or container")
  }
}

// Each survey can reach one generation further among the processes that have left the session. This
// has to come before any signal, since a parent that dies no longer leads to its children.
fn gather(leader: Sighting) -> List<Sighting> {
  elders = Set.of(processes.scan().map(process => process.id))
  var members: List<Sighting> = [leader], young_surveys = 0
  while young_surveys < max_young_surveys {
    invariant accounts_for_all(members, leader.id)

    // A member that has moved to a new session may lead to others there, so it's news too.
    known = Set.of(members.map(member => (member.id, member.session)))
    members = survey(members)
    news = members.filter(member => not known.has((member.id, member.session)))
    if news.is_empty() { break }
    if not news.any(member => elders.has(member.id)) { young_surveys += 1 }
  }

  members
}

// Returns the known members that are still there, and their children and fellow session members.
//
// A parent's or a session's number only counts if a known member vouches for it, by still having it
// after the scan. That member had it all through the scan, so nobody else can have been given it.
fn survey(known: [Sighting]) -> List<Sighting> {
  claim before processes.find(_) { processes.scan returned _ }
  claim processes.scan.calls.size <= 1
  claim if succeeds {
    every found in result {
      has_process(known, found.id)
        or (was_scanned(found)
          and any member in known { is_kin(found, member) and was_witness(member) })
    }
  }

  // No member is dropped, or taken for dead, unless it was seen gone.
  claim if succeeds {
    every member in known {
      has_process(result, member.id) or processes.was_seen_gone(member.id)
    }
  }

  claim if succeeds {
    every found in result { processes.was_seen(found) }
  }

  var everyone = processes.scan()
  var witnesses = List<Sighting>()
  for at, member in known {
    invariant every witness in witnesses { known.has(witness) and was_witness(witness) }
    invariant every process in everyone { processes.was_seen(process) }
    invariant every earlier in known[..at] {
      has_process(everyone, earlier.id) or processes.was_seen_gone(earlier.id)
    }

    now = processes.find(member.id) else continue
    if now.session == member.session { witnesses.push(member) }

    // A scan skips a process that it can't read, which mustn't lose a member.
    if not everyone.any(process => process.id == now.id) { everyone.push(now) }
  }

  members_among(everyone, known, witnesses)
}

spec fn has_process(group: [Sighting], id: ProcessId) -> Bool {
  any seen in group { seen.id == id }
}

spec fn was_found(id: ProcessId) -> Bool {
  any survey(_) returned found { has_process(found, id) }
}

// The job, and each process that has been found since, is among these or was seen gone.
spec fn accounts_for_all(members: [Sighting], job: ProcessId) -> Bool {
  every id: ProcessId {
    (id != job and not was_found(id)) or has_process(members, id) or processes.was_seen_gone(id)
  }
}

spec fn is_kin(process: Sighting, member: Sighting) -> Bool {
  process.parent == member.id.pid or process.session == member.session
}

spec fn was_scanned(process: Sighting) -> Bool {
  any processes.scan() returned everyone { everyone.has(process) }
}

spec fn was_witness(member: Sighting) -> Bool {
  any processes.find(_) returned some(now) { now.id == member.id and now.session == member.session }
}

spec fn belongs(process: Sighting, known: [Sighting], witnesses: [Sighting]) -> Bool {
  has_process(known, process.id) or any witness in witnesses { is_kin(process, witness) }
}

fn members_among(everyone: [Sighting], known: [Sighting], witnesses: [Sighting]) -> List<Sighting> {
  // Without a witness, no number brings in a process that wasn't known before.
  claim if witnesses.is_empty() {
    every found in result { known.any(member => member.id == found.id) }
  }

  // With witnesses, it adds all of their children and fellow session members, and nobody else.
  claim every found in result { everyone.has(found) and belongs(found, known, witnesses) }
  claim every process in everyone {
    if belongs(process, known, witnesses) { result.has(process) }
  }

  everyone.filter(process => {
    known.any(member => member.id == process.id)
      or witnesses.any(
        witness => process.session == witness.session or process.parent == witness.id.pid
      )
  })
}

// A member that can't be signaled mustn't spare the others. It's noticed when it doesn't go.
fn signal_all(members: [Sighting], kind: unix.SignalKind) {
  for member in members { _ = Processes.signal(member.id, kind) }
}
