// Finds a job's processes, and signals none of them. Each that's known leads to others, and those
// that have lost every tie to the job are found by the run's mark.
part sparing

import error
import ./marks
import ./processes { Processes, Sighting }
import ./records { ProcessId }

// A job that forks all the time never gives the same members twice. So only this many surveys may
// find nothing but processes that are younger than the search.
const max_young_surveys = 8

// A process that's to be stopped. Each leads to its children. The job's relatives, which are the
// job and all that it leads to, also lead to the rest of their session. The others don't, since a
// marked process may be in anyone's session.
pub data Member { seen: Sighting, is_relative: Bool }

// Whether a stop would find anything that's still at work. It signals nobody.
pub fn has_survivors(job: ProcessId, mark: Text) -> Bool { is_any_at_work(gather(job, mark)) }

pub fn is_any_at_work(members: [Member]) -> Bool {
  members.any(member => not member.seen.has_exited)
}

// Each survey can reach one generation further among the processes that have left the session. This
// has to come before any signal, since a parent that dies no longer leads to its children.
pub fn gather(job: ProcessId?, mark: Text?) -> List<Member> {
  claim if succeeds and (mark is not none or not result.is_empty()) {
    any survey(_, _) returned found { found.members == result }
  }

  claim if succeeds and result.is_empty() and mark is none and job is some(id) {
    processes.was_seen_gone(id)
  }

  var members = List<Member>(), young_surveys = 0
  if job is some(id) and processes.find(id) is some(seen) {
    members = [Member { seen, is_relative: true }]
  } else if mark is none {
    return []
  }

  elders = Set.of(processes.scan().map(process => process.id))
  while young_surveys < max_young_surveys {
    invariant accounts_for_all(members, job)
    invariant young_surveys == 0 or any survey(_, _) returned found { found.members == members }

    found = survey(members, mark)
    news = found.news(members)
    members = found.members
    prove accounts_for_all(members, job)  // A survey only drops what it writes off.
    if news.is_empty() and found.is_complete { break }
    if not news.any(member => elders.has(member.seen.id)) { young_surveys += 1 }
  }

  if members.is_empty() and mark is none { check_job_has_gone(job) }
  members
}

// A member that has moved to a new session, or turns out to be a relative, may lead to others.
fn Member.standing(self) -> (ProcessId, Int, Bool) { (@seen.id, @seen.session, @is_relative) }

// It's complete unless the search for the mark wasn't.
pub data Survey { members: List<Member>, is_complete: Bool }

pub fn Survey.news(self, known: [Member]) -> List<Member> {
  standings = Set.of(known.map(member => member.standing()))
  @members.filter(member => not standings.has(member.standing()))
}

// Returns the known members that are still there, those that they lead to, and all that are marked.
pub fn survey(known: [Member], mark: Text?) -> Survey {
  claim before find_kin(from) { from == known }
  claim before marks.find_marked(asked) { mark is some(value) and asked == value }
  claim if succeeds {
    every found in result.members {
      (any find_kin(_) returned led_to { led_to.has(found) })
        or (not found.is_relative
          and any marks.find_marked(_) returned search { search.found.has(found.seen) })
    }
  }

  // No member is dropped unless it's written off, or taken for dead unless it was seen gone.
  claim if succeeds { keeps_track_of(result.members, known) }

  claim if succeeds {
    every found in result.members { processes.was_seen(found.seen) }
  }

  claim if succeeds and mark is some(value) {
    last marks.find_marked(asked) returned search
      and asked == value
      and result.is_complete == search.is_complete
      and every process in search.found { has_process(result.members, process.id) }
  }

  members = without_inner_keepers(find_kin(known))
  wanted = mark else return Survey { members, is_complete: true }

  // This comes last, so that a short-lived process is still there when it's signaled.
  marked = marks.find_marked(wanted)
  others = marked.found.filter(seen => not members.any(member => member.seen.id == seen.id))
  Survey {
    members: members + others.map(seen => Member { seen, is_relative: false }),
    is_complete: marked.is_complete,
  }
}

// Returns the known members that are still there, and those that they lead to.
//
// A parent's or a session's number only counts if a known member vouches for it, by still having it
// after the scan. That member had it all through the scan, so nobody else can have been given it.
fn find_kin(known: [Member]) -> List<Member> {
  claim before processes.find(_) { processes.scan returned _ }
  claim processes.scan.calls.size <= 1
  claim if succeeds {
    every found in result {
      has_process(known, found.seen.id)
        or (was_scanned(found.seen)
          and any member in known { is_kin(found.seen, member) and was_witness(member.seen) })
    }
  }

  // Only a relative leads to a relative.
  claim if succeeds {
    every found in result {
      not found.is_relative or any member in known {
        member.is_relative
          and (member.seen.id == found.seen.id
            or (is_kin(found.seen, member) and was_witness(member.seen)))
      }
    }
  }

  claim if succeeds { keeps_track_of(result, known) }

  claim if succeeds {
    every found in result { processes.was_seen(found.seen) }
  }

  var everyone = processes.scan()
  var kept = List<Member>(), witnesses = List<Member>()
  for at, member in known {
    invariant every witness in witnesses { known.has(witness) and was_witness(witness.seen) }
    invariant every staying in kept { known.has(staying) }
    invariant every process in everyone { processes.was_seen(process) }
    invariant every process in everyone { was_scanned(process) or has_process(known, process.id) }
    invariant every earlier in known[..at] {
      (kept.has(earlier) and any process in everyone { process.id == earlier.seen.id })
        or is_written_off(earlier.seen.id)
    }

    now = look_again(member) else continue
    kept.push(member)
    if now.session == member.seen.session { witnesses.push(member) }

    // A scan skips a process that it can't read, which mustn't lose a member.
    if not everyone.any(process => process.id == now.id) { everyone.push(now) }
  }

  members_among(everyone, kept, witnesses)
}

pub spec fn has_process(group: [Member], id: ProcessId) -> Bool {
  any member in group { member.seen.id == id }
}

pub spec fn was_found(id: ProcessId) -> Bool {
  any survey(_, _) returned found { has_process(found.members, id) }
}

// The job, and each process that has been found since, is among these or is written off.
pub spec fn accounts_for_all(members: [Member], job: ProcessId?) -> Bool {
  every id: ProcessId {
    (id != job and not was_found(id)) or has_process(members, id) or is_written_off(id)
  }
}

pub spec fn keeps_track_of(members: [Member], known: [Member]) -> Bool {
  every member in known {
    has_process(members, member.seen.id) or is_written_off(member.seen.id)
  }
}

spec fn is_kin(process: Sighting, member: Member) -> Bool {
  process.parent == member.seen.id.pid
    or (member.is_relative and process.session == member.seen.session)
}

spec fn was_scanned(process: Sighting) -> Bool {
  any processes.scan() returned everyone { everyone.has(process) }
}

spec fn was_witness(member: Sighting) -> Bool {
  any processes.find(_) returned some(now) { now.id == member.id and now.session == member.session }
}

spec fn belongs(process: Sighting, known: [Member], witnesses: [Member]) -> Bool {
  has_process(known, process.id) or any witness in witnesses { is_kin(process, witness) }
}

spec fn is_related(process: Sighting, known: [Member], witnesses: [Member]) -> Bool {
  (any member in known { member.is_relative and member.seen.id == process.id })
    or any witness in witnesses { witness.is_relative and is_kin(process, witness) }
}

fn members_among(everyone: [Sighting], known: [Member], witnesses: [Member]) -> List<Member> {
  // Without a witness, no number brings in a process that wasn't known before.
  claim if witnesses.is_empty() {
    every found in result { known.any(member => member.seen.id == found.seen.id) }
  }

  // With witnesses, it adds all that they lead to, and nobody else.
  claim every found in result {
    everyone.has(found.seen) and belongs(found.seen, known, witnesses)
  }

  claim every found in result {
    found.is_relative == is_related(found.seen, known, witnesses)
  }

  claim every process in everyone {
    if belongs(process, known, witnesses) {
      any found in result { found.seen == process }
    }
  }

  reached = everyone.filter(process => {
    known.any(member => member.seen.id == process.id)
      or witnesses.any(witness => witness.leads_to(process))
  })

  reached.map(seen => Member {
    seen,
    is_relative: known.any(member => member.is_relative and member.seen.id == seen.id)
      or witnesses.any(witness => witness.is_relative and witness.leads_to(seen)),
  })
}

fn Member.leads_to(self, process: Sighting) -> Bool {
  process.parent == @seen.id.pid or (@is_relative and process.session == @seen.session)
}
