// Searches the whole machine for the processes that carry a run's mark.
import error
import io
import ./processes { Processes, Sighting }
import ./records { Pid }

// The processes that carry a mark. It isn't complete if others came and went too fast to be read.
pub data Search { found: List<Sighting>, is_complete: Bool }

// A search gives up on a machine that's still changing after this many listings.
const max_listings = 32

// A process that goes before it's read may have passed the mark to a child that wasn't listed. So
// this lists /proc again, until it has been able to read every newcomer.
pub fn find_marked(mark: Str) -> Search {
  claim if succeeds {
    every process in result.found { processes.was_seen(process) and was_marked(process, mark) }
  }

  var found = List<Sighting>(), settled = Set<Pid>()
  for _ in 0..max_listings {
    var is_complete = true
    for pid in processes.list_pids() {
      if settled.has(pid) { continue }
      verdict = examine(pid, mark)
      if verdict is :marked(process) { found.push(process) }
      if verdict is :gone | :changing { is_complete = false }
      if verdict is not :changing { settled.add(pid) }
    }

    if is_complete { return Search { found, is_complete } }
  }

  Search { found, is_complete: false }
}

// The last search read everyone, and any process that it found has been seen gone.
pub spec fn was_mark_seen_gone(mark: Str) -> Bool {
  last find_marked(asked) returned search
    and asked == mark
    and search.is_complete
    and every process in search.found { processes.was_seen_gone(process.id) }
}

type Verdict = marked(Sighting) | unmarked | gone | changing

spec fn was_marked(process: Sighting, mark: Str) -> Bool {
  any examine(_, asked) returned :marked(seen) { asked == mark and seen == process }
}

fn examine(pid: Pid, mark: Str) -> Verdict {
  // The start time is read first. If the pid then changes hands, what's found has already gone, and
  // can't be signaled. In the other order, a stranger would be found.
  claim before Processes.look(_) { not Processes.marking called }
  claim if succeeds and result is :marked(process) {
    process.id.pid == pid and processes.was_seen(process)
  }

  claim if succeeds {
    (result is :marked(_)) == (Processes.marking(pid, mark) returned :marked)
  }

  // Only a refusal passes for having no mark, and no other failure does.
  claim if succeeds and result is :unmarked {
    Processes.marking(pid, mark) returned :unmarked
      or Processes.look(pid) failed io.Error { reason: :denied, .. }
  }

  seen = Processes.look(pid) catch io.Error { reason: :denied, .. } { return :unmarked }
  sighting = seen else return :gone
  match Processes.marking(pid, mark) {
    :marked => :marked(sighting)
    :unmarked => :unmarked
    :gone => :gone
    :changing => :changing
    :failed(e) => fail e
    :timed_out | :canceled | :malformed => fail error.other("a read of /proc was interrupted")
  }
}
