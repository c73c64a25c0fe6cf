// Signals a job's processes as if at one moment.
//
// They can only be signaled one by one. One that saw another go would take that for the end of its
// input, or of a step, and one that hadn't been reached yet could start a step that's missed. So
// all are paused first. Each finds its signal waiting when it's resumed, and acts on that first.
part of stopping

// How long the whole job gets to pause. One that's slower can't do much, with SIGSTOP waiting.
const pause_wait = 5s

// A process that's blocked may stay so for long, or until one that's paused has been resumed.
const blocked_wait = 100ms

const pause_poll_interval = 1ms

// A process that can't be paused may keep starting others.
const max_paused_surveys = 32

type Pause {
  deadline: MonotonicTime,
  stopped: Set<ProcessId> = Set(),   // those that have been sent SIGSTOP
  given_up: Set<ProcessId> = Set(),  // those that aren't waited for any more
}

// Signals the known members, and any that they've started since. Returns them all.
fn signal_at_once(known: [Member], mark: Text?, kind: unix.SignalKind) -> List<Member> {
  var pause = Pause { deadline: Clock.monotonic() + pause_wait }
  var members = copy known
  _ = pause.add(members)

  // A survey has everyone if it finds nothing new, and nobody was moving while it looked.
  for _ in 0..max_paused_surveys {
    is_settled = {
      found = survey(members, mark)
      has_news = not found.news(members).is_empty()
      members = found.members
      found.is_complete and not has_news
    } catch _ {
      _ = tasks.sleep(poll_interval)
      false
    }

    was_moving = pause.add(members)
    if not was_moving and (is_settled or pause.is_overdue()) { break }
  }

  // One that can't be signaled mustn't spare the others. It's noticed when it doesn't go.
  youngest_first = generations.of(members.map(member => member.seen)).join([]).reversed()
  for process in youngest_first { _ = Processes.signal(process.id, kind) }
  for process in youngest_first { _ = Processes.signal(process.id, :cont) }
  members
}

fn Pause.is_overdue(self) -> Bool { Clock.monotonic() >= @deadline }

// Waits until each has paused, or has had its time. Returns false if that was so already.
fn Pause.add(edit self, members: [Member]) -> Bool {
  var was_moving = false
  for generation in generations.of(members.map(member => member.seen)) {
    began = Clock.monotonic()
    var moving = generation.map(process => process.id)
    loop {
      waited = Clock.monotonic() - began
      moving = moving.filter(id => @urge(id, waited))
      if moving.is_empty() { break }
      was_moving = true
      _ = tasks.sleep(pause_poll_interval)
    }
  }

  was_moving
}

// Sends SIGSTOP, and returns true, unless the process has paused or has been given up on. It's sent
// afresh each time, since the process may have been resumed by one that isn't paused yet.
fn Pause.urge(edit self, id: ProcessId, waited: Duration) -> Bool {
  if @given_up.has(id) { return false }
  activity = Processes.activity(id)
  if activity is :paused and @stopped.has(id) { return false }

  @stopped.add(id)
  has_time = not @is_overdue() and (activity is :running or waited < blocked_wait)
  if Processes.signal(id, :stop) is not :sent or not has_time { @given_up.add(id) }
  true
}
