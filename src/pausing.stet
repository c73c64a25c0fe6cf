// Signals a job's processes as if at one moment.
//
// They can only be signaled one by one. One that saw another go would take that for the end of its
// input, or of a step, and one that hadn't been reached yet could start a step that's missed. So
// all are paused first. Each finds its signal waiting when it's resumed, and acts on that first.
part of stopping

// How long the whole job gets to pause. One that's slower can't do much, with SIGSTOP waiting.
const pause_wait = 5s

// How long a process gets to come out of a wait that blocks it, or to unmask SIGTERM. It may never.
const brief_wait = 100ms

const pause_poll_interval = 1ms

// A process that can't be paused may keep starting others.
const max_paused_surveys = 32

type Stage = running | pausing | paused | given_up
type Pause { deadline: MonotonicTime, stages: Map<ProcessId, Stage> = Map() }

// Signals the known members, and any that they've started since. Returns them all.
fn signal_at_once(known: [Member], mark: Text?, kind: unix.SignalKind) -> List<Member> {
  var pause = Pause { deadline: Clock.monotonic() + pause_wait }
  var members = copy known
  _ = pause.add(members)

  // A survey has everyone if it finds nothing new, and nobody was moving while it looked.
  for _ in 0..max_paused_surveys {
    is_settled = {
      found = survey(members, mark)
      has_news = not found.news(members).is_empty()
      members = found.members
      found.is_complete and not has_news
    } catch _ {
      _ = tasks.sleep(poll_interval)
      false
    }

    was_moving = pause.add(members)
    if not was_moving and (is_settled or pause.is_overdue()) { break }
  }

  // One that has turned into another run's keeper is let go.
  ids = Set.of(members.map(member => member.seen.id))
  for id, _ in pause.stages {
    if not ids.has(id) { _ = Processes.signal(id, :cont) }
  }

  // One that can't be signaled mustn't spare the others. It's noticed when it doesn't go.
  youngest_first = generations.of(members.map(member => member.seen)).join([]).reversed()
  for process in youngest_first { _ = Processes.signal(process.id, kind) }
  for process in youngest_first { _ = Processes.signal(process.id, :cont) }
  members
}

fn Pause.is_overdue(self) -> Bool { Clock.monotonic() >= @deadline }

// Waits until each has paused, or has had its time. Returns false if that was so already.
fn Pause.add(edit self, members: [Member]) -> Bool {
  var was_moving = false
  for generation in generations.of(members.map(member => member.seen)) {
    began = Clock.monotonic()
    var moving = generation.filter(process => not process.has_exited).map(process => process.id)
    loop {
      waited = Clock.monotonic() - began
      moving = moving.filter(id => @urge(id, waited))
      if moving.is_empty() { break }
      was_moving = true
      _ = tasks.sleep(pause_poll_interval)
    }
  }

  was_moving
}

// Returns true unless the process has paused, or has been given up on. SIGSTOP is sent afresh each
// time, since the process may have been resumed by one that isn't paused yet.
fn Pause.urge(edit self, id: ProcessId, waited: Duration) -> Bool {
  stage = @stages.get(id) else :running
  if stage is :given_up { return false }
  activity = Processes.activity(id)
  is_early = waited < brief_wait and not @is_overdue()

  // A shell masks SIGTERM just before it starts a step. If it were paused there, it would still
  // start that step when it's resumed.
  if stage is not :paused and is_early and (Processes.masks_term(id.pid) catch _ { false }) {
    if stage is :pausing { _ = Processes.signal(id, :cont) }
    @stages[id] = :running
    return true
  }

  if stage is not :running and activity is :paused {
    @stages[id] = :paused
    return false
  }

  has_time = is_early or (activity is :running and not @is_overdue())
  is_sent = Processes.signal(id, :stop) is :sent
  @stages[id] = if is_sent and has_time { :pausing } else { :given_up }
  true
}
