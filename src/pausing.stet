// Signals a job's processes as if at one moment.
//
// They can only be signaled one by one. One that saw another go would take that for the end of its
// input, or of a step, and one that hadn't been reached yet could start a step that's missed. So
// all are paused first. Each finds its signal waiting when it's resumed, and acts on that first.
part of stopping

// How long the whole job gets to pause. One that's slower can't do much, with SIGSTOP waiting.
const pause_wait = 5s

// How long a process gets to come out of a wait that blocks it, or to unmask SIGTERM. It may never.
const brief_wait = 100ms

const pause_poll_interval = 1ms

// A process that can't be paused may keep starting others.
const max_paused_surveys = 32

type Stage = running | pausing | paused | given_up
type Pause { deadline: MonotonicTime, stages: Map<ProcessId, Stage> = Map() }

// Signals the known members, and any that they've started since. Returns them all.
fn signal_at_once(known: [Member], mark: Text?, kind: unix.SignalKind) -> List<Member> {
  proved require kind is :term | :kill

  claim before Processes.signal(id, _) { has_process(known, id) or was_found(id) }
  claim result == known or any survey(_, _) returned found { found.members == result }
  claim accounts_for_all(result, none) and keeps_track_of(result, known)

  // Whatever fails, each process that's paused is sent SIGCONT afterwards.
  claim after Processes.signal(id, sent) returned _ {
    sent is not :stop or Processes.signal(id, :cont) called
  }

  var pause = Pause { deadline: Clock.monotonic() + pause_wait }
  var members = copy known
  _ = pause.add(members)

  // A survey has everyone if it finds nothing new, and nobody was moving while it looked.
  for _ in 0..max_paused_surveys {
    invariant every id, _ in pause.stages { has_process(known, id) or was_found(id) }
    invariant members == known or any survey(_, _) returned found { found.members == members }
    invariant accounts_for_all(members, none) and keeps_track_of(members, known)
    invariant every Processes.signal(id, _) returned _ { pause.stages.has(id) }

    is_settled = {
      found = survey(members, mark)
      has_news = not found.news(members).is_empty()
      members = found.members
      found.is_complete and not has_news
    } catch _ {
      _ = tasks.sleep(poll_interval)
      false
    }

    was_moving = pause.add(members)
    if not was_moving and (is_settled or pause.is_overdue()) { break }
  }

  // One that can't be signaled mustn't spare the others. It's noticed when it doesn't go.
  targets = youngest_first(members)
  for target in targets {
    invariant every Processes.signal(id, sent) returned _ {
      sent is not :stop or pause.stages.has(id)
    }

    _ = Processes.signal(target, kind)
  }

  // One that was paused may have stopped being a member since, as sparing.stet explains.
  signaled = Set.of(targets)
  to_resume = pause.stages.keys().filter(id => not signaled.has(id)) + targets
  prove every id, _ in pause.stages { to_resume.has(id) }
  for at, resumed in to_resume {
    invariant after Processes.signal(id, sent) returned _ {
      sent is not :stop or Processes.signal(id, :cont) called or to_resume[at..].has(id)
    }

    _ = Processes.signal(resumed, :cont)
  }

  members
}

fn youngest_first(members: [Member]) -> List<ProcessId> {
  claim every id in result { has_process(members, id) }

  var ids = List<ProcessId>()
  for generation in reverse generations.of(members.map(member => member.seen)) {
    for process in generation { ids.push(process.id) }
  }

  ids
}

fn Pause.is_overdue(self) -> Bool { Clock.monotonic() >= @deadline }

// Waits until each has paused, or has had its time. Returns false if that was so already.
fn Pause.add(edit self, members: [Member]) -> Bool {
  claim before Processes.signal(id, kind) { has_process(members, id) and kind is :stop | :cont }
  claim every id, _ in @stages { (old @stages).has(id) or has_process(members, id) }
  claim every id, _ in old @stages { @stages.has(id) }
  claim every Processes.signal(id, _) returned _ { @stages.has(id) }

  var was_moving = false
  for generation in generations.of(members.map(member => member.seen)) {
    invariant every id, _ in @stages { (old @stages).has(id) or has_process(members, id) }

    began = Clock.monotonic()
    var moving = generation.filter(process => not process.has_exited).map(process => process.id)
    loop {
      invariant every id in moving { has_process(members, id) }
      invariant every id, _ in @stages { (old @stages).has(id) or has_process(members, id) }

      waited = Clock.monotonic() - began
      moving = moving.filter(id => @urge(id, waited))
      if moving.is_empty() { break }
      was_moving = true
      _ = tasks.sleep(pause_poll_interval)
    }
  }

  was_moving
}

// Returns true unless the process has paused, or has been given up on. SIGSTOP is sent afresh each
// time, since the process may have been resumed by one that isn't paused yet.
fn Pause.urge(edit self, id: ProcessId, waited: Duration) -> Bool {
  claim before Processes.signal(target, kind) { target == id and kind is :stop | :cont }
  claim every other: ProcessId {
    @stages.has(other) == ((old @stages).has(other) or other == id)
  }

  stage = @stages.get(id) else :running
  if stage is :given_up { return false }
  activity = Processes.activity(id)
  is_early = waited < brief_wait and not @is_overdue()

  // A shell masks SIGTERM just before it starts a step. If it were paused there, it would still
  // start that step when it's resumed.
  if stage is not :paused and is_early and (Processes.masks_term(id.pid) catch _ { false }) {
    if stage is :pausing { _ = Processes.signal(id, :cont) }
    @stages[id] = :running
    return true
  }

  if stage is not :running and activity is :paused {
    @stages[id] = :paused
    return false
  }

  has_time = is_early or (activity is :running and not @is_overdue())
  is_sent = Processes.signal(id, :stop) is :sent
  @stages[id] = if is_sent and has_time { :pausing } else { :given_up }
  true
}
