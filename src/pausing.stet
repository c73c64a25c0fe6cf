// Signals a job's processes as if at one moment.
//
// They can only be signaled one by one, and one that saw another go would take that for the end of
// its input, or of a step. So all are paused first. Each finds its signal waiting when it's
// resumed, and acts on that before anything else.
part of stopping

// How long the whole job gets to pause. One that's slower can't do much, with SIGSTOP waiting.
const pause_wait = 5s

// A process that's blocked may stay so for long, or until one that's paused has been resumed.
const blocked_wait = 100ms

const pause_poll_interval = 1ms

type Pause { deadline: MonotonicTime, stopped: Set<ProcessId> = Set() }

fn signal_at_once(members: [Member], kind: unix.SignalKind) {
  var pause = Pause { deadline: Clock.monotonic() + pause_wait }

  eldest_first = generations.of(members.map(member => member.seen))
  for generation in eldest_first { pause.add(generation) }

  // One that can't be signaled mustn't spare the others. It's noticed when it doesn't go.
  youngest_first = eldest_first.join([]).reversed()
  for process in youngest_first { _ = Processes.signal(process.id, kind) }
  for process in youngest_first { _ = Processes.signal(process.id, :cont) }
}

// Returns once these have paused, or have had their time.
fn Pause.add(edit self, generation: [Sighting]) {
  began = Clock.monotonic()
  var moving = generation.map(process => process.id)
  loop {
    waited = Clock.monotonic() - began
    moving = moving.filter(id => @needs_time(id, waited))
    if moving.is_empty() { return }
    _ = tasks.sleep(pause_poll_interval)
  }
}

// SIGSTOP is sent afresh each time, since a process may be resumed by one that isn't paused yet.
fn Pause.needs_time(edit self, id: ProcessId, waited: Duration) -> Bool {
  activity = Processes.activity(id)
  if activity is :paused and @stopped.has(id) { return false }
  @stopped.add(id)
  Processes.signal(id, :stop) is :sent
    and Clock.monotonic() < @deadline
    and (activity is :running or waited < blocked_wait)
}
