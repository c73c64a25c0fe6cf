// Runs `stop_job` against the model in process_table.tests.
import ./process_table {
  Event, StartStep, Table, here, inner_job_pid, inner_keeper_pid, job, launcher_pid, our_mark,
}
import ./records { Pid }

with Processes = Table.new()

test "no stranger is signaled, however pids are reused" (events: List<Event>, ignores_term: Bool) {
  Processes.add_job(ignores_term)
  Processes.events = events
  stop_job(job, here, 100ms)
  expect Processes.received.all(((entry, _)) => entry.is_ours)
  expect processes.presence(job) is :gone
}

test "strangers who take over the job's pid and session at any moment are spared" {
  Processes.add_job(ignores_term: true)
  Processes.events = [Event.strangers_take_over(2)] + List.filled(each(0..30), Event.nothing)
  stop_job(job, here, 1s)
  expect Processes.received.all(((entry, _)) => entry.is_ours)
}

test "the job's session and its descendants in other sessions are stopped, and nothing else" {
  Processes.add_job()
  Processes.add(3, parent: 1, session: 2, is_ours: true)
  Processes.add(4, parent: 3, session: 4, is_ours: true)
  Processes.add(5, parent: 1, session: 4, is_ours: true, ignores_term: true)
  Processes.add(6, parent: 1, session: 6, is_ours: false)
  began = Clock.monotonic()
  stop_job(job, here, 30s)
  expect Processes.pids_sent(:term).sorted() == [2, 3, 4, 5] and Processes.pids_sent(:kill) == [5]
  expect 30s <= Clock.monotonic() - began < 31s
}

// Each generation has a session of its own, so only its parent leads to it.
fn add_descendants(first: Pid, last: Pid) {
  for pid in first..=last {
    Processes.add(pid, parent: if pid == first { 2 } else { pid - 1 }, session: pid, is_ours: true)
  }
}

test "twelve generations, each in its own session, are all stopped" {
  Processes.add_job()
  add_descendants(10, 21)
  stop_job(job, here, 1s)
  expect Processes.entries.keys() == []
}

test "a child that exits during the search doesn't end it early" {
  Processes.add_job()
  Processes.add(3, parent: 2, session: 2, is_ours: true)
  add_descendants(10, 12)
  Processes.events = [Event.exit(3)] + List.filled(each(0..40), Event.nothing)
  stop_job(job, here, 1s)
  expect Processes.entries.keys() == []
}

test "generations that are born just as the search begins are stopped too" {
  Processes.add_job()
  add_descendants(10, 14)
  Processes.pids.answer_next(:listed([2]))
  stop_job(job, here, 1s)
  expect Processes.entries.keys() == []
}

// How a process is tied to an earlier one of the job's.
type Tie =
  | child
  | child_in_own_session
  | session_only  // Its parent has gone.

type Distance = Int where 1 <= it <= 3

data Relative { tie: Tie, distance: Distance, ignores_term: Bool }

// Adds them from pid 10 on, where no event reaches them.
fn add_relatives(relatives: [Relative]) {
  for at, relative in relatives {
    pid = 10 + at
    earlier = if relative.distance > at { 2 } else { pid - relative.distance }
    session = if relative.tie is :child_in_own_session {
      pid
    } else {
      Processes.entries[earlier].seen.session
    }

    parent = if relative.tie is :session_only { 1 } else { earlier }
    Processes.add(pid, parent, session, is_ours: true, ignores_term: relative.ignores_term)
  }
}

test "all of a job's relatives are stopped, whoever else comes and goes" (
  relatives: List<Relative>,
  events: List<Event>,
) {
  set_time_limit(120s)
  Processes.add_job()
  for pid in 3..=5 { Processes.fork(parent: 2, child: pid) }
  add_relatives(relatives)

  // If the job exits by itself, it cuts their tie before any cancel can see it.
  Processes.events = events.filter(event => event is not :exit(2) | :strangers_take_over(2))
  stop_job(job, here, 100ms)
  expect Processes.entries.keys().filter(pid => pid >= 10) == []
  expect Processes.received.all(((entry, _)) => entry.is_ours)
}

test "a matching process in another boot or container isn't signaled" {
  Processes.add_job()
  elsewhere = each(Scope { ..here, boot_id: "boot-0" }, Scope { ..here, init_start_time: 7 })
  expect stop_job(job, elsewhere, 0s) fails _
  expect Processes.received.is_empty()
}

test "a job that can't be killed is reported" {
  Processes.add_job()
  Processes.is_unkillable = true
  expect stop_job(job, here, 1s) fails _
}

fn add_stubborn_child() {
  Processes.add(3, parent: 2, session: 2, is_ours: true, ignores_term: true)
}

fn try_to_stop(grace: Duration) -> Bool {
  stop_job(job, here, grace) catch _ { return false }
  true
}

// Once the job's own process has gone, nothing would lead a second cancel to its child.
test "whichever read of /proc fails, a stop that has begun goes on to kill the job's child" {
  Processes.add_job()
  add_stubborn_child()
  is_stopped = simulate(only: [:error], () => try_to_stop(grace: 100ms))
  if is_stopped or not Processes.received.is_empty() { expect Processes.entries.is_empty() }
}

test "a known child that /proc comes to hide is killed, or else reported" {
  Processes.add_job()
  add_stubborn_child()
  is_unkillable = each(false, true)
  (is_stopped, _) = tasks.all(
    () => try_to_stop(grace: 10s),
    () => {
      _ = tasks.sleep(1s)
      Processes.hidden_pid = 3
      Processes.is_unkillable = is_unkillable
    },
  )

  expect is_stopped == not is_unkillable and Processes.entries.has(3) == is_unkillable
}

test "a known member that one scan misses isn't forgotten" {
  Processes.add_job()
  leader = Member { seen: Processes.entries[2].seen, is_relative: true }
  Processes.pids.answer_next(:listed([]))
  expect survey([leader], none).members == [leader]
}

test "a job that /proc hides isn't reported as stopped" {
  Processes.add_job()
  Processes.hidden_pid = 2
  expect stop_job(job, here, 1s) fails _
}

test "a stranger that /proc hides doesn't get in the way" {
  Processes.add_job()
  Processes.add(6, parent: 1, session: 6, is_ours: false)
  Processes.hidden_pid = 6
  stop_job(job, here, 1s)
  expect Processes.pids_sent(:term) == [2]
}

test "a stranger who takes a marked process's pid at any moment is spared" {
  Processes.add(3, parent: 1, session: 3, is_ours: true, ignores_term: true, mark: our_mark)
  Processes.events = [Event.strangers_take_over(3)] + List.filled(each(0..60), Event.nothing)
  stop_job(none, here, 100ms, our_mark)
  expect Processes.received.all(((entry, _)) => entry.is_ours)
  expect Processes.entries.all((_, entry) => not entry.is_ours)
}

test "however processes come and go, no marked one is left, and no stranger is signaled" (
  events: List<Event>,
  ignores_term: Bool,
) {
  Processes.add(2, parent: 1, session: 2, is_ours: false, mark: "another")
  for pid in 3..=4 {
    Processes.add(
      pid,
      parent: 2,
      session: 2,
      is_ours: true,
      ignores_term: ignores_term,
      mark: our_mark,
    )
  }

  Processes.events = events
  stop_job(none, here, 100ms, our_mark)
  expect Processes.received.all(((entry, _)) => entry.is_ours)
  expect Processes.entries.all((_, entry) => not entry.is_ours)
}

test "a marked process leads to its descendants, and only the job's relatives to their sessions" {
  Processes.add_job()
  Processes.add(3, parent: 2, session: 3, is_ours: true, mark: our_mark)
  Processes.add(4, parent: 3, session: 4, is_ours: true, mark: our_mark)
  Processes.add(5, parent: 1, session: 4, is_ours: true)

  Processes.add(10, parent: 1, session: 10, is_ours: true, mark: our_mark)
  Processes.add(11, parent: 10, session: 11, is_ours: true)
  Processes.add(12, parent: 11, session: 11, is_ours: true, ignores_term: true)
  Processes.add(13, parent: 1, session: 10, is_ours: false)
  Processes.add(14, parent: 1, session: 11, is_ours: false)
  began = Clock.monotonic()
  stop_job(job, here, 30s, our_mark)
  expect Processes.pids_sent(:term).sorted() == [2, 3, 4, 5, 10, 11, 12]
    and Processes.pids_sent(:kill) == [12]
  expect 30s <= Clock.monotonic() - began < 31s
}

test "whichever read or signal fails, a stop succeeds only once the marked process has gone" {
  Processes.add(3, parent: 1, session: 3, is_ours: true, ignores_term: true, mark: our_mark)
  is_stopped = simulate(only: [:error], () => {
    stop_job(none, here, 100ms, our_mark) catch _ { return false }
    true
  })

  if is_stopped or not Processes.received.is_empty() { expect Processes.entries.is_empty() }
}

test "a process that can never be read fails the search, but doesn't save the job" {
  Processes.add_job()
  Processes.add(6, parent: 1, session: 6, is_ours: false)
  Processes.changing_pid = 6
  expect stop_job(job, here, 0s, our_mark) fails _
  expect Processes.entries.keys() == [6]
}

test "a script doesn't go on to its next step when /proc lists its worker before it" {
  Processes.add(10000, parent: 9700, session: 10000, is_ours: true)
  Processes.add(9700, parent: 1, session: 9700, is_ours: true)
  Processes.entries[9700].awaits = 10000
  stop_job(Processes.entries[9700].seen.id, here, 1s)
  expect Processes.set_off == [] and Processes.entries.is_empty()
}

// One of the job's processes. Its parent is an earlier one, and it may await any.
data Worker {
  parent: u8,
  awaits: u8,
  has_job_control: Bool,
  lag: u8,
  starts_step_at: u8,
  rank: u8,  // This decides where /proc lists it.
}

type Workers = List<Worker> where 1 <= it.size <= 8

// The first is the job, and the others' pids follow its own.
fn add_workers(workers: Workers, ignores_term: Bool) -> ProcessId {
  for at, worker in workers {
    parent = if at == 0 { 1 } else { 10 + Int(worker.parent) % at }
    Processes.add(
      10 + at,
      parent,
      session: 10,
      is_ours: true,
      ignores_term: ignores_term,
      mark: our_mark,
    )
    edit entry = Processes.entries[10 + at]
    entry.awaits = 10 + Int(worker.awaits) % workers.size
    entry.has_job_control = worker.has_job_control
    entry.lag = worker.lag
  }

  listed = Processes.entries.keys().sorted_by(pid => workers[pid - 10].rank)
  Processes.entries = Map.of(listed, pid => (pid, Processes.entries[pid]))
  Processes.entries[10].seen.id
}

test "whoever awaits whom, and in whatever order they're listed, nobody sees another stopped" (
  workers: Workers,
  ignores_term: Bool,
  is_leftover: Bool,
) {
  leader = add_workers(workers, ignores_term)
  stop_job(if is_leftover { none } else { leader }, here, 100ms, our_mark)
  expect Processes.set_off == [] and Processes.entries.is_empty()
}

test "a process that can't pause hardly delays the cancel" {
  Processes.add_job()
  Processes.fork(parent: 2, child: 3)
  Processes.entries[2].is_blocked = true
  began = Clock.monotonic()
  stop_job(job, here, 30s)
  expect Processes.pids_sent(:term).sorted() == [2, 3] and Clock.monotonic() - began < 300ms
}

test "each process that was started before the job was told to stop gets one SIGTERM, and no other" (
  workers: Workers,
  ignores_term: Bool,
  is_leftover: Bool,
) {
  leader = add_workers(workers, ignores_term)
  first_pids = Processes.entries.keys()
  for at, worker in workers {
    Processes.entries[10 + at].starts_step_at = Int(worker.starts_step_at)
  }

  stop_job(if is_leftover { none } else { leader }, here, 1s, our_mark)
  expect Processes.pids_sent(:term).sorted() == (first_pids + Processes.early_steps).sorted()
  expect Processes.set_off == [] and Processes.entries.is_empty()
}

test "a shell that's about to start a step either doesn't, or the step gets SIGTERM" {
  Processes.add_job()
  Processes.entries[2].is_shell = true
  moment = each(0..40)
  Processes.entries[2].starts_step_at = moment
  stop_job(job, here, 1s)
  expect Processes.pids_sent(:kill) == [] and Processes.entries.is_empty()
}

test "a process that always masks SIGTERM hardly delays the cancel" {
  Processes.add_job()
  Processes.fork(parent: 2, child: 3)
  Processes.entries[2].masks_term = true
  began = Clock.monotonic()
  stop_job(job, here, 0s)
  expect Processes.pids_sent(:term).sorted() == [2, 3] and Clock.monotonic() - began < 500ms
}

test "whenever a stop is interrupted, it leaves nothing paused, and tells all to stop or none" {
  Processes.add_job(ignores_term: true)
  for pid in 3..=5 { Processes.fork(parent: pid - 1, child: pid) }
  delay = Duration.from_ms(each(0..90))
  tasks.cancel_when(() => stop_job(job, here, 50ms), () => { _ = tasks.sleep(delay) }) catch _ {}
  expect Processes.entries.all((_, entry) => not entry.is_paused and entry.pauses_in is none)
  expect Processes.pids_sent(:term).size is 0 | 4
}

type Delay = Int where 0 <= it <= 30

test "whenever a start returns 0, and however slowly, its run is left running" (
  delays: [Delay; 6],
  is_leftover: Bool,
) {
  head_start = each(0, 30, 60, 90)
  Processes.add(2, parent: 1, session: 2, is_ours: true, ignores_term: true, mark: our_mark)
  Processes.start_steps = List.filled_by(6, at => (StartStep.all[at], Int(delays[at])))
  Processes.start_steps[0].1 += head_start
  stop_job(if is_leftover { none } else { job }, here, 200ms, our_mark)
  expect Processes.entries.all((_, entry) => entry.mark != our_mark and not entry.is_paused)
  if Processes.has_started {
    expect Processes.entries.keys().sorted() == [inner_keeper_pid, inner_job_pid]
    expect not Processes.received.any(
      ((entry, kind)) => entry.launcher is not none and kind is :term
    )
  }
}

test "a keeper that one of the job's processes has adopted is stopped, and so is its job" {
  Processes.add_job()
  Processes.add(
    inner_keeper_pid,
    parent: 2,
    session: inner_keeper_pid,
    is_ours: true,
    ignores_term: true,
  )
  Processes.entries[inner_keeper_pid].launcher = launcher_pid
  Processes.add(inner_job_pid, parent: inner_keeper_pid, session: inner_job_pid, is_ours: true)
  stop_job(job, here, 1s, our_mark)
  expect Processes.pids_sent(:term).size == 3 and Processes.pids_sent(:kill) == [inner_keeper_pid]
}

test "a job that passes for another run's keeper isn't reported as stopped" {
  Processes.add_job()
  Processes.entries[2].launcher = 1
  mark = each<Text?>(none, our_mark)
  expect stop_job(job, here, 1s, mark) fails _
}
