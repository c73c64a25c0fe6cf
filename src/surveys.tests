// Whom a stop finds, and whom it doesn't, against the model in process_table.tests.
import ./process_table { Event, Table, here, job, our_mark }
import ./records { Pid }
import ./stopping { stop_job }

with Processes = Table.new()

test "no stranger is signaled, however pids are reused" (events: List<Event>, ignores_term: Bool) {
  Processes.add_job(ignores_term)
  Processes.events = events
  stop_job(job, here, 100ms)
  expect Processes.received.all(((entry, _)) => entry.is_ours)
  expect processes.presence(job) is :gone
}

test "strangers who take over the job's pid and session at any moment are spared" {
  Processes.add_job(ignores_term: true)
  Processes.events = [Event.strangers_take_over(2)] + List.filled(each(0..30), Event.nothing)
  stop_job(job, here, 1s)
  expect Processes.received.all(((entry, _)) => entry.is_ours)
}

test "a stranger who takes a marked process's pid at any moment is spared" {
  Processes.add(3, parent: 1, session: 3, is_ours: true, ignores_term: true, mark: our_mark)
  Processes.events = [Event.strangers_take_over(3)] + List.filled(each(0..60), Event.nothing)
  stop_job(none, here, 100ms, our_mark)
  expect Processes.received.all(((entry, _)) => entry.is_ours)
  expect Processes.entries.all((_, entry) => not entry.is_ours)
}

test "however processes come and go, no marked one is left, and no stranger is signaled" (
  events: List<Event>,
  ignores_term: Bool,
) {
  Processes.add(2, parent: 1, session: 2, is_ours: false, mark: "another")
  for pid in 3..=4 {
    Processes.add(
      pid,
      parent: 2,
      session: 2,
      is_ours: true,
      ignores_term: ignores_term,
      mark: our_mark,
    )
  }

  Processes.events = events
  stop_job(none, here, 100ms, our_mark)
  expect Processes.received.all(((entry, _)) => entry.is_ours)
  expect Processes.entries.all((_, entry) => not entry.is_ours)
}

// Each generation has a session of its own, so only its parent leads to it.
fn add_descendants(first: Pid, last: Pid) {
  for pid in first..=last {
    Processes.add(pid, parent: if pid == first { 2 } else { pid - 1 }, session: pid, is_ours: true)
  }
}

test "twelve generations, each in its own session, are all stopped" {
  Processes.add_job()
  add_descendants(10, 21)
  stop_job(job, here, 1s)
  expect Processes.entries.keys() == []
}

test "a child that exits during the search doesn't end it early" {
  Processes.add_job()
  Processes.add(3, parent: 2, session: 2, is_ours: true)
  add_descendants(10, 12)
  Processes.events = [Event.exit(3)] + List.filled(each(0..40), Event.nothing)
  stop_job(job, here, 1s)
  expect Processes.entries.keys() == []
}

test "generations that are born just as the search begins are stopped too" {
  Processes.add_job()
  add_descendants(10, 14)
  Processes.pids.answer_next(:listed([2]))
  stop_job(job, here, 1s)
  expect Processes.entries.keys() == []
}

// How a process is tied to an earlier one of the job's.
type Tie =
  | child
  | child_in_own_session
  | session_only  // Its parent has gone.

type Distance = Int where 1 <= it <= 3

data Relative { tie: Tie, distance: Distance, ignores_term: Bool }

// Adds them from pid 10 on, where no event reaches them.
fn add_relatives(relatives: [Relative]) {
  for at, relative in relatives {
    pid = 10 + at
    earlier = if relative.distance > at { 2 } else { pid - relative.distance }
    session = if relative.tie is :child_in_own_session {
      pid
    } else {
      Processes.entries[earlier].seen.session
    }

    parent = if relative.tie is :session_only { 1 } else { earlier }
    Processes.add(pid, parent, session, is_ours: true, ignores_term: relative.ignores_term)
  }
}

test "all of a job's relatives are stopped, whoever else comes and goes" (
  relatives: List<Relative>,
  events: List<Event>,
) {
  set_time_limit(120s)
  Processes.add_job()
  for pid in 3..=5 { Processes.fork(parent: 2, child: pid) }
  add_relatives(relatives)

  // If the job exits by itself, it cuts their tie before any cancel can see it.
  Processes.events = events.filter(event => event is not :exit(2) | :strangers_take_over(2))
  stop_job(job, here, 100ms)
  expect Processes.entries.keys().filter(pid => pid >= 10) == []
  expect Processes.received.all(((entry, _)) => entry.is_ours)
}

test "a known member that one scan misses isn't forgotten" {
  Processes.add_job()
  leader = Member { seen: Processes.entries[2].seen, is_relative: true }
  Processes.pids.answer_next(:listed([]))
  expect survey([leader], none).members == [leader]
}

test "a stranger that /proc hides doesn't get in the way" {
  Processes.add_job()
  Processes.add(6, parent: 1, session: 6, is_ours: false)
  Processes.hidden_pid = 6
  stop_job(job, here, 1s)
  expect Processes.pids_sent(:term) == [2]
}

test "a marked process leads to its descendants, and only the job's relatives to their sessions" {
  Processes.add_job()
  Processes.add(3, parent: 2, session: 3, is_ours: true, mark: our_mark)
  Processes.add(4, parent: 3, session: 4, is_ours: true, mark: our_mark)
  Processes.add(5, parent: 1, session: 4, is_ours: true)

  Processes.add(10, parent: 1, session: 10, is_ours: true, mark: our_mark)
  Processes.add(11, parent: 10, session: 11, is_ours: true)
  Processes.add(12, parent: 11, session: 11, is_ours: true, ignores_term: true)
  Processes.add(13, parent: 1, session: 10, is_ours: false)
  Processes.add(14, parent: 1, session: 11, is_ours: false)
  began = Clock.monotonic()
  stop_job(job, here, 30s, our_mark)
  expect Processes.pids_sent(:term).sorted() == [2, 3, 4, 5, 10, 11, 12]
    and Processes.pids_sent(:kill) == [12]
  expect 30s <= Clock.monotonic() - began < 31s
}
