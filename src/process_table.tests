// A model of Linux's process table, which has so few pids that they're soon reused, and which
// changes between any two calls.
import io
import sim
import unix
import ./processes { Processes, Sighting }
import ./records { Pid, ProcessId, Scope }

pub type FewPids = Int where 2 <= it <= 6

pub data Entry {
  seen: Sighting,
  is_ours: Bool,
  ignores_term: Bool = false,
  mark: Text? = none,
  awaits: Int? = none,  // It goes on to its next step once this pid has gone.
  has_job_control: Bool = false,  // It also does so if a child is paused.
  lag: u8 = 0,  // for how many calls it works on after SIGSTOP, as its other threads would
  is_blocked: Bool = false,  // If so, it never pauses.
  pauses_in: Int? = none,
  starts_step_at: Int? = none,  // the number of a call, or the first after it that finds it running
  is_shell: Bool = false,       // If so, it masks SIGTERM for a few calls before that step.
  masks_term: Bool = false,
  launcher: Int? = none,  // If it's a keeper, this pid started it.
  is_paused: Bool = false,
  has_term: Bool = false,  // which it acts on once it's no longer paused
}

pub type Event =
  | nothing
  | exit(FewPids)
  | leave_session(FewPids)
  | fork(parent: FewPids, child: FewPids)
  | stranger(FewPids)
  | strangers_take_over(FewPids)  // It exits, and a stranger with a child gets its pid if it can.

// What the job's `later start` does, in order.
pub type StartStep = launch | fork_keeper | leave_session | become_keeper | fork_job | succeed

pub const launcher_pid = 20
pub const inner_keeper_pid = 21
pub const inner_job_pid = 22

pub shared type Table {
  pub entries: Map<Int, Entry> = Map(),
  pub events: List<Event> = [],
  tick: Int = 0,
  pub is_unkillable: Bool = false,
  pub hidden_pid: Int? = none,
  pub changing_pid: Int? = none,
  pub received: List<(Entry, unix.SignalKind)> = [],
  call_count: Int = 0,
  // what's left of a start, and the calls before each
  pub start_steps: List<(StartStep, Int)> = [],
  pub has_started: Bool = false,
  pub early_steps: List<Int> = [],  // those that were started before their parent was told to stop
  pub set_off: List<Int> = [],      // those who acted on what was done to another
}

pub fn Table.new() -> Table { Table {} }

// As in Linux, a pid isn't free while a session still goes by it.
pub fn Table.add(
  edit self,
  pid: Pid,
  parent: Int,
  session: Int,
  is_ours: Bool,
  ignores_term: Bool = false,
  mark: Str? = none,
) {
  if @entries.any((used, entry) => used == pid or entry.seen.session == pid) { return }
  @tick += 1
  seen = Sighting {
    id: ProcessId { pid, start_time: @tick },
    parent,
    group: session,
    session,
    has_exited: false,
  }

  @entries[pid] = Entry { seen, is_ours, ignores_term, mark }
}

fn Table.remove(edit self, pid: Int) {
  @entries.swap_remove(pid)
  for other, edit entry in @entries {
    if entry.seen.parent == pid { entry.seen.parent = 1 }
    if entry.awaits == pid and not entry.is_paused { @set_off.push(other) }
  }
}

pub fn Table.fork(edit self, parent: Int, child: Pid) {
  entry = copy @entries.get(parent) else return
  @add(child, parent, entry.seen.session, entry.is_ours, entry.ignores_term, entry.mark)
}

fn Table.pause(edit self, pid: Int) {
  @entries[pid].is_paused = true
  @entries[pid].pauses_in = none
  parent = @entries[pid].seen.parent
  if @entries.get(parent) is some(Entry { has_job_control: true, is_paused: false, .. }) {
    @set_off.push(parent)
  }
}

// A step's pid is 100 more than its parent's. Each early one starts another, up to a point.
fn Table.start_step(edit self, parent: Int) {
  @entries[parent].starts_step_at = none
  @entries[parent].masks_term = false
  @fork(parent, parent + 100)
  if @received.any(((entry, kind)) => entry.seen.id.pid == parent and kind is :term) { return }
  @early_steps.push(parent + 100)
  if parent < 200 { @entries[parent + 100].starts_step_at = @call_count * 5 / 4 }
}

fn Table.work(edit self, pid: Int) {
  edit entry = @entries[pid]
  at = entry.starts_step_at else return
  if @call_count < at { return }
  if entry.is_shell and not entry.masks_term {
    entry.masks_term = true
    entry.starts_step_at = @call_count + 8
    return
  }

  @start_step(pid)
  if @entries[pid].has_term { @remove(pid) }
}

fn Table.advance_start(edit self) {
  (step, delay) = @start_steps.first() else return
  if delay > 0 {
    @start_steps[0].1 -= 1
    return
  }

  actor = match step {
    :launch => job.pid
    :fork_keeper | :succeed => launcher_pid
    :leave_session | :become_keeper | :fork_job => inner_keeper_pid
  }

  if @entries.get(actor)?.is_paused != false { return }
  @start_steps.remove(0)
  match step {
    :launch => @fork(actor, launcher_pid)
    :fork_keeper => @fork(actor, inner_keeper_pid)
    :leave_session => @entries[actor].seen.session = actor
    :become_keeper => {
      @entries[actor].mark = none
      @entries[actor].launcher = launcher_pid
    }
    :fork_job =>
      @add(inner_job_pid, parent: actor, session: inner_job_pid, is_ours: false, mark: "inner")
    :succeed => {
      @remove(actor)
      @has_started = true
    }
  }
}

fn Table.play_next_event(edit self) {
  @call_count += 1
  @advance_start()
  for pid in @entries.keys() {
    if not @entries[pid].is_paused { @work(pid) }
    calls = @entries.get(pid)?.pauses_in else continue
    if calls == 0 { @pause(pid) } else { @entries[pid].pauses_in = calls - 1 }
  }

  match @events.pop() else :nothing {
    :nothing => {}
    :exit(pid) => @remove(pid)
    :leave_session(pid) => if edit @entries.get(pid) is some(entry) { entry.seen.session = pid }
    :fork(parent, child) => @fork(parent, child)
    :stranger(pid) => @add(pid, parent: 1, session: pid, is_ours: false)
    :strangers_take_over(pid) => {
      @remove(pid)
      @add(pid, parent: 1, session: pid, is_ours: false)
      @fork(parent: pid, child: 6)
    }
  }
}

pub Table is Processes {
  fn boot_id(self) -> Text fails io.Error {
    if sim.should_fail("boot_id") { fail io.error("/proc", :too_many) }
    "boot-1"
  }

  fn pids(edit self) -> Processes.pids {
    @play_next_event()
    if sim.should_fail("pids") { return :failed(io.error("/proc", :too_many)) }
    :listed(@entries.keys().filter_map(pid => Pid.of(pid)))
  }

  fn look(edit self, pid: Pid) -> Sighting? fails io.Error {
    @play_next_event()
    if sim.should_fail("look") { fail io.error("/proc", :too_many) }
    if @entries.has(pid) and @hidden_pid == pid { fail io.error("/proc", :denied) }
    @entries.get(pid)?.seen
  }

  fn marking(edit self, pid: Pid, mark: Str) -> Processes.marking {
    @play_next_event()
    if sim.should_fail("marking") { return :failed(io.error("/proc", :too_many)) }
    if @changing_pid == pid or sim.should_fail("exec") { return :changing }
    entry = @entries.get(pid) else return :gone
    if entry.mark == mark { :marked } else { :unmarked }
  }

  fn launcher(edit self, pid: Pid) -> Int? fails io.Error {
    @play_next_event()
    if sim.should_fail("launcher") { fail io.error("/proc", :too_many) }
    @entries.get(pid)?.launcher
  }

  fn activity(edit self, id: ProcessId) -> Processes.activity {
    @play_next_event()
    if sim.should_fail("activity") { return :failed(io.error("/proc", :too_many)) }
    entry = @entries.get(id.pid) else return :paused
    if entry.seen.id != id or entry.is_paused { return :paused }
    if entry.is_blocked { :blocked } else { :running }
  }

  fn masks_term(edit self, pid: Pid) -> Bool fails io.Error {
    @play_next_event()
    if sim.should_fail("masks_term") { fail io.error("/proc", :too_many) }
    @entries.get(pid)?.masks_term == true
  }

  fn signal(edit self, id: ProcessId, kind: unix.SignalKind) -> Processes.signal {
    @play_next_event()
    entry = copy @entries.get(id.pid) else return :gone
    if entry.seen.id != id { return :gone }
    if @is_unkillable or sim.should_fail("signal") { return :refused }
    @received.push((entry, kind))
    @deliver(id.pid, kind)
    :sent
  }
}

fn Table.deliver(edit self, pid: Int, kind: unix.SignalKind) {
  edit entry = @entries[pid]
  if kind is :stop and not entry.is_paused and not entry.is_blocked and entry.pauses_in is none {
    entry.pauses_in = Int(entry.lag)
  }

  if kind is :cont {
    entry.is_paused = false
    entry.pauses_in = none
  }

  if kind is :term and not entry.ignores_term { entry.has_term = true }
  if kind is :kill or (entry.has_term and not entry.is_paused and not entry.masks_term) {
    @remove(pid)
  }
}

pub const here = Scope { boot_id: "boot-1", init_start_time: none }
pub const job = ProcessId { pid: 2, start_time: 1 }
pub const our_mark = "m1"

pub fn Table.add_job(edit self, ignores_term: Bool = false) {
  @add(2, parent: 1, session: 2, is_ours: true, ignores_term: ignores_term)
}

pub fn Table.pids_sent(self, kind: unix.SignalKind) -> List<Int> {
  @received.filter(((_, sent)) => sent == kind).map(((entry, _)) => Int(entry.seen.id.pid))
}
